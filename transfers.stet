// What a transfer on the bus means to the chip, for claims to use. This is written from CHIP.md,
// and shares nothing with the code that sends commands.

import ./parameters { Parameters }

// The addresses from `start` up to `end`.
pub spec data Span { start: Int, end: Int }

pub spec fn Span.has(self, address: Int) -> Bool { @start <= address < @end }

pub spec fn Span.is_inside(self, outer: Span) -> Bool {
  outer.start <= @start and @end <= outer.end
}

// Returns the whole sectors that have some of these bytes.
pub spec fn sectors_of(chip: Parameters, address: Int, size: Int) -> Span {
  if size <= 0 { return Span { start: address, end: address } }
  last = address + size - 1
  Span {
    start: address - address % chip.sector_size,
    end: last - last % chip.sector_size + chip.sector_size,
  }
}

// Says that a transfer only enables writes, suspends or resumes.
pub spec fn is_signal(command: [u8], data: [u8]) -> Bool {
  data.size == 0 and command.size == 1 and command[0] is 0x06 | 0x75 | 0x7a
}

// Returns the address that follows a command's opcode, if it has the right number of bytes.
pub spec fn address_in(chip: Parameters, command: [u8]) -> Int? {
  if command.size != 1 + chip.address_size { return none }
  match command {
    [_, a, b, c] => (a * 256 + b) * 256 + c
    [_, a, b, c, d] => ((a * 256 + b) * 256 + c) * 256 + d
    else => none
  }
}

// Returns the bytes that a program or an erase may change, or none if the transfer is neither.
pub spec fn target_of(chip: Parameters, command: [u8], data: [u8]) -> Span? {
  start = address_in(chip, command) else return none
  if command[0] == 0x02 { return Span { start, end: start + data.size } }
  erase = chip.erases.first_where(each => each.opcode == command[0]) else return none
  if data.size > 0 or start % erase.size != 0 { return none }
  Span { start, end: start + erase.size }
}

// Says that a transfer is one that the chip knows, and can't change any byte outside `allowed`.
pub spec fn stays_inside(chip: Parameters, command: [u8], data: [u8], allowed: Span) -> Bool {
  is_signal(command, data)
    or (target_of(chip, command, data) is some(target) and target.is_inside(allowed))
}

// What a transfer on the bus means to the chip, for claims to use. This is written from CHIP.md,
// and shares nothing with the code that sends commands.

import ./board { Board }
import ./parameters { Parameters }

// The addresses from `start` up to `end`.
pub spec data Span { start: Int, end: Int }

pub spec fn Span.has(self, address: Int) -> Bool { @start <= address < @end }

pub spec fn Span.is_inside(self, outer: Span) -> Bool {
  outer.start <= @start and @end <= outer.end
}

// Returns the whole sectors that have some of these bytes.
pub spec fn sectors_of(chip: Parameters, address: Int, size: Int) -> Span {
  if size <= 0 { return Span { start: address, end: address } }
  last = address + size - 1
  Span {
    start: address - address % chip.sector_size,
    end: last - last % chip.sector_size + chip.sector_size,
  }
}

// Says that a transfer only enables writes, suspends or resumes.
pub spec fn is_signal(command: [u8], data: [u8]) -> Bool {
  data.size == 0 and command.size == 1 and command[0] is 0x06 | 0x75 | 0x7a
}

// Returns the address that follows a command's opcode, if it has the right number of bytes.
pub spec fn address_in(chip: Parameters, command: [u8]) -> Int? {
  if command.size != 1 + chip.address_size { return none }
  match command {
    [_, a, b, c] => (a * 256 + b) * 256 + c
    [_, a, b, c, d] => ((a * 256 + b) * 256 + c) * 256 + d
    else => none
  }
}

// Returns the bytes that a program or an erase may change, or none if the transfer is neither.
pub spec fn target_of(chip: Parameters, command: [u8], data: [u8]) -> Span? {
  start = address_in(chip, command) else return none
  if command[0] == 0x02 { return Span { start, end: start + data.size } }
  erase = chip.erases.first_where(each => each.opcode == command[0]) else return none
  if data.size > 0 or start % erase.size != 0 { return none }
  Span { start, end: start + erase.size }
}

// Says that a transfer doesn't program across a page boundary.
pub spec fn stays_in_page(chip: Parameters, command: [u8], data: [u8]) -> Bool {
  match command {
    [0x02, a, b, c] => ((a * 256 + b) * 256 + c) % chip.page_size + data.size <= chip.page_size
    [0x02, a, b, c, d] =>
      (((a * 256 + b) * 256 + c) * 256 + d) % chip.page_size + data.size <= chip.page_size
    else => data.is_empty() and command.first() != 0x02
  }
}

// Says that a transfer is one that the chip allows, and can't change any byte outside `allowed`.
pub spec fn stays_inside(chip: Parameters, command: [u8], data: [u8], allowed: Span) -> Bool {
  is_inside = target_of(chip, command, data) is some(target) and target.is_inside(allowed)
  stays_in_page(chip, command, data) and (is_signal(command, data) or is_inside)
}

// Returns the block that a transfer erases, if it's an erase.
pub spec fn block_erased_by(chip: Parameters, command: [u8], data: [u8]) -> Span? {
  if command.first() == 0x02 { none } else { target_of(chip, command, data) }
}

// Says that a transfer erases no block but this one.
pub spec fn erases_only(chip: Parameters, command: [u8], data: [u8], block: Span) -> Bool {
  block_erased_by(chip, command, data) is none or block_erased_by(chip, command, data) == block
}

// Says that a read from `address` on has given these bytes.
pub spec fn was_read(chip: Parameters, address: Int, bytes: [u8]) -> Bool {
  any Board.receive(command, found) returned _ {
    address_in(chip, command) == address and command[0] == 0x03 and found == bytes
  }
}

// Returns the chip's byte at `address`, if this transfer read it.
pub spec fn byte_read(chip: Parameters, command: [u8], found: [u8], address: Int) -> u8? {
  start = address_in(chip, command) else return none
  if command[0] == 0x03 and 0 <= address - start < found.size {
    found[address - start]
  } else {
    none
  }
}

// Says that the byte at `address` has been read, and had a 0 where `wanted` has a 1.
pub spec fn was_found_lacking(chip: Parameters, address: Int, wanted: u8) -> Bool {
  any Board.receive(command, found) returned _ {
    byte_read(chip, command, found, address) is some(byte) and (byte & wanted) != wanted
  }
}

// Says that a byte in `span` has been found to need a bit set, if `data` is to be at `address`.
pub spec fn has_bit_to_set(chip: Parameters, address: Int, data: [u8], span: Span) -> Bool {
  any at in max(span.start, address)..min(span.end, address + data.size) {
    was_found_lacking(chip, at, data[at - address])
  }
}

// Says that if a transfer erases a block, that block has been found to need it.
pub spec fn erases_for_a_reason(
  chip: Parameters,
  command: [u8],
  sent: [u8],
  address: Int,
  data: [u8],
) -> Bool {
  if block_erased_by(chip, command, sent) is some(block) {
    has_bit_to_set(chip, address, data, block)
  } else {
    true
  }
}

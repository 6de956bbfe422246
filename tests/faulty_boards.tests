// Boards whose chip or bus has a fault, for any file of tests to use.

import random { Rng }
import flash/board { Board, Micros }
import flash/simulator { Chip, Glitch }

with Board = Chip.new()

// A stuck bus reads as this byte, and the chip hears nothing. A misread flips this bit of an
// answer, counting round again if that's too short.
pub type Fault = stuck(u8) | misread(Size)

// Which transfers a bus counts: all of them, all from the first with an opcode, or just those.
pub type Counted = all | from_first(u8) | only(u8)

// Passes everything on, but has a fault in the counted transfers from `first` to `last`.
pub data FaultyBus {
  fault: Fault,
  first: Int = 1,
  last: Int = Int.max_value(),
  counted: Counted = :all,
  transfers: Int = 0,
}

// Returns a bus that passes on this many transfers, and is then stuck for good.
pub fn stuck_bus(byte: u8, after: Int = 0) -> FaultyBus {
  FaultyBus { fault: :stuck(byte), first: after + 1 }
}

// Returns a bus that flips the low bit of the first byte, in the nth read of the chip's memory.
pub fn misreading_bus(nth_read: Int) -> FaultyBus {
  FaultyBus { fault: :misread(0), first: nth_read, last: nth_read, counted: :only(0x03) }
}

// Counts a transfer, and returns the fault if it's one that has it.
fn FaultyBus.begin_transfer(edit self, opcode: u8) -> Fault? {
  is_counted = match @counted {
    :all => true
    :from_first(awaited) => @transfers > 0 or opcode == awaited
    :only(awaited) => opcode == awaited
  }

  @transfers += Int(is_counted)
  if is_counted and @first <= @transfers <= @last { @fault } else { none }
}

pub FaultyBus is Board {
  forward now, pause

  fn send(edit self, command: [u8], data: [u8]) {
    if @begin_transfer(command[0]) is not some(:stuck(_)) { Board.send(command, data) }
  }

  fn receive(edit self, command: [u8], edit data: [u8]) {
    fault = @begin_transfer(command[0]) else return Board.receive(command, edit data)
    match fault {
      :stuck(byte) => data.fill(byte)
      :misread(bit) => {
        Board.receive(command, edit data)
        data[bit / 8 % data.size] ^= 1 << (bit % 8)
      }
    }
  }
}

// The bits of `mask` in this byte stay as they are in `value`.
pub data StuckBits { address: Int, mask: u8, value: u8 }

// A chip whose programs and erases each have their own slowdown. Its bits are stuck from its first
// erase on.
pub data OldChip {
  chip: Chip,
  stuck: List<StuckBits>,
  erase_slowdown: Size = 1,
  program_slowdown: Size = 1,
}

pub OldChip is Board {
  fn send(edit self, command: [u8], data: [u8]) {
    @chip.slowdown = if command[0] == 0x02 { @program_slowdown } else { @erase_slowdown }
    with Board = edit @chip { Board.send(command, data) }
  }

  // The driver polls after each program and erase, so the bits are put back in time for any read.
  fn receive(edit self, command: [u8], edit data: [u8]) {
    if not @chip.erased.is_empty() {
      for bits in @stuck { bits.apply(edit @chip.memory) }
    }

    with Board = edit @chip { Board.receive(command, edit data) }
  }

  fn now(self) -> Micros { @chip.micros() }

  fn pause(edit self, micros: Micros) {
    with Board = edit @chip { Board.pause(micros) }
  }
}

pub fn StuckBits.apply(self, edit memory: [u8]) {
  memory[@address] = (memory[@address] & ~@mask) | (@value & @mask)
}

// Has one of the next few hundred transfers fail, and one of the first few more often.
pub fn plan_glitch(edit rng: Rng) {
  delay = 1 + rng.below(1 << rng.below(11))
  Board.glitch = Glitch { transfer: Board.transfers + delay, arrives: rng.chance(0.5) }
}

// Boards whose chip or bus has a fault, for any file of tests to use.

import random { Rng }
import flash/board { Board, Micros }
import flash/simulator { Chip, Glitch }

with Board = Chip.new()

// The bits of `mask` in this byte stay as they are in `value`.
pub data StuckBits { address: Int, mask: u8, value: u8 }

// A chip whose programs and erases each have their own slowdown. Its bits are stuck from its first
// erase on.
pub data OldChip {
  chip: Chip,
  stuck: List<StuckBits>,
  erase_slowdown: Size = 1,
  program_slowdown: Size = 1,
}

pub OldChip is Board {
  fn send(edit self, command: [u8], data: [u8]) {
    @chip.slowdown = if command[0] == 0x02 { @program_slowdown } else { @erase_slowdown }
    with Board = edit @chip { Board.send(command, data) }
  }

  // The driver polls after each program and erase, so the bits are put back in time for any read.
  fn receive(edit self, command: [u8], edit data: [u8]) {
    if not @chip.erased.is_empty() {
      for bits in @stuck { bits.apply(edit @chip.memory) }
    }

    with Board = edit @chip { Board.receive(command, edit data) }
  }

  fn now(self) -> Micros { @chip.micros() }

  fn pause(edit self, micros: Micros) {
    with Board = edit @chip { Board.pause(micros) }
  }
}

pub fn StuckBits.apply(self, edit memory: [u8]) {
  memory[@address] = (memory[@address] & ~@mask) | (@value & @mask)
}

// Has one of the next few hundred transfers fail, and one of the first few more often.
pub fn plan_glitch(edit rng: Rng) {
  delay = 1 + rng.below(1 << rng.below(11))
  Board.glitch = Glitch { transfer: Board.transfers + delay, arrives: rng.chance(0.5) }
}

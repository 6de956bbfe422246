// Blocks at the end of their lives, which are slow and worn at once.

import flash { Driver, Problem }
import flash/board { Board, Micros }
import flash/simulator { Chip }

// The bits of `mask` in this byte stay as they are in `value`.
data StuckBits { address: Int, mask: u8, value: u8 }

// A chip whose programs and erases each have their own slowdown. Its bits are stuck from its first
// erase on.
type OldChip { chip: Chip, erase_slowdown: Size, program_slowdown: Size, stuck: List<StuckBits> }

OldChip is Board {
  fn send(edit self, command: [u8], data: [u8]) {
    @chip.slowdown = if command[0] == 0x02 { @program_slowdown } else { @erase_slowdown }
    with Board = edit @chip { Board.send(command, data) }
  }

  // The driver polls after each program and erase, so the bits are put back in time for any read.
  fn receive(edit self, command: [u8], edit data: [u8]) {
    if not @chip.erased.is_empty() {
      for bits in @stuck { bits.apply(edit @chip.memory) }
    }

    with Board = edit @chip { Board.receive(command, edit data) }
  }

  fn now(self) -> Micros { @chip.micros() }

  fn pause(edit self, micros: Micros) {
    with Board = edit @chip { Board.pause(micros) }
  }
}

fn StuckBits.apply(self, edit memory: [u8]) {
  memory[@address] = (memory[@address] & ~@mask) | (@value & @mask)
}

// Returns the usual chip with a sector of 5A. A slowdown of 11 is 10% past the longest time.
fn old_chip(erase_slowdown: Size, program_slowdown: Size, stuck: StuckBits) -> OldChip {
  var chip = Chip.new()
  chip.memory[0x1000..0x2000].fill(0x5a)
  OldChip { chip, erase_slowdown, program_slowdown, stuck: [stuck] }
}

const stuck_at_0 = StuckBits { address: 0x1100, mask: 0b10, value: 0 }
const stuck_at_1 = StuckBits { address: 0x1100, mask: 0b01, value: 0xff }

fn after_late_update() -> Driver {
  var driver = flash.probe()
  expect driver.update(0x1000, [0xa5; 16]) fails :timed_out
  driver
}

// Recovers until a try doesn't time out, and ends as the last try does.
fn recover_within(edit driver: Driver, tries: Int) {
  for _ in 1..tries {
    driver.recover() catch :timed_out { continue }
    return
  }

  driver.recover()
}

test "on a block that's slow and worn, abandoning at the mismatch loses only the worn byte" {
  (erases, programs, tries) = each((11, 1, 3), (11, 11, 25), (1, 11, 25))
  (stuck, worn_value) = each((stuck_at_0, 0x58), (stuck_at_1, 0x5b))
  with Board = old_chip(erases, programs, stuck) {
    var driver = after_late_update()
    expect recover_within(edit driver, tries) fails :mismatch(0x1100)
    driver.abandon_recovery()
    expect Board.chip.memory[0x1100] == worn_value
    expect Board.chip.memory[0x1010..0x2000].count(byte => byte == 0x5a) == 4079
  }
}

test "if both faults go after the mismatch, the next recovery erases again and succeeds" {
  with Board = old_chip(11, 1, stuck_at_0) {
    var driver = after_late_update()
    expect recover_within(edit driver, 3) fails :mismatch(0x1100)

    (Board.erase_slowdown, Board.stuck) = (1, [])
    expect Board.chip.memory[0x1100] == 0x58
    expect driver.recover() succeeds
    expect Board.chip.memory[0x1010..0x2000].all(byte => byte == 0x5a)
  }
}

test "if both faults go straight after the update, the first recovery succeeds" {
  with Board = old_chip(11, 1, stuck_at_0) {
    var driver = after_late_update()
    Board.pause(45_000)
    (Board.erase_slowdown, Board.stuck) = (1, [])
    expect driver.recover() succeeds
    expect Board.chip.memory[0x1010..0x2000].all(byte => byte == 0x5a)
  }
}

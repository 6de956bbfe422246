// The clock only ticks each microsecond, and these look for what that could hide or make up.

import flash
import flash/board { Board }
import flash/simulator { Chip, Model }

// Its 4 KiB erase takes 45 ms, which is also the longest that its table allows.
with Board = Chip.new(Model { capacity: 1 << 16, margin: 1 })

// Makes an update that needs an erase, and reads from another sector in each turn.
fn update_while_reading() {
  Board.memory[10..13].copy_from([1, 2, 3])
  var driver = flash.probe(), out = [u8(0); 16]
  driver.update_with_reads(11, [7], (edit reader) => {
    expect reader.read(9000, edit out) succeeds
  })

  expect Board.memory[10..13] == [1, 7, 3] and Board.suspensions > 100
}

test "an erase that takes its longest time isn't too slow, however often it's suspended" {
  Board.nanos_per_byte = each(0, 10, 20, 40, 80, 160, 1000)
  expect update_while_reading() succeeds
}

test "an erase that takes longer times out, even if its runs are as short as can be" {
  var chip = Chip.new(Model { capacity: 1 << 16, margin: 1, suspend_latency: 0, min_run: 0 })
  (chip.slowdown, chip.nanos_per_byte, chip.memory[0]) = (1000, 0, 0)
  with Board = edit chip {
    var driver = flash.probe(), out = [u8(0)]
    expect driver.update_with_reads(0, [1], (edit reader) => {
      while not Board.erased.is_empty() {
        reader.read(9000, edit out) catch _ { return }
        expect Board.now() < 91_000
      }
    }) fails :timed_out
  }
}

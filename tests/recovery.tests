import flash { Driver }
import random
import flash/board { Board }
import flash/simulator { Chip, Model, WornByte }
import ./faulty_boards { plan_glitch }
import ./helpers { read_at }
import ./worlds { Update, any_chip, any_update }

with Board = Chip.new(Model { capacity: 1 << 16 })

fn recover_and_update(edit driver: Driver, update: Update) {
  driver.recover()
  driver.update(update.address, update.data)
}

test "no neighbor is lost, wherever an update and its retries fail" (seed: u64) {
  var rng = random.new(seed)
  with Board = any_chip(edit rng) {
    var driver = flash.probe()
    update = any_update(edit rng, Board.memory)
    expected = update.applied_to(Board.memory)
    for _ in 0..4 {
      plan_glitch(edit rng)
      recover_and_update(edit driver, update) catch e { expect e == :bus_error }
      Board.glitch = none
      if rng.chance(0.5) {
        expect update.applied_to(read_at(edit driver, 0, expected.size)) == expected
      }
    }

    recover_and_update(edit driver, update)
    expect Board.memory == expected
  }
}

test "wherever and whenever a byte wears out, every other neighbor is on the chip" (seed: u64) {
  var rng = random.new(seed)
  with Board = any_chip(edit rng) {
    var driver = flash.probe()
    update = any_update(edit rng, Board.memory)
    var expected = update.applied_to(Board.memory)

    // It's within a sector of an end of the range.
    sector = driver.chip.sector_size
    end = if rng.chance(0.5) { update.address } else { update.address + update.data.size }
    address = (end + rng.between(-sector, sector)).clamp(0, expected.size - 1)
    worn = WornByte { address, value: u8(rng.below(256)) }
    erases_first = rng.below(3)
    driver.update_with_reads(update.address, update.data, _ => {
      if Board.erased.size >= erases_first { Board.worn_byte = worn }
    }) catch e {
      expect e == :mismatch(address)
    }

    for _ in 0..rng.below(3) {
      driver.recover() catch e { expect e == :mismatch(address) }
    }

    found = update.applied_to(Board.memory)
    expected[address] = found[address]
    expect found == expected
  }
}

test "after any timeout, the next call waits for work that's up to twice its limit" (seed: u64) {
  var rng = random.new(seed)
  with Board = any_chip(edit rng) {
    var driver = flash.probe()
    update = any_update(edit rng, Board.memory)
    expected = update.applied_to(Board.memory)
    margin = Int(Board.model.margin)
    (Board.dice, Board.slowdown) = (none, rng.between(margin + 1, 2 * margin))
    driver.update(update.address, update.data) catch e { expect e == :timed_out }

    Board.slowdown = 1
    if rng.chance(0.5) {
      expect update.applied_to(read_at(edit driver, 0, expected.size)) == expected
    }

    expect recover_and_update(edit driver, update) succeeds
    expect Board.memory == expected
  }
}

test "on any chip that stays slow, each recovery gets a page further" (seed: u64) {
  var rng = random.new(seed)
  with Board = any_chip(edit rng) {
    var driver = flash.probe()
    update = any_update(edit rng, Board.memory)
    expected = update.applied_to(Board.memory)
    (Board.dice, Board.slowdown) = (none, 2 * Int(Board.model.margin))
    driver.update(update.address, update.data) catch e { expect e == :timed_out }

    // The neighbors fit in a sector, and each end of the range may split a page.
    erases = Board.erased.size
    for _ in 0..driver.chip.sector_size / driver.chip.page_size + 2 {
      driver.recover() catch e { expect e == :timed_out }
    }

    expect not driver.needs_recovery() and Board.erased.size == erases
    expect update.applied_to(Board.memory) == expected
  }
}

test "after an erase times out, updates wait for the neighbors to be put back" {
  var driver = flash.probe()
  driver.update(10, [1, 2, 3])
  Board.slowdown = 11
  expect driver.update(11, [7]) fails :timed_out
  expect driver.needs_recovery()
  expect driver.update(9000, [7]) fails :needs_recovery

  Board.slowdown = 1
  Board.pause(45_000)
  driver.recover()
  expect Board.memory[10..13] == [1, 0xff, 3] and not driver.needs_recovery()
}

test "a recovery straight after a timeout waits for the erase" {
  var driver = flash.probe()
  driver.update(10, [1, 2, 3])
  Board.slowdown = 11
  expect driver.update(11, [7]) fails :timed_out

  Board.slowdown = 1
  expect driver.recover() succeeds
  expect Board.memory[10] == 1 and Board.memory[12] == 3
}

test "a recovery waits for an erase that timed out, even with no neighbors at risk" {
  with Board = Chip.new() {
    Board.memory.fill(0x5a)
    var driver = flash.probe()
    Board.slowdown = each(11, 25)
    expect driver.update(0x1000, [0xa5; 4096]) fails :timed_out
    expect not driver.needs_recovery()

    if Board.slowdown == 25 { expect driver.recover() fails :timed_out }
    expect driver.recover() succeeds
    expect Board.memory[0x1000..0x2000].all(byte => byte == 0xff)
  }
}

test "neighbors can be recovered on a chip that stays a little slow" {
  var driver = flash.probe()
  driver.update(10, [1, 2, 3])
  Board.slowdown = 11
  expect driver.update(11, [7]) fails :timed_out

  // Each of the two programs times out too.
  for _ in 0..2 { expect driver.recover() fails :timed_out }
  expect driver.recover() succeeds
  expect Board.memory[10..13] == [1, 0xff, 3] and Board.erased.size == 1
}

test "a worn neighbor can be read until it's given up, and then the rest of the chip works" {
  var driver = flash.probe()
  driver.update(10, [1, 2, 3])
  driver.update_with_reads(11, [7], _ => {
    if not Board.erased.is_empty() { Board.worn_byte = WornByte { address: 12, value: 0 } }
  }) catch e {
    expect e == :mismatch(12)
  }

  expect driver.recover() fails :mismatch(12)
  expect read_at(edit driver, 12, 1) == [3]
  driver.abandon_recovery()
  expect read_at(edit driver, 12, 1) == [0]
  expect driver.update(9000, [7]) succeeds
}

test "a neighbor that wears out in an erase doesn't take the others with it" {
  Board.memory[..4096].fill(0x5a)
  var driver = flash.probe()
  expect driver.update_with_reads(1000, [0xff], _ => {
    if not Board.erased.is_empty() { Board.worn_byte = WornByte { address: 3, value: 0 } }
  }) fails :mismatch(3)

  expect driver.recover() fails :mismatch(3)
  driver.abandon_recovery()
  neighbors = Board.memory[..1000] + Board.memory[1001..4096]
  expect neighbors.count(byte => byte != 0x5a) == 1
}

test "a write-protected chip leaves nothing to recover" {
  var driver = flash.probe()
  driver.update(10, [1, 2, 3])
  Board.is_write_protected = true
  expect driver.update(11, [7]) fails :write_protected
  expect not driver.needs_recovery() and Board.memory[10..13] == [1, 2, 3]
}

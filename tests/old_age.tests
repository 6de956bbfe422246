// Blocks at the end of their lives, which are slow and worn at once.

import flash { Driver, Problem }
import random { Rng }
import flash/board { Board }
import flash/simulator { Chip, Glitch }
import ./faulty_boards { FaultyBus, OldChip, StuckBits, stuck_bus }
import ./worlds { Update, any_chip, any_update }

// Returns the usual chip with a sector of 5A. A slowdown of 11 is 10% past the longest time.
fn old_chip(erase_slowdown: Size, program_slowdown: Size, stuck: StuckBits) -> OldChip {
  var chip = Chip.new()
  chip.memory[0x1000..0x2000].fill(0x5a)
  OldChip { chip, erase_slowdown, program_slowdown, stuck: [stuck] }
}

const stuck_at_0 = StuckBits { address: 0x1100, mask: 0b10, value: 0 }
const stuck_at_1 = StuckBits { address: 0x1100, mask: 0b01, value: 0xff }

fn after_late_update() -> Driver {
  var driver = flash.probe()
  expect driver.update(0x1000, [0xa5; 16]) fails :timed_out
  driver
}

// Recovers until a try doesn't time out, and ends as the last try does.
fn recover_within(edit driver: Driver, tries: Int) {
  for _ in 1..tries {
    driver.recover() catch :timed_out { continue }
    return
  }

  driver.recover()
}

test "on a block that's slow and worn, abandoning at the mismatch loses only the worn byte" {
  (erases, programs, tries) = each((11, 1, 3), (11, 11, 25), (1, 11, 25))
  (stuck, worn_value) = each((stuck_at_0, 0x58), (stuck_at_1, 0x5b))
  with Board = old_chip(erases, programs, stuck) {
    var driver = after_late_update()
    expect recover_within(edit driver, tries) fails :mismatch(0x1100)
    driver.abandon_recovery()
    expect Board.chip.memory[0x1100] == worn_value
    expect Board.chip.memory[0x1010..0x2000].count(byte => byte == 0x5a) == 4079
  }
}

test "if both faults go after the mismatch, the next recovery erases again and succeeds" {
  with Board = old_chip(11, 1, stuck_at_0) {
    var driver = after_late_update()
    expect recover_within(edit driver, 3) fails :mismatch(0x1100)

    (Board.erase_slowdown, Board.stuck) = (1, [])
    expect Board.chip.memory[0x1100] == 0x58
    expect driver.recover() succeeds
    expect Board.chip.memory[0x1010..0x2000].all(byte => byte == 0x5a)
  }
}

test "if both faults go straight after the update, the first recovery succeeds" {
  with Board = old_chip(11, 1, stuck_at_0) {
    var driver = after_late_update()
    Board.pause(45_000)
    (Board.erase_slowdown, Board.stuck) = (1, [])
    expect driver.recover() succeeds
    expect Board.chip.memory[0x1010..0x2000].all(byte => byte == 0x5a)
  }
}

test "each late erase or program times out, and a bus error between tries undoes no progress" {
  with Board = old_chip(11, 11, each(stuck_at_0, stuck_at_1)) {
    var driver = after_late_update(), timeouts = 1

    // On a chip that's ready, the seventh transfer of a try can be its program, or the eighth its
    // erase.
    delay = each(1..=8)
    for _ in 0..25 {
      Board.pause(45_000)
      Board.chip.glitch = Glitch { transfer: Board.chip.transfers + delay, arrives: false }

      // The last try only verifies, and may find the worn byte before the glitch is due.
      driver.recover() catch e {
        if e is :mismatch(0x1100) { break }
        expect e == :bus_error
      }

      driver.recover() catch e {
        if e is :mismatch(0x1100) { break }
        expect e == :timed_out
        timeouts += 1
      }
    }

    expect timeouts == Board.chip.erased.size + Board.chip.programs
    expect Board.chip.memory[0x1010..0x2000].count(byte => byte == 0x5a) == 4079
  }
}

test "a bit that's lost between tries gets an erase, and the pages that were back go back again" {
  with Board = old_chip(11, 11, stuck_at_0) {
    Board.stuck = []
    var driver = after_late_update()
    expect recover_within(edit driver, 5) fails :timed_out
    Board.pause(7700)
    Board.chip.memory[0x1100] = 0x58

    // The bus fails before the erase, on it, or in a poll after it.
    Board.chip.glitch = Glitch { transfer: Board.chip.transfers + each(1..13), arrives: true }
    expect driver.recover() fails :bus_error
    expect recover_within(edit driver, 20) succeeds
    expect Board.chip.memory[0x1010..0x2000].all(byte => byte == 0x5a)
  }
}

test "a program or an erase that a stuck bus swallows isn't counted as tried" {
  with Board = old_chip(11, 11, stuck_at_0) {
    Board.stuck = []
    var driver = after_late_update()
    Board.pause(45_000)
    opcode: u8 = each(0x02, 0x20)
    if opcode == 0x20 {
      expect driver.recover() fails :timed_out
      Board.chip.memory[0x1100] = 0x58
    }

    with Board = FaultyBus { fault: :stuck(0), last: 1, counted: :from_first(opcode) } {
      expect driver.recover() fails _
    }

    expect recover_within(edit driver, 20) succeeds
    expect Board.chip.memory[0x1010..0x2000].all(byte => byte == 0x5a)
  }
}

test "a recovery takes nothing from the progress of one that was abandoned" {
  with Board = old_chip(11, 11, stuck_at_0) {
    Board.chip.memory[..0x1000].fill(0x5a)
    var driver = after_late_update()
    expect recover_within(edit driver, 5) fails :timed_out
    driver.abandon_recovery()

    expect driver.update(0, [0xa5; 16]) fails :timed_out
    expect recover_within(edit driver, 17) succeeds
    expect Board.chip.memory[16..0x1000].all(byte => byte == 0x5a)
  }
}

// Its erases, its programs or both are late, but within the next call's wait. It has a few worn
// bytes, within a sector of an end of the range.
fn any_old_chip(edit rng: Rng, take chip: Chip, update: Update) -> OldChip {
  (margin, size) = (Int(chip.model.margin), chip.memory.size)
  stuck = List.filled_by(rng.below(4), _ => {
    end = if rng.chance(0.5) { update.address } else { update.address + update.data.size }
    address = (end + rng.between(-size / 32, size / 32)).clamp(0, size - 1)
    StuckBits { address, mask: u8(rng.below(256)), value: u8(rng.below(256)) }
  })

  late = rng.between(margin + 1, 2 * margin)
  (erase_slowdown, program_slowdown) = match rng.below(3) {
    0 => (late, 1)
    1 => (1, late)
    else => (late, late)
  }

  chip.dice = none
  OldChip { chip, erase_slowdown, program_slowdown, stuck }
}

// Tries a recovery on a bus that may glitch, stick until the call is over, or stick for a spell.
fn recover_on_bad_bus(edit rng: Rng, edit old_chip: OldChip, edit driver: Driver) {
  // Otherwise the fault would nearly always hit the polls of the work that was left over.
  if rng.chance(0.8) {
    with Board = edit old_chip { Board.pause(1_000_000) }
  }

  delay = rng.below(1 << rng.below(8))
  byte: u8 = if rng.chance(0.5) { 0 } else { 0xff }
  match rng.below(3) {
    0 => {
      transfer = old_chip.chip.transfers + 1 + delay
      old_chip.chip.glitch = Glitch { transfer, arrives: rng.chance(0.5) }
      with Board = edit old_chip {
        driver.recover() catch _ {}
      }

      old_chip.chip.glitch = none
    }
    1 => with Board = edit old_chip {
      with Board = stuck_bus(byte, after: delay) {
        driver.recover() catch _ {}
      }
    }
    else => {
      // The spell begins at or soon after the try's first read, program or erase.
      opcodes: List<u8> = [0x03, 0x02, old_chip.chip.model.erases[0].opcode]
      first = 1 + rng.below(1 << rng.below(4))
      last = first + rng.below(1 << rng.below(4))
      opcode = opcodes[rng.below(3)]
      old_chip.chip.is_lenient = true
      with Board = edit old_chip {
        with Board = FaultyBus { fault: :stuck(byte), first, last, counted: :from_first(opcode) } {
          driver.recover() catch _ {}
        }
      }

      old_chip.chip.is_lenient = false
    }
  }
}

fn check_any_old_block(edit rng: Rng) {
  var chip = any_chip(edit rng), update = any_update(edit rng, chip.memory)

  // A slow update stops at its first command, so that usually has to be an erase.
  if not update.data.is_empty() and rng.chance(0.9) {
    (chip.memory[update.address], update.data[0]) = (0, 0xff)
  }

  var expected = copy chip.memory, old_chip = any_old_chip(edit rng, chip, update)
  worn = old_chip.stuck.map(bits => Problem.mismatch(bits.address))
  var driver = with Board = edit old_chip { flash.probe() }
  with Board = edit old_chip {
    driver.update(update.address, update.data) catch e { expect e == :timed_out or worn.has(e) }
  }

  for _ in 0..rng.below(6) { recover_on_bad_bus(edit rng, edit old_chip, edit driver) }

  // That's one try for an erase, one for each page and each end of the range, and one to finish.
  tries = driver.chip.sector_size / driver.chip.page_size + 4
  var found = List.filled(expected.size, u8(0))
  with Board = edit old_chip {
    recover_within(edit driver, tries) catch e { expect worn.has(e) }
    driver.abandon_recovery()
    driver.read(0, edit found)
  }

  if not old_chip.chip.erased.is_empty() {
    for bits in old_chip.stuck { bits.apply(edit expected) }
  }

  expect update.applied_to(found) == update.applied_to(expected)
}

test "on any block that's slow and worn, enough recoveries put back all that it can hold" (
  seed: u64,
) {
  // Few spells swallow just one command of a recovery that has more to do, so this takes many.
  var rng = random.new(seed)
  for _ in 0..30 { check_any_old_block(edit rng) }
}

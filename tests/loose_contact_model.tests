// Makes random calls on random chips, with a fault anywhere in them.

import flash { Driver }
import random { Rng }
import flash/board { Board }
import flash/simulator { Chip, WornByte }
import ./faulty_boards { FaultyBus, plan_glitch }
import ./helpers { has_work_left, read_at }
import ./worlds { Update, any_address, any_chip, any_update }

with Board = Chip.new()

// The spell begins within this many transfers, and may outlast the call.
fn any_spell(edit rng: Rng, transfers: Int) -> FaultyBus {
  first = 1 + rng.below(transfers)
  byte: u8 = if rng.chance(0.5) { 0 } else { 0xff }
  FaultyBus { fault: :stuck(byte), first, last: first + rng.below(1 << rng.below(12)) }
}

fn any_misread(edit rng: Rng, transfers: Int) -> FaultyBus {
  first = 1 + rng.below(transfers)
  FaultyBus { fault: :misread(rng.below(64)), first, last: first }
}

fn maybe_read(edit rng: Rng, edit reader: flash.Reader, capacity: Int) {
  var out = [u8(0)]
  if rng.chance(0.3) {
    reader.read(min(any_address(edit rng, capacity), capacity - 1), edit out) catch _ {}
  }
}

// Makes a call that the driver's state allows. Only a log entry can be refused.
fn any_call(edit rng: Rng, edit driver: Driver, memory: [u8], edit not_given: Int) {
  update = any_update(edit rng, memory)
  if rng.chance(0.1) {
    driver = flash.probe()
  } else if not driver.has_open_stream() and rng.chance(0.2) {
    _ = read_at(edit driver, update.address, update.data.size)
  } else if driver.needs_recovery() or rng.chance(0.1) {
    driver.recover()
  } else if rng.chance(0.6) {
    driver.update_with_reads(update.address, update.data, (edit reader) => {
      maybe_read(edit rng, edit reader, memory.size)
    }) catch :update_in_stream {}
  } else if driver.has_open_stream() {
    piece = rng.bytes(rng.between(1, not_given))
    driver.write_piece_with_reads(piece, (edit reader) => {
      maybe_read(edit rng, edit reader, memory.size)
    })

    not_given -= piece.size
  } else {
    driver.open_stream(update.address, update.data.size)
    not_given = update.data.size
  }
}

// Unless it's lenient, the chip panics at any command that its data sheet forbids.
test "however earlier calls ended, one on a healthy bus keeps to the data sheet and succeeds" (
  seed: u64,
) {
  var rng = random.new(seed)
  with Board = any_chip(edit rng) {
    var driver = flash.probe(), not_given = 0
    for _ in 0..40 {
      memory = copy Board.memory
      Board.is_lenient = rng.chance(0.6)
      if Board.is_lenient {
        reach = 1 << rng.below(9)
        bus = if rng.chance(0.7) {
          any_spell(edit rng, reach)
        } else {
          any_misread(edit rng, reach)
        }

        with Board = take bus {
          any_call(edit rng, edit driver, memory, edit not_given) catch _ {}
        }
      } else {
        expect any_call(edit rng, edit driver, memory, edit not_given) succeeds
      }
    }
  }
}

// Returns an update that a fault could often make seem done. Its bytes or the chip's may be those
// that a stuck bus gives, or they may differ in one bit, which may be worn.
fn any_deceptive_update(edit rng: Rng) -> Update {
  var update = any_update(edit rng, Board.memory)
  update.data.truncate(1 << rng.below(9))
  if update.data.is_empty() { return update }
  at = rng.below(update.data.size)
  byte: u8 = if rng.chance(0.5) { 0 } else { 0xff }
  match rng.below(4) {
    0 => update.data.fill(byte)
    1 => Board.memory.fill(byte)
    2 => {
      Board.memory[update.address..][..update.data.size].copy_from(update.data)
      update.data[at] ^= 1 << rng.below(8)
    }
    else => {}
  }

  address = update.address + at
  if rng.chance(0.2) {
    Board.worn_byte = WornByte { address, value: Board.memory[address] }
  }

  update
}

// Makes the update on a bus that glitches. If that leaves neighbors at risk, a byte in their block
// may also lose its bits, so that a recovery has to erase.
fn interrupt(edit rng: Rng, edit driver: Driver, update: Update) {
  plan_glitch(edit rng)
  driver.update(update.address, update.data) catch _ {}
  Board.glitch = none
  if driver.needs_recovery() and Board.erased.last() is some(block) and rng.chance(0.3) {
    is_at_risk = block.address + block.size >= update.address + update.data.size
    if is_at_risk { Board.memory[block.address + block.size - 1] = 0 }
  }
}

type Call = update | log_entry | piece | recovery

// Makes the call that a seed stands for, on this bus. It has to fail or be right, and a recovery on
// the mended bus then has to leave every neighbor as it was.
fn check_call(seed: u64, edit bus: FaultyBus) {
  var rng = random.new(seed)
  with Board = any_chip(edit rng) {
    var driver = flash.probe()
    update = any_deceptive_update(edit rng)
    expected = update.applied_to(Board.memory)
    call = Call.all[rng.below(Call.all.size)]
    match call {
      :update => {}
      :log_entry => driver.open_stream(0, min(update.address, 1))
      :piece => driver.open_stream(update.address, update.data.size)
      :recovery => interrupt(edit rng, edit driver, update)
    }

    Board.is_lenient = true
    has_reads = rng.chance(0.5)
    is_done = with Board = edit bus {
      {
        match call {
          :update | :log_entry => driver.update_with_reads(
            update.address,
            update.data,
            (edit reader) => {
              if has_reads { maybe_read(edit rng, edit reader, expected.size) }
            },
          )
          :piece => driver.write_piece_with_reads(update.data, (edit reader) => {
            if has_reads { maybe_read(edit rng, edit reader, expected.size) }
          })
          :recovery => driver.recover()
        }

        true
      } catch _ {
        false
      }
    }

    Board.is_lenient = false
    if is_done and call is not :recovery { expect Board.memory == expected and not has_work_left() }
    if is_done { expect not driver.needs_recovery() }
    expect driver.recover() succeeds
    expect update.applied_to(Board.memory) == expected

    count = driver.bytes_streamed()
    expect Board.memory[update.address..][..count] == update.data[..count]
  }
}

// Checks a call with many faults, one at a time. `draw` is told how many transfers the call makes.
fn check_faults(seed: u64, draw: fn(edit Rng, Int) -> FaultyBus) {
  var rng = random.new(~seed), healthy = FaultyBus { fault: :stuck(0), first: Int.max_value() }
  check_call(seed, edit healthy)
  if healthy.transfers == 0 { return }
  for _ in 0..100 {
    var bus = draw(edit rng, healthy.transfers)
    check_call(seed, edit bus)
  }
}

test "with any one bit misread, a call fails or is right, and loses no neighbor" (seed: u64) {
  check_faults(seed, any_misread)
}

test "with any one spell of a stuck bus, a call fails or is right, and loses no neighbor" (
  seed: u64,
) {
  check_faults(seed, any_spell)
}

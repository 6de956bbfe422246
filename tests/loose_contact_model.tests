// Makes random calls on random chips, with a fault anywhere in them.

import flash { Driver }
import random { Rng }
import flash/board { Board }
import flash/simulator { Chip }
import ./loose_contact { LooseBus }
import ./recovery { read_at }
import ./worlds { any_address, any_chip, any_update }

with Board = Chip.new()

// The spell begins within this many transfers, and may outlast the call.
fn any_spell(edit rng: Rng, transfers: Int) -> LooseBus {
  first = 1 + rng.below(transfers)
  byte: u8 = if rng.chance(0.5) { 0 } else { 0xff }
  LooseBus { first, last: first + rng.below(1 << rng.below(12)), byte }
}

fn maybe_read(edit rng: Rng, edit reader: flash.Reader, capacity: Int) {
  var out = [u8(0)]
  if rng.chance(0.3) {
    reader.read(min(any_address(edit rng, capacity), capacity - 1), edit out) catch _ {}
  }
}

// Makes a call that the driver's state allows. Only a log entry can be refused.
fn any_call(edit rng: Rng, edit driver: Driver, memory: [u8], edit not_given: Int) {
  update = any_update(edit rng, memory)
  if rng.chance(0.1) {
    driver = flash.probe()
  } else if not driver.has_open_stream() and rng.chance(0.2) {
    _ = read_at(edit driver, update.address, update.data.size)
  } else if driver.needs_recovery() or rng.chance(0.1) {
    driver.recover()
  } else if rng.chance(0.6) {
    driver.update_with_reads(update.address, update.data, (edit reader) => {
      maybe_read(edit rng, edit reader, memory.size)
    }) catch :update_in_stream {}
  } else if driver.has_open_stream() {
    piece = rng.bytes(rng.between(1, not_given))
    driver.write_piece_with_reads(piece, (edit reader) => {
      maybe_read(edit rng, edit reader, memory.size)
    })

    not_given -= piece.size
  } else {
    driver.open_stream(update.address, update.data.size)
    not_given = update.data.size
  }
}

// Unless it's lenient, the chip panics at any command that its data sheet forbids.
test "however earlier calls ended, one on a healthy bus keeps to the data sheet and succeeds" (
  seed: u64,
) {
  var rng = random.new(seed)
  with Board = any_chip(edit rng) {
    var driver = flash.probe(), not_given = 0
    for _ in 0..40 {
      memory = copy Board.memory
      Board.is_lenient = rng.chance(0.6)
      if Board.is_lenient {
        with Board = any_spell(edit rng, 1 << rng.below(9)) {
          any_call(edit rng, edit driver, memory, edit not_given) catch _ {}
        }
      } else {
        expect any_call(edit rng, edit driver, memory, edit not_given) succeeds
      }
    }
  }
}

// Makes random updates between the pieces of random streams.

import flash { Driver, Problem }
import random { Rng }
import flash/board { Board }
import flash/simulator { Chip }
import ./faulty_boards { plan_glitch }
import ./worlds { Update, any_address, any_chip, any_pieces, any_update, check_any_read }

with Board = Chip.new()

// Its range often ends at an edge of the stream's, or a byte from one. It mostly clears bits, or
// leaves them as they are.
fn any_entry(edit rng: Rng, memory: [u8], image: Update) -> Update {
  edge = if rng.chance(0.5) { image.address } else { image.address + image.data.size }
  near_edge = (edge + rng.between(-1, 1)).clamp(0, memory.size)
  a = if rng.chance(0.6) { near_edge } else { any_address(edit rng, memory.size) }
  reach = 1 << rng.below(8)
  b = (a + rng.between(-reach, reach)).clamp(0, memory.size)
  var data = copy memory[min(a, b)..max(a, b)]
  for edit byte in data {
    if rng.chance(0.3) { byte &= ~u8(1 << rng.below(8)) }
  }

  if not data.is_empty() and rng.chance(0.2) { data[rng.below(data.size)] = 0xff }
  Update { address: min(a, b), data }
}

fn is_allowed(entry: Update, memory: [u8], image: Update) -> Bool {
  every at in entry.address..entry.address + entry.data.size {
    not image.address <= at < image.address + image.data.size
      and (entry.data[at - entry.address] & ~memory[at]) == 0
  }
}

// Returns how many programs an update makes on a copy of the chip that has no stream open.
fn programs_alone(entry: Update) -> Int {
  var twin = Chip.new(Board.model)
  twin.memory = Board.memory
  with Board = edit twin {
    var driver = flash.probe()
    driver.update(entry.address, entry.data)
  }

  twin.programs
}

// Gives a stream its image in pieces, and calls `between` before each with the address reached.
fn stream(
  edit driver: Driver,
  edit rng: Rng,
  image: Update,
  between: fn(edit Driver, edit Rng, Int),
) {
  driver.open_stream(image.address, image.data.size) catch e { panic("{e}") }
  var given = image.address
  for piece in any_pieces(edit rng, image.data) {
    (count, erases) = (driver.bytes_streamed(), Board.erased.size)
    for _ in 0..rng.below(3) { between(edit driver, edit rng, given) }
    expect driver.has_open_stream() and not driver.needs_recovery()
    expect driver.bytes_streamed() == count and Board.erased.size == erases

    expect driver.write_piece(piece) succeeds
    given += piece.size
  }

  expect not driver.has_open_stream()
}

test "any update between pieces is an ordinary one, or is refused and writes nothing" (seed: u64) {
  var dice = random.new(seed)
  with Board = any_chip(edit dice) {
    var driver = flash.probe()
    image = any_update(edit dice, Board.memory)
    end = image.address + image.data.size
    var after = image.applied_to(Board.memory)
    stream(edit driver, edit dice, image, (edit open, edit rng, given) => {
      (before, programs) = (copy Board.memory, Board.programs)
      entry = any_entry(edit rng, before, image)
      if not is_allowed(entry, before, image) {
        expect open.update(entry.address, entry.data) fails :update_in_stream
        expect Board.memory == before and Board.programs == programs
        return
      }

      usual = programs_alone(entry)
      after = entry.applied_to(after)
      expect open.update_with_reads(entry.address, entry.data, (edit reader) => {
        if rng.chance(0.3) {
          check_any_read(edit rng, after, given, end, (at, edit out) => reader.read(at, edit out))
        }
      }) succeeds

      expect Board.memory == entry.applied_to(before) and Board.programs == programs + usual
    })

    expect Board.memory == after
  }
}

test "wherever an update meets a bus error or a slow chip, the stream goes on" (seed: u64) {
  var dice = random.new(seed)
  with Board = any_chip(edit dice) {
    var driver = flash.probe()
    image = any_update(edit dice, Board.memory)
    var after = image.applied_to(Board.memory)
    Board.dice = none
    stream(edit driver, edit dice, image, (edit open, edit rng, given) => {
      entry = any_entry(edit rng, Board.memory, image)
      if not is_allowed(entry, Board.memory, image) { return }

      is_slow = rng.chance(0.3)
      if is_slow { Board.slowdown = 2 * Int(Board.model.margin) } else { plan_glitch(edit rng) }
      open.update(entry.address, entry.data) catch e {
        expect e == if is_slow { :timed_out } else { :bus_error }
      }

      // The update's own bytes may be anything now, and no others have changed.
      (Board.glitch, Board.slowdown) = (none, 1)
      left = Board.memory[entry.address..][..entry.data.size]
      after[entry.address..][..left.size].copy_from(left)
      if rng.chance(0.3) {
        end = image.address + image.data.size
        check_any_read(edit rng, after, given, end, (at, edit out) => open.read(at, edit out))
      }
    })

    expect Board.memory == after
  }
}

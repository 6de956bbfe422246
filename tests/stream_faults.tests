import flash { Driver, Problem }
import random { Rng }
import flash/board { Board }
import flash/simulator { Chip, Glitch }
import ./faulty_boards { OldChip, StuckBits, plan_glitch, stuck_bus }
import ./helpers { a5, block, block_size, blocks, open_image, read_at }
import ./worlds { Update, any_chip, any_pieces, any_update }

with Board = Chip.new()

test "an erase that times out closes the stream, and a recovery puts the neighbors back" {
  Board.memory.fill(0x5a)
  var driver = flash.probe()
  driver.open_stream(0xff80, 131_072)
  driver.write_piece(a5(127))
  Board.slowdown = 11
  expect driver.write_piece(a5(1)) fails :timed_out
  expect driver.bytes_streamed() == 0
  expect driver.write_piece(a5(1)) fails :no_stream
  expect driver.open_stream(0xff80, 131_072) fails :needs_recovery

  Board.slowdown = 1
  expect read_at(edit driver, 0xf000, 3968).all(byte => byte == 0x5a)
  expect driver.recover() succeeds
  expect Board.memory[0xf000..][..3968].all(byte => byte == 0x5a)
}

test "a new stream waits for an erase that timed out" {
  Board.memory[block] = 0
  var driver = open_image()
  Board.slowdown = 11
  expect driver.write_piece(a5(4096)) fails :timed_out
  expect not driver.needs_recovery()

  driver.open_stream(0, 1)
  expect Board.memory[block..][..4096].all(byte => byte == 0xff)
}

test "a new stream that can't outwait such an erase doesn't open, and leaves the count" {
  Board.memory.fill(0x5a)
  var driver = flash.probe()
  driver.open_stream(block, 8192)
  driver.write_piece([0x5a; 4096])
  Board.slowdown = 25
  expect driver.write_piece(a5(4096)) fails :timed_out
  expect driver.open_stream(0x1_1000, 4096) fails :timed_out
  expect not driver.has_open_stream() and driver.bytes_streamed() == 4096

  expect driver.open_stream(0x1_1000, 4096) succeeds
  expect driver.bytes_streamed() == 0
}

test "a bit that's stuck stops the count at its sector" {
  stuck = StuckBits { address: 0x1_2345, mask: 1, value: 0 }
  with Board = OldChip { chip: Chip.new(), stuck: [stuck] } {
    old_byte: u8 = each(0, 0x5a)
    Board.chip.memory[block..][..block_size].fill(old_byte)
    var driver = open_image()
    expect driver.write_piece(a5(block_size)) fails :mismatch(0x1_2345)
    expect driver.bytes_streamed() == 8192 and not driver.has_open_stream()
    expect Board.chip.erased == blocks(block, 65_536) + blocks(0x1_2000, 4096)
  }
}

test "a sector isn't counted on a bus that has stuck, even if it seems right" {
  var driver = flash.probe()
  driver.open_stream(block, each(8192, 12_288))
  driver.write_piece([0; 4096])
  with Board = stuck_bus(0) { expect driver.write_piece([0; 4096]) fails :no_answer }

  expect driver.bytes_streamed() == 4096 and not driver.has_open_stream()
}

test "a read that fails between pieces leaves the stream open" {
  var driver = open_image()
  driver.write_piece(a5(100))
  Board.glitch = Glitch { transfer: Board.transfers + 1, arrives: false }
  expect read_at(edit driver, 0, 1) fails :bus_error
  driver.write_piece(a5(3996))
  expect Board.memory[block..][..4096] == a5(4096)
}

// Streams an update's data from `done` on. It returns the problem that stopped it, if any, and adds
// the stream's count to `done`.
fn resume(edit driver: Driver, edit rng: Rng, update: Update, edit done: Int) -> Problem? {
  driver.open_stream(update.address + done, update.data.size - done) catch e { return e }
  var problem: Problem? = none
  for piece in any_pieces(edit rng, update.data[done..]) {
    driver.write_piece(piece) catch e {
      problem = e
      break
    }
  }

  expect not driver.has_open_stream()
  done += driver.bytes_streamed()
  problem
}

// Returns whether `found` has the update's first `done` bytes, and is as it was outside the range.
fn is_intact(found: [u8], before: [u8], update: Update, done: Int) -> Bool {
  found[update.address..][..done] == update.data[..done]
    and update.applied_to(found) == update.applied_to(before)
}

test "wherever a stream meets a bus error or a slow chip, nothing is lost and it can be resumed" (
  seed: u64,
) {
  var rng = random.new(seed)
  with Board = any_chip(edit rng) {
    var driver = flash.probe(), done = 0
    before = copy Board.memory
    update = any_update(edit rng, before)
    Board.dice = none
    for _ in 0..4 {
      is_slow = rng.chance(0.3)
      if is_slow { Board.slowdown = 2 * Int(Board.model.margin) } else { plan_glitch(edit rng) }
      problem = resume(edit driver, edit rng, update, edit done)
      expect problem is none or problem == if is_slow { :timed_out } else { :bus_error }

      (Board.glitch, Board.slowdown) = (none, 1)
      expect is_intact(read_at(edit driver, 0, before.size), before, update, done)
      driver.recover()
      expect is_intact(Board.memory, before, update, done)
    }

    expect resume(edit driver, edit rng, update, edit done) is none
    expect done == update.data.size and Board.memory == update.applied_to(before)
  }
}

test "whenever the bus sticks, a stream only counts bytes that are on the chip" (seed: u64) {
  var rng = random.new(seed)
  with Board = any_chip(edit rng) {
    var driver = flash.probe(), update = any_update(edit rng, Board.memory), done = 0

    // The bytes that a stuck bus could be taken for are the ones that it reads as.
    byte: u8 = if rng.chance(0.5) { 0 } else { 0xff }
    if rng.chance(0.5) { update.data.fill(byte) } else { Board.memory.fill(byte) }
    before = copy Board.memory
    problem = with Board = stuck_bus(byte, after: rng.below(1 << rng.below(11))) {
      resume(edit driver, edit rng, update, edit done)
    }

    expect (problem is none) == (done == update.data.size)
    expect Board.memory[update.address..][..done] == update.data[..done]
    expect driver.needs_recovery() or is_intact(Board.memory, before, update, done)
  }
}

test "a byte that wears out in a stream's erase costs no other neighbor or counted byte" (
  seed: u64,
) {
  var rng = random.new(seed)
  chip = any_chip(edit rng)
  before = copy chip.memory
  var update = any_update(edit rng, before)

  // Few drawn updates erase the sectors at their ends, and most blank ones do.
  if rng.chance(0.7) { update.data.fill(0xff) }

  // The byte is within a sector of an end of the range.
  sector = before.size / 32
  end = if rng.chance(0.5) { update.address } else { update.address + update.data.size }
  address = (end + rng.between(-sector, sector)).clamp(0, before.size - 1)
  stuck = StuckBits { address, mask: u8(rng.below(256)), value: u8(rng.below(256)) }
  with Board = OldChip { chip, stuck: [stuck] } {
    var driver = flash.probe(), done = 0
    problem = resume(edit driver, edit rng, update, edit done)
    expect problem == if done < update.data.size { :mismatch(address) } else { none }
    for _ in 0..rng.below(3) {
      driver.recover() catch e { expect e == :mismatch(address) }
    }

    // The byte may have worn out after it was counted.
    var found = copy Board.chip.memory
    found[address] = update.applied_to(before)[address]
    expect is_intact(found, before, update, done)
  }
}

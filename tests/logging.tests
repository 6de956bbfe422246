// Updates while a stream is open. The usual chip is blank but for the block, which holds 00.

import flash { Driver, Options }
import flash/board { Board }
import flash/simulator { Chip, Glitch }
import ./faulty_boards { OldChip, StuckBits, misreading_bus, stuck_bus }
import ./helpers { a5, block, block_size, blocks, check_reads, open_image, read_at }

with Board = chip_with_old_image()

const log = 0x8_0000

fn chip_with_old_image() -> Chip {
  var chip = Chip.new()
  chip.memory[block..][..block_size].fill(0)
  chip
}

// Returns a driver that has been given the image's first 5,000 bytes.
fn midway() -> Driver {
  var driver = open_image()
  driver.write_piece(a5(5000))
  driver
}

fn complete_image(edit driver: Driver) {
  expect driver.has_open_stream() and driver.bytes_streamed() == 4096
  expect not driver.needs_recovery()
  driver.write_piece(a5(60_536))
  expect not driver.has_open_stream() and read_at(edit driver, block, block_size) == a5(block_size)
}

test "the count can be logged after every piece" {
  (max_memory, size, count) = each((1 << 20, 65_536, 1), (4112, 4096, 16))
  var driver = open_image(Options { max_memory })
  for index in 0..65 {
    driver.write_piece(a5(1000))
    driver.update(log + 4 * index, u32(driver.bytes_streamed()).le_bytes())
  }

  driver.write_piece(a5(536))
  entries = List.filled_by(65, index => Board.memory.le32(log + 4 * index))
  expect entries[..5] == [0, 0, 0, 0, 4096] and entries[64] == 61_440
  expect Board.erased == blocks(block, size, count) and Board.programs == 321
  expect Board.memory[block..][..block_size] == a5(block_size)
}

test "an update programs only the pages that change, and its turns read its data" {
  var driver = midway(), turns = 0, out = [u8(0); 300]
  programs = Board.programs
  for _ in 0..2 {
    driver.update(0x8_00f0, [0x11; 300])
    expect Board.programs == programs + 3
  }

  driver.update_with_reads(0x8_00f0, [1; 300], (edit reader) => {
    expect reader.read(0x8_00f0, edit out) succeeds
    expect out == [1; 300]
    turns += 1
  })

  expect Board.programs == programs + 6 and turns > 0
  complete_image(edit driver)
}

test "an update's turns read just the bytes that the stream was given" {
  var driver = midway(), turns = 0
  driver.update_with_reads(log, [1], (edit reader) => {
    check_reads((address, edit out) => reader.read(address, edit out))
    turns += 1
  })

  expect turns > 0
  complete_image(edit driver)
}

test "a read in an update's turn can span the chip's bytes, the update's and the stream's" {
  Board.memory.fill(0x5a)
  var driver = midway(), out = [u8(0); 5009], turns = 0
  driver.update_with_reads(0xfffc, [0; 4], (edit reader) => {
    expect reader.read(0xfff8, edit out[..5008]) succeeds
    expect out[..4] == [0x5a; 4] and out[4..8] == [0; 4] and out[8..5008] == a5(5000)
    expect reader.read(0xfff8, edit out) fails :not_given
    turns += 1
  })

  expect turns > 0 and Board.memory[0xfffc..block] == [0; 4]
}

test "an update that's refused for needing a bit set has had turns that read its data" {
  Board.memory.fill(0x5a)
  var driver = open_image(), out = [u8(0); 4], turns = 0
  expect driver.update_with_reads(0x8000, a5(4), (edit reader) => {
    expect reader.read(0x8000, edit out) succeeds
    expect out == [0xa5; 4]
    turns += 1
  }) fails :update_in_stream

  expect turns > 0 and Board.programs == 0 and Board.erased == []
  expect read_at(edit driver, 0x8000, 4) == [0x5a; 4] and driver.has_open_stream()
}

test "an update may be right next to the range, and not in it" {
  var driver = midway()
  transfers = Board.transfers
  expect driver.update(0x1_0000, [0]) fails :update_in_stream
  expect driver.update(0x1_ffff, [0]) fails :update_in_stream
  expect driver.update(0xffff, [0, 0]) fails :update_in_stream
  expect driver.update(0xf_ffff, [0, 0]) fails :out_of_range
  expect driver.update(block, a5(1 << 20)) fails :out_of_range
  expect Board.transfers == transfers

  expect driver.update(0xffff, [0]) succeeds
  expect driver.update(0x2_0000, [0]) succeeds
  expect driver.update(0x1_8000, []) succeeds
  complete_image(edit driver)
  expect Board.memory[0xffff] == 0 and Board.memory[0x2_0000] == 0
}

test "an update whose last byte needs a bit set writes nothing, until the stream has closed" {
  Board.memory[0x9_0000] = 0
  var driver = midway()
  (programs, erases) = (Board.programs, Board.erased.size)
  data = List.filled(65_537, u8(1))
  expect driver.update(log, data) fails :update_in_stream
  expect Board.programs == programs and Board.erased.size == erases

  complete_image(edit driver)
  driver.update(log, data)
  expect Board.memory[log..][..data.size] == data
}

test "an update in a sector that the range shares outlasts that sector's erase" {
  Board.memory.fill(0x5a)
  var driver = flash.probe(), expected = copy Board.memory
  driver.open_stream(0xff80, 8192)
  driver.write_piece(a5(100))
  for address in [0xf000, 0x1_1f80] {
    driver.update(address, [0; 4])
    expected[address..][..4].fill(0)
  }

  driver.write_piece(a5(8092))
  expected[0xff80..][..8192].fill(0xa5)
  expect Board.memory == expected
}

test "a worn byte in the log fails its update, and the stream goes on" {
  stuck = StuckBits { address: 0x8_0002, mask: 1, value: 1 }
  with Board = OldChip { chip: chip_with_old_image(), stuck: [stuck] } {
    var driver = midway()
    expect driver.update(log, [0; 4]) fails :mismatch(0x8_0002)
    expect driver.has_open_stream() and not driver.needs_recovery()
    expect driver.update(log + 4, [0; 4]) succeeds
    complete_image(edit driver)
  }
}

test "the next call waits for an update's program that timed out" {
  var driver = midway()
  Board.slowdown = 11
  expect driver.update(log, [1]) fails :timed_out

  Board.slowdown = 1
  match each(0..3) {
    0 => check_reads((address, edit out) => driver.read(address, edit out))
    1 => driver.update(log + 1, [2])
    else => {}
  }

  complete_image(edit driver)
}

test "a piece that can't outwait an update's program isn't taken, and can be given again" {
  var driver = midway()
  Board.slowdown = 35
  expect driver.update(log, [1]) fails :timed_out

  // Only a piece that completes a sector needs the chip.
  Board.slowdown = 1
  transfers = Board.transfers
  driver.write_piece(a5(3191))
  driver.write_piece([])
  expect Board.transfers == transfers

  for _ in 0..2 { expect driver.write_piece([0]) fails :timed_out }
  Board.glitch = Glitch { transfer: Board.transfers + 1, arrives: false }
  expect driver.write_piece([0]) fails :bus_error
  expect driver.has_open_stream() and driver.bytes_streamed() == 4096

  driver.write_piece(a5(block_size - 8191))
  expect Board.memory[block..][..block_size] == a5(block_size)
}

test "a write-protected chip fails an update, which is still refused if it needs a bit set" {
  Board.memory[log] = 0
  var driver = midway()
  Board.is_write_protected = true
  expect driver.update(log, [1]) fails :update_in_stream
  expect driver.update(log + 1, [1]) fails :write_protected

  Board.is_write_protected = false
  complete_image(edit driver)
}

test "on a bus that has stuck, an update fails as it would with no stream open" {
  (byte, wanted, problem): (u8, u8, flash.Problem) = each(
    (0, 0, :no_answer),
    (0, 1, :write_protected),
    (0x55, 2, :no_answer),
    (0xff, 1, :no_answer),
    (0xff, 0xff, :no_answer),
  )

  var driver = midway(), other = flash.probe()
  with Board = stuck_bus(byte) {
    expect driver.update(log, [wanted]) fails e and e == problem
    expect other.update(log, [wanted]) fails e and e == problem
  }

  complete_image(edit driver)
}

test "a byte that seems to need a bit set after it was checked doesn't lead to an erase" {
  Board.memory[log..][..256].fill(1)
  var driver = midway()

  // Two reads find the first page right, one checks the second, and the fourth is of the first.
  with Board = misreading_bus(nth_read: 4) { driver.update(log, [1; 257]) }
  expect Board.erased.size == 1 and Board.memory[log..][..257] == [1; 257]
  complete_image(edit driver)
}

// Updates while a stream is open. The usual chip is blank but for the block, which holds 00.

import flash { Driver, Options }
import flash/board { Board }
import flash/simulator { Chip }
import ./recovery { read_at }
import ./streams { a5, block, block_size, blocks, check_reads, open_image }

with Board = chip_with_old_image()

const log = 0x8_0000

fn chip_with_old_image() -> Chip {
  var chip = Chip.new()
  chip.memory[block..][..block_size].fill(0)
  chip
}

// Returns a driver that has been given the image's first 5,000 bytes.
fn midway() -> Driver {
  var driver = open_image()
  driver.write_piece(a5(5000))
  driver
}

fn complete_image(edit driver: Driver) {
  expect driver.has_open_stream() and driver.bytes_streamed() == 4096
  expect not driver.needs_recovery()
  driver.write_piece(a5(60_536))
  expect not driver.has_open_stream() and read_at(edit driver, block, block_size) == a5(block_size)
}

test "the count can be logged after every piece" {
  (max_memory, size, count) = each((1 << 20, 65_536, 1), (4112, 4096, 16))
  var driver = open_image(Options { max_memory })
  for index in 0..65 {
    driver.write_piece(a5(1000))
    driver.update(log + 4 * index, u32(driver.bytes_streamed()).le_bytes())
  }

  driver.write_piece(a5(536))
  entries = List.filled_by(65, index => Board.memory.le32(log + 4 * index))
  expect entries[..5] == [0, 0, 0, 0, 4096] and entries[64] == 61_440
  expect Board.erased == blocks(block, size, count) and Board.programs == 321
  expect Board.memory[block..][..block_size] == a5(block_size)
}

test "an update programs only the pages that change, and its turns read its data" {
  var driver = midway(), turns = 0, out = [u8(0); 300]
  programs = Board.programs
  for _ in 0..2 {
    driver.update(0x8_00f0, [0x11; 300])
    expect Board.programs == programs + 3
  }

  driver.update_with_reads(0x8_00f0, [1; 300], (edit reader) => {
    expect reader.read(0x8_00f0, edit out) succeeds
    expect out == [1; 300]
    turns += 1
  })

  expect Board.programs == programs + 6 and turns > 0
  complete_image(edit driver)
}

test "an update's turns read just the bytes that the stream was given" {
  var driver = midway(), turns = 0
  driver.update_with_reads(log, [1], (edit reader) => {
    check_reads((address, edit out) => reader.read(address, edit out))
    turns += 1
  })

  expect turns > 0
  complete_image(edit driver)
}

test "an update may be right next to the range, and not in it" {
  var driver = midway()
  transfers = Board.transfers
  expect driver.update(0x1_0000, [0]) fails :update_in_stream
  expect driver.update(0x1_ffff, [0]) fails :update_in_stream
  expect driver.update(0xffff, [0, 0]) fails :update_in_stream
  expect driver.update(0xf_ffff, [0, 0]) fails :out_of_range
  expect driver.update(block, a5(1 << 20)) fails :out_of_range
  expect Board.transfers == transfers

  expect driver.update(0xffff, [0]) succeeds
  expect driver.update(0x2_0000, [0]) succeeds
  expect driver.update(0x1_8000, []) succeeds
  complete_image(edit driver)
  expect Board.memory[0xffff] == 0 and Board.memory[0x2_0000] == 0
}

test "an update whose last byte needs a bit set writes nothing, until the stream has closed" {
  Board.memory[0x9_0000] = 0
  var driver = midway()
  (programs, erases) = (Board.programs, Board.erased.size)
  data = List.filled(65_537, u8(1))
  expect driver.update(log, data) fails :update_in_stream
  expect Board.programs == programs and Board.erased.size == erases

  complete_image(edit driver)
  driver.update(log, data)
  expect Board.memory[log..][..data.size] == data
}

test "an update in a sector that the range shares outlasts that sector's erase" {
  Board.memory.fill(0x5a)
  var driver = flash.probe(), expected = copy Board.memory
  driver.open_stream(0xff80, 8192)
  driver.write_piece(a5(100))
  for address in [0xf000, 0x1_1f80] {
    driver.update(address, [0; 4])
    expected[address..][..4].fill(0)
  }

  driver.write_piece(a5(8092))
  expected[0xff80..][..8192].fill(0xa5)
  expect Board.memory == expected
}

// What the tests of the usual chip share. "The block" is the 64 KiB at 0x10000, and "the image"
// fills it with A5.

import flash { Driver, Options }
import flash/board { Board }
import flash/simulator { Block, Chip }

with Board = Chip.new()

pub const block = 0x1_0000
pub const block_size = 65_536

pub fn a5(size: Size) -> List<u8> { List.filled(size, u8(0xa5)) }

// Returns a driver with a stream open for the image.
pub fn open_image(options: Options = Options {}) -> Driver {
  var driver = flash.probe(options)
  driver.open_stream(block, block_size)
  driver
}

// Returns the usual chip, full of 5A.
pub fn full_chip() -> Chip {
  var chip = Chip.new()
  chip.memory.fill(0x5a)
  chip
}

// Returns `count` blocks in a row.
pub fn blocks(address: Int, size: Int, count: Size = 1) -> List<Block> {
  List.filled_by(count, index => Block { address: address + index * size, size })
}

pub fn read_at(edit driver: Driver, address: Int, size: Size) -> List<u8> {
  var out = List.filled(size, u8(0))
  driver.read(address, edit out)
  out
}

// Returns whether the chip is busy, or has an erase suspended.
pub fn has_work_left() -> Bool {
  var status = [u8(0)]
  Board.receive([0x05], edit status) catch _ { panic("the bus isn't healthy") }
  (status[0] & 0b101) != 0
}

// Checks what reads give once the image's first 5,000 bytes have been given.
pub fn check_reads(read_into: fn(Int, edit [u8]) fails flash.Problem) {
  var out = List.filled(5001, u8(0))
  expect read_into(block, edit out) fails :not_given
  expect read_into(block + block_size - 1, edit out) fails :not_given
  expect read_into(block + 6000, edit out[..0]) succeeds
  expect read_into(block, edit out[..5000]) succeeds
  expect out[..5000] == a5(5000)
  expect read_into(0x2_0000, edit out) succeeds
  expect out.all(byte => byte == 0xff)
}

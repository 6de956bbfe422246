// Streams on the usual chip.

import flash { Options }
import flash/board { Board }
import flash/simulator { Chip, Glitch }
import ./helpers { a5, block, block_size, blocks, check_reads, open_image }

with Board = Chip.new()

fn fill_block(byte: u8) { Board.memory[block..][..block_size].fill(byte) }

fn write_image(piece_size: Size = 1000, options: Options = Options {}) {
  var driver = open_image(options)
  image = a5(block_size)
  for piece in image.chunks(piece_size) { driver.write_piece(piece) }
  expect driver.bytes_streamed() == block_size and not driver.has_open_stream()
  expect Board.memory[block..][..block_size] == image
}

test "an image that sets no bit erases nothing, and programs only what differs" {
  (byte, programs) = each((0xff, 256), (0xa5, 0))
  fill_block(u8(byte))
  write_image()
  expect Board.erased == [] and Board.programs == programs
}

test "the image takes one erase, however it's cut" {
  fill_block(0)
  write_image(each(1, 20, 1000, 4096, 65_536))
  expect Board.erased == blocks(block, 65_536) and Board.programs == 256
}

test "a stream only uses the erases whose plans fit in memory" {
  (max_memory, size, count) = each((4224, 32_768, 2), (4112, 4096, 16))
  fill_block(0)
  write_image(each(1, 20, 1000, 4096, 65_536), Options { max_memory })
  expect Board.erased == blocks(block, size, count) and Board.programs == 256
}

test "blank sectors don't count toward a larger erase" {
  (used, size, count) = each((8192, 4096, 2), (12_288, 32_768, 1))
  Board.memory[block..][..used].fill(0)
  write_image()
  expect Board.erased == blocks(block, size, count) and Board.programs == 256
}

test "no erase goes back over a sector that's done" {
  fill_block(0)
  Board.memory[block..][..4096].fill(0xa5)
  write_image()
  expect Board.erased == blocks(0x1_1000, 4096, 7) + blocks(0x1_8000, 32_768)
  expect Board.programs == 240
}

test "later sectors that aren't blank are supposed to need an erase" {
  fill_block(0xa5)
  Board.memory[block] = 0
  write_image()
  expect Board.erased == blocks(block, 65_536) and Board.programs == 256
}

test "the count moves a sector at a time, and the neighbors are on the chip after every piece" {
  Board.memory.fill(0x5a)
  var driver = flash.probe(), given = 0
  driver.open_stream(0xff80, 131_072)
  steps = [(127, 0), (128, 128), (4223, 128), (4224, 4224), (131_071, 127_104), (131_072, 131_072)]
  for (total, count) in steps {
    driver.write_piece(a5(total - given))
    given = total
    expect driver.bytes_streamed() == count and Board.memory[0xff80..][..count] == a5(count)
    expect (Board.memory[..0xff80] + Board.memory[0x2_ff80..]).all(byte => byte == 0x5a)
  }

  large = blocks(0x1_0000, 65_536) + blocks(0x2_0000, 32_768)
  expect Board.erased == blocks(0xf000, 4096) + large + blocks(0x2_8000, 4096, 8)
}

test "opening, an empty piece and a piece that's held back send nothing" {
  var driver = flash.probe()
  transfers = Board.transfers
  driver.open_stream(block, block_size)
  driver.write_piece([])
  driver.write_piece(a5(4095))
  driver.write_piece([])
  expect Board.transfers == transfers and driver.bytes_streamed() == 0
}

test "calls that are refused leave the stream as it was" {
  fill_block(0)
  var driver = open_image()
  driver.write_piece(a5(5000))
  transfers = Board.transfers
  expect driver.update(block + 6000, [1]) fails :update_in_stream
  expect driver.open_stream(0x8_0000, 1) fails :second_stream
  expect driver.write_piece(List.filled(60_537, u8(0))) fails :out_of_range
  expect Board.transfers == transfers and driver.bytes_streamed() == 4096

  driver.write_piece(a5(60_536))
  expect Board.memory[block..][..block_size] == a5(block_size)
  expect driver.write_piece([1]) fails :no_stream
  expect driver.update(0x8_0000, [1]) succeeds
  expect driver.bytes_streamed() == block_size
}

test "a stream outside the chip is refused" {
  var driver = flash.probe()
  (address, size) =
    each((-1, 2), ((1 << 20) - 1, 2), (Int.max_value(), 2), (10, -1), (10, Int.max_value()))

  expect driver.open_stream(address, size) fails :out_of_range
  expect driver.write_piece([]) fails :no_stream
}

test "a stream of no bytes closes at once, and starts the count again" {
  var driver = open_image()
  driver.write_piece(a5(block_size))
  driver.open_stream(each(0, 100, 1 << 20), 0)
  expect not driver.has_open_stream() and driver.bytes_streamed() == 0
}

test "giving up sends nothing, drops what's held back and keeps the count" {
  var driver = open_image()
  driver.write_piece(a5(5000))
  transfers = Board.transfers
  for _ in 0..2 {
    driver.abandon_stream()
    expect Board.transfers == transfers and driver.bytes_streamed() == 4096
  }

  expect driver.write_piece([1]) fails :no_stream
  driver.open_stream(block + 5000, 1)
  driver.write_piece([1])
  expect Board.memory[block + 4096..][..4096].count(byte => byte != 0xff) == 1
}

test "a stream that resumes after I give up doesn't erase again" {
  fill_block(0)
  var driver = open_image()
  driver.write_piece(a5(5000))
  driver.abandon_stream()
  expect driver.bytes_streamed() == 4096 and not driver.needs_recovery()

  (erases, programs) = (Board.erased.size, Board.programs)
  driver.open_stream(0x1_1000, 61_440)
  driver.write_piece(a5(61_440))
  expect Board.erased.size == erases and Board.programs == programs + 240
  expect Board.memory[block..][..block_size] == a5(block_size)
}

test "reads give just the bytes that were given, in a turn during an erase and after the piece" {
  fill_block(0)
  var driver = open_image(), is_checked = false
  driver.write_piece_with_reads(a5(5000), (edit reader) => {
    if Board.erased.is_empty() or is_checked { return }
    check_reads((address, edit out) => reader.read(address, edit out))
    is_checked = true
  })

  expect Board.suspensions == 1 and driver.bytes_streamed() == 4096
  check_reads((address, edit out) => driver.read(address, edit out))
  expect driver.write_piece(a5(60_536)) succeeds
}

test "once I give up, a read gives what's on the chip" {
  var driver = open_image(), out = [u8(0); 3]
  driver.write_piece(a5(4097))
  driver.abandon_stream()
  driver.read(block + 4095, edit out)
  expect out == [0xa5, 0xff, 0xff]
}

test "an erase finishes under endless refused reads, even after a read that failed" {
  Board.memory[block] = 0
  var driver = open_image(), out = [u8(0)]
  driver.write_piece_with_reads(a5(4096), (edit reader) => {
    if Board.erased.is_empty() or Board.suspensions > 0 { return }

    // The status is read, and then the suspension fails on the bus and still arrives.
    started = Board.now()
    Board.pause(1000)
    Board.glitch = Glitch { transfer: Board.transfers + 2, arrives: true }
    expect reader.read(0, edit out) fails :bus_error
    while Board.memory[block] != 0xff {
      expect reader.read(block + 4096, edit out) fails :not_given
      expect Board.now() - started < 46_000
      Board.pause(100)
    }
  })

  expect Board.suspensions == 1
}

test "a sector with neighbors on both sides is read from memory in every turn of its piece" {
  Board.memory.fill(0x5a)
  var driver = flash.probe(), out = [u8(0); 4096], expected = [u8(0x5a); 4096], turns = 0
  expected[256..456].fill(0xa5)
  driver.open_stream(0x1100, 200)
  driver.write_piece(a5(100))
  driver.write_piece_with_reads(a5(100), (edit reader) => {
    expect reader.read(0x1000, edit out) succeeds
    expect out == expected
    turns += 1
  })

  expect turns > 0 and driver.bytes_streamed() == 200
  expect Board.erased == blocks(0x1000, 4096) and Board.programs == 17 and Board.suspensions == 0
}

test "a bad range is reported before a second stream, and even an empty one is refused" {
  Board.memory.fill(0x5a)
  var driver = open_image()
  driver.write_piece(a5(5000))
  expect driver.open_stream(0x8_0000, 0) fails :second_stream
  expect driver.open_stream(0x8_0000, -1) fails :out_of_range
  expect driver.open_stream(0xf_ffff, 2) fails :out_of_range
  expect driver.has_open_stream() and driver.bytes_streamed() == 4096
}

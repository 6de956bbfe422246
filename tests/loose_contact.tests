// Buses that stick and come back, or misread a bit, on the usual chip. It's full of 5A, and "the
// small update" is one of 16 bytes at 0x1000 to A5.

import flash { Driver, Options }
import flash/board { Board }
import flash/simulator { WornByte }
import ./faulty_boards { Counted, FaultyBus, misreading_bus, stuck_bus }
import ./helpers { a5, block, block_size, blocks, full_chip, has_work_left, open_image, read_at }

with Board = full_chip()

fn stuck_after(opcode: u8) -> FaultyBus {
  FaultyBus { fault: :stuck(0), first: 2, counted: :from_first(opcode) }
}

fn small_update(edit driver: Driver, has_reads: Bool = false) {
  var out = [u8(0); 4]
  driver.update_with_reads(0x1000, a5(16), (edit reader) => {
    if has_reads {
      reader.read(0x8000, edit out) catch _ {}
    }
  })
}

fn has_all_neighbors() -> Bool { Board.memory[0x1010..0x2000].all(byte => byte == 0x5a) }

test "a piece waits for a log entry's program that a stuck bus hid" {
  Board.memory.fill(0xff)
  Board.memory[block..][..block_size].fill(0)
  var image = a5(block_size), options = Options {}
  if each(false, true) {
    options.max_memory = 4112
    image[4096..4352].fill(0xff)
    Board.memory[0x1_1100..0x1_2000].fill(0xff)
  }

  var driver = open_image(options)
  driver.write_piece(image[..5000])
  with Board = stuck_after(0x02) { expect driver.update(0x8_0000, [0, 0x10, 0, 0]) fails _ }
  expect driver.write_piece(image[5000..]) succeeds
  expect driver.bytes_streamed() == block_size and Board.memory[block..][..block_size] == image
}

test "a recovery resumes an erase that a stuck bus left suspended" {
  var driver = flash.probe()
  with Board = stuck_after(0x75) {
    expect small_update(edit driver, has_reads: true) fails _
    expect driver.recover() fails _
  }

  Board.pause(10_000_000)
  expect driver.recover() succeeds
  expect not has_work_left() and has_all_neighbors()
}

test "a read waits for an erase that a stuck bus hid" {
  var driver = flash.probe()
  with Board = stuck_after(0x20) { expect small_update(edit driver) fails _ }
  expect read_at(edit driver, 0x8000, 4) == [0x5a; 4]
}

test "a probe resumes an erase, even if a stuck bus hides it at first" {
  Board.send([0x06], [])
  Board.send([0x20, 0, 0x10, 0], [])
  Board.send([0x75], [])
  Board.pause(20)
  var driver = with Board = FaultyBus { fault: :stuck(0), last: 1 } { flash.probe() }
  expect read_at(edit driver, 0x1000, 4) == [0xff; 4]
}

test "a byte that's misread as right already is still written" {
  var driver = flash.probe()
  with Board = misreading_bus(nth_read: 1) { driver.update(0x1000, [0x5b]) }
  expect Board.memory[0x1000] == 0x5b
}

test "a stream doesn't count a byte that's misread as right already" {
  var driver = flash.probe()
  driver.open_stream(0x1000, 1)
  with Board = misreading_bus(nth_read: 1) { driver.write_piece([0x5b]) }
  expect driver.bytes_streamed() == 1 and Board.memory[0x1000] == 0x5b
}

test "a misread doesn't hide a bit that won't program" {
  Board.memory[0x1000] = 0x5b
  Board.worn_byte = WornByte { address: 0x1000, value: 0x5b }
  var driver = flash.probe()
  with Board = misreading_bus(nth_read: 2) {
    expect driver.update(0x1000, [0x5a]) fails :mismatch(0x1000)
  }
}

test "a bus that sticks in a call's last read is reported, though the bytes are right" {
  Board.memory[0x1000] = 0
  var driver = flash.probe()
  stream_at = each(none, 0x1000, block)
  if stream_at is some(address) { driver.open_stream(address, 1) }

  // The first read and the signature get through.
  with Board = stuck_bus(0, after: 2) {
    if stream_at == 0x1000 {
      expect driver.write_piece([0]) fails :no_answer
    } else {
      expect driver.update(0x1000, [0]) fails :no_answer
    }
  }
}

test "a plain read doesn't check its bytes" {
  var driver = flash.probe()
  with Board = misreading_bus(nth_read: 1) {
    expect read_at(edit driver, 0x8000, 4) == [0x5b, 0x5a, 0x5a, 0x5a]
  }

  byte: u8 = each(0, 0xff)
  with Board = stuck_bus(byte) { expect read_at(edit driver, 0x8000, 4) == [byte; 4] }
}

test "an urgent read doesn't check its bytes" {
  var driver = flash.probe(), out = [u8(0); 4]
  driver.update_with_reads(0x1000, a5(16), (edit reader) => {
    if Board.erased.is_empty() or Board.suspensions > 0 { return }
    with Board = misreading_bus(nth_read: 1) { expect reader.read(0x8000, edit out) succeeds }
  })

  expect out == [0x5b, 0x5a, 0x5a, 0x5a] and Board.suspensions == 1
  expect Board.memory[0x1000..0x1010] == a5(16) and has_all_neighbors()
}

test "a misread can cost an erase that wasn't needed, and no byte" {
  Board.memory[0x1000] = 0x5b
  var driver = flash.probe()
  with Board = misreading_bus(nth_read: 1) { driver.update(0x1000, [0x53]) }
  expect Board.erased == blocks(0x1000, 4096) and Board.memory[0x1000] == 0x53
  expect Board.memory.count(byte => byte != 0x5a) == 1
}

test "beside a stream, a misread can cost a refusal, and a second try succeeds" {
  Board.memory[0x1000] = 0x5b
  var driver = open_image()
  with Board = misreading_bus(nth_read: 1) {
    expect driver.update(0x1000, [0x53]) fails :update_in_stream
  }

  expect Board.programs == 0 and Board.erased == []
  driver.update(0x1000, [0x53])
  expect Board.programs == 1 and Board.erased == [] and Board.memory[0x1000] == 0x53
}

test "a bus that sticks and comes back in an update costs no neighbor" {
  var driver = flash.probe()
  (first, last) = each((2, 33), (2, 17), (2, 34), (18, 40), (1, 2000), (36, 36), (900, 1000))
  Board.is_lenient = true
  is_done = with Board = FaultyBus { fault: :stuck(each(0, 0xff)), first, last } {
    {
      small_update(edit driver, has_reads: each(false, true))
      true
    } catch _ {
      false
    }
  }

  Board.is_lenient = false
  expect not is_done or Board.memory[0x1000..0x1010] == a5(16)
  expect driver.recover() succeeds
  expect has_all_neighbors() and Board.memory.count(byte => byte != 0x5a) <= 16
}

test "a wipe doesn't succeed because its first reads or its program met a stuck bus" {
  var driver = flash.probe()
  (byte, last, counted): (u8, Int, Counted) =
    each((0xff, 1, :all), (0xff, 2, :all), (0, 3, :from_first(0x02)))

  wiped = [byte; 6]
  with Board = FaultyBus { fault: :stuck(byte), last, counted } {
    driver.update(0x1000, wiped) catch _ { return }
  }

  expect Board.memory[0x1000..0x1006] == wiped
}

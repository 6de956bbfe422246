// Checks and times updates and streams of a whole chip that's too large for three address bytes. It
// prints the time on the simulated board, and the real time that the driver and the simulator took.

import flash
import random
import flash/board { Board }
import flash/simulator { Chip, Model }

const capacity = 1 << 25

fn main() {
  var rng = random.new(1), chip = Chip.new(Model { capacity, address_size: 4 })
  var driver = with Board = edit chip { flash.probe() }
  first = rng.bytes(capacity)
  second = rng.bytes(capacity)
  time("fill a blank chip", edit chip, edit driver, first)
  time("replace it all", edit chip, edit driver, second)
  time("change nothing", edit chip, edit driver, second)
  time("clear bits", edit chip, edit driver, second.map(byte => byte & 0x0f))
  time("stream it in pieces of 1,000", edit chip, edit driver, first, piece_size: 1000)
  time("stream it in one piece", edit chip, edit driver, second, piece_size: capacity)
  time("stream the same, a byte at a time", edit chip, edit driver, second, piece_size: 1)

  // The stream's one byte is right already, and the update takes in all the others.
  var cleared = second.map(byte => byte & 0xf0)
  cleared[0] = second[0]
  with Board = edit chip { driver.open_stream(0, 1) }
  time("clear bits beside a stream", edit chip, edit driver, cleared, from: 1)
}

// Without a size of piece, this makes an update of the data after the first `from` bytes.
fn time(
  label: Str,
  edit chip: Chip,
  edit driver: flash.Driver,
  data: [u8],
  piece_size: Size? = none,
  from: Size = 0,
) {
  (board_start, work_start, start) = (chip.micros(), chip.work_micros, Clock.monotonic())
  with Board = edit chip {
    if piece_size is some(size) {
      driver.open_stream(0, data.size)
      for piece in data.chunks(size) { driver.write_piece(piece) }
    } else {
      driver.update(from, data[from..])
    }
  }

  real = (Clock.monotonic() - start).ms()
  if chip.memory != data { panic("the chip doesn't hold the data") }

  (board, work) = ((chip.micros() - board_start) / 1000, (chip.work_micros - work_start) / 1000)
  Console.print("{label}: {board} ms on the board, {work} ms of it the chip's work; {real} ms here")
}

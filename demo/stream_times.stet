// Times a stream against one update of the same image. It shows a good guess at the erase, and then
// two bad ones.

import flash
import flash/board { Board }
import flash/simulator { Chip }

// Writes 64 KiB of A5 over a block that holds 00 from `start` to `end`, and A5 elsewhere.
fn milliseconds(start: Int, end: Int, is_streamed: Bool) -> Int {
  image = List.filled(65_536, u8(0xa5))
  var chip = Chip.new()
  chip.memory[..image.size].copy_from(image)
  chip.memory[start..end].fill(0)
  with Board = edit chip {
    var driver = flash.probe()
    if is_streamed {
      driver.open_stream(0, image.size)
      for piece in image.chunks(1024) {
        driver.write_piece(piece) catch e {
          driver.recover()  // A new stream can then resume after driver.bytes_streamed() bytes.
          fail e
        }
      }
    } else {
      driver.update(0, image)
    }
  }

  chip.micros() / 1000
}

fn compare(start: Int, end: Int) -> Text {
  "stream {milliseconds(start, end, true)} ms, update {milliseconds(start, end, false)} ms"
}

fn main() {
  Console.print("all differs: {compare(0, 65_536)}")  // all differs: stream 376 ms, update 366 ms
  Console.print("one byte: {compare(0, 1)}")          // one byte: stream 376 ms, update 78 ms
  Console.print("60 KiB: {compare(4096, 65_536)}")    // 60 KiB: stream 644 ms, update 367 ms
}

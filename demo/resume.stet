// Logs a download's progress on the same chip, and resumes it after two power cuts. A cut or a
// failure can leave an entry half-written, so this checks each one, and never uses its place again.

import flash { Driver }
import flash/board { Board }
import flash/simulator { Chip }

const image_start = 0x1_0000
const log_start = 0x8_0000
const log_end = 0x8_1000

// An entry is a count and its complement, which disagree if it's half-written.
const entry_size = 8

data Progress { count: u32 = 0, next_entry: Int = log_start }

fn read_log(edit driver: Driver) -> Progress {
  var progress = Progress {}, entry = [u8(0); entry_size]
  for address in log_start..log_end by entry_size {
    driver.read(address, edit entry)
    if entry.any(byte => byte != 0xff) { progress.next_entry = address + entry_size }
    if entry.le32(0) is some(count) and entry.le32(4) == ~count { progress.count = count }
  }

  progress
}

// If an entry fails or the log is full, a resume only has further to go back.
fn Progress.append(edit self, edit driver: Driver, count: u32) {
  if count == @count or @next_entry == log_end { return }
  entry = concat([count.le_bytes(), (~count).le_bytes()])
  driver.update(@next_entry, entry) catch e { Log.line("a log entry failed: {e}") }
  (@count, @next_entry) = (count, @next_entry + entry_size)
}

// Starts as if from a reset, and loses power once the download has reached `cut`. Returns where in
// the image it began.
fn download(image: [u8], cut: Int) -> Int {
  var driver = flash.probe(), progress = read_log(edit driver)
  done = Int(progress.count)
  driver.open_stream(image_start + done, image.size - done)
  for piece in image[done..cut].chunks(1000) {
    driver.write_piece(piece) catch e {
      driver.recover()
      fail e
    }

    // Each stream counts from its own start.
    progress.append(edit driver, u32(done + driver.bytes_streamed()))
  }

  done
}

fn main() {
  image = List.filled_by(65_536, index => u8(index % 251))
  var chip = Chip.new()  // It's blank, and so is the log.
  chip.memory[image_start..][..image.size].fill(0)
  with Board = edit chip {
    Console.print("began at {download(image, 20_000)}")        // began at 0
    Console.print("resumed at {download(image, 50_000)}")      // resumed at 16384
    Console.print("resumed at {download(image, image.size)}")  // resumed at 49152
  }

  Console.print("complete: {chip.memory[image_start..][..image.size] == image}")  // complete: true
}

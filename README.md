# flash
One driver for a family of serial flash chips. It reads a chip's own parameter table, updates any range of bytes with the quickest mix of erase sizes, and suspends long erases for urgent reads. It can also stream an image that arrives in pieces, while you log its progress on the same chip. The chips are invented. CHIP.md is their data sheet, and the package includes a simulated one.

## Using it
Add the package with `stet add DIR hardware/flash`, where DIR is this folder.

```stet
import hardware/flash
import hardware/flash/board { Board }
import hardware/flash/simulator { Chip }

fn main() {
  with Board = Chip.new() {  // On real hardware, this is your own provider.
    var driver = flash.probe(), word = [u8(0); 5]
    driver.update(0x1000, "hello world")  // The chip is blank, so this only clears bits.
    driver.update(0x8000, "music")

    // This has to erase, and " world" is kept. The closure gets a turn whenever the chip is polled.
    driver.update_with_reads(0x1000, "HOWDY", (edit reader) => {
      reader.read(0x8000, edit word) catch e { Log.line("a read failed: {e}") }
    }) catch e {
      driver.recover()  // This puts back any neighbors that the failure left erased.
      fail e
    }

    var text = [u8(0); 11]
    driver.read(0x1000, edit text)
    Console.print("{text.utf8_lossy()}, with {word.utf8_lossy()}")  // HOWDY world, with music
  }
}
```

| Call | What it does |
|-|-|
| `probe(options)` | Reads the chip's table, and returns a driver. `driver.chip` has the sizes and times, and the erases that the driver will use. |
| `driver.read(address, edit out)` | Fills `out` from the chip. |
| `driver.update(address, data)` | Writes and verifies the range, and keeps every other byte. While a stream is open, it can only clear bits outside that stream's range. |
| `driver.update_with_reads(address, data, on_turn)` | Does the same, and calls `on_turn` after each poll and each 256 bytes that it reads. |
| `reader.read(address, edit out)` | In a turn, reads the chip as the update will leave it, suspending an erase if it has to. |
| `driver.open_stream(address, size)` | Opens a stream for a range whose bytes will arrive in pieces. It writes nothing. |
| `driver.write_piece(piece)`, `driver.write_piece_with_reads(piece, on_turn)` | Takes the stream's next bytes, and writes and verifies each sector that they complete. |
| `driver.bytes_streamed()` | Counts the bytes from the start of the latest stream that are written and verified. |
| `driver.has_open_stream()`, `driver.abandon_stream()` | Says whether a stream is open, or gives it up. |
| `driver.needs_recovery()` | Says whether a failed update or piece left the driver with the only copy of some neighbors. Updates and streams are refused until that's settled. |
| `driver.recover()`, `driver.abandon_recovery()` | Puts those neighbors back, or gives them up. A recovery first waits for any work that a failure left running, even with no neighbors at risk. |

Calls fail with a `flash.Problem` (problem.stet). For real hardware, provide the four operations of `Board` (board.stet): send, receive, read a clock and pause. demo/main.stet runs the same code on three different chips, and `stet build demo/main.stet -o tmp/demo` builds it.

**Turns.** An update goes no further until `on_turn` returns. An erase that has begun finishes however long a turn reads for, but the next step doesn't start. So a turn that reads until its queue is empty can keep an erase from ever starting, if requests arrive as fast as they're served. Make a limited number of reads in each turn, and leave the rest for the next. On a chip that can't suspend, an urgent read waits for the whole erase, and the plan takes no account of that, so only a lower `max_memory` gets you shorter erases.

**Recovery.** After a failed update, the bytes in its range may be anything. While `needs_recovery()` is true, dropping the driver loses neighbors. A recovery can fail too, so a program that goes on should keep the driver and try again. There are no turns in a recovery, or while a call waits for work that a failed update left running.

**When to abandon.** That depends on how the latest `recover` failed.
- After `timed_out`, try again. On a block that has grown slow, each try gets an erase or a page further, even if the block is worn too. Allow four more tries than a sector has pages, or 20 for a usual chip. If they all time out, the chip is taking over twice its longest times, or is dead. Abandoning then loses neighbors, so first copy them out with `driver.read`, if the chip gets ready at all.
- After `mismatch`, stop and call `abandon_recovery`. Every neighbor that the chip can hold is on it, so only the worn bytes are lost. Another try may erase the block again, which helps if the fault has gone, but then you have to go on until a success or the next `mismatch`.
- After any other failure, mend its cause and try again. That goes for a `mismatch` too, if the bus has stuck, which a new `probe` would show while it lasts.

A misread bit or a brief spell of a stuck bus can also make a recovery give `mismatch` at a healthy byte, and abandoning then may lose neighbors that one more recovery would have put back.

**A loose contact.** A stuck bus reads as all 00 or all FF, and the chip hears nothing. If the bus sticks once in an update, a piece or a recovery, for any number of whole transfers, or one bit is misread, that call either fails or is right. If it fails, a recovery on the mended bus leaves every neighbor as it was. Later calls wait for any work that the fault hid, and resume it if it's suspended. Two or more faults in one call may not be caught. Plain and urgent reads don't check their bytes, so they can give a misread bit, or all 00 or all FF on a stuck bus, which an update would then write back like any other data. A fault may cost an erase that wasn't needed, or a refusal with `update_in_stream`.

**Memory.** A probe allocates one sector of scratch memory, and 16 bytes of plan for each sector of the largest block that it will erase, or 4,352 bytes for a usual chip. `max_memory` limits those, and leaves out the table, which is under 3 KB on the chip. Updates and streams also use a 256-byte buffer on the stack. A stream holds its bytes back in the scratch memory.

An erase size whose plan doesn't fit is left unused, and updates take the quickest mix of the rest. A probe only fails with `needs_memory` if not even the smallest erase fits. Its number is the least `max_memory` that would do, which is 4,112 for a usual chip.

**Power cuts.** An update isn't atomic. A power cut can lose any of the sectors that the range touches, with the neighbors in them, but no other sector, so a cut in an update of one byte can cost a usual chip 4,095 neighbors. The same goes for the sectors that a stream has yet to finish, while one of its calls is running. Between its calls, a cut loses no counted byte and none outside the range.

**Speed.** On the simulated board's 50 MHz bus, replacing all of a 16 MiB chip takes 94 s, of which 84 s is the chip's own work. Bytes that are right already are read twice, so changing nothing takes 5.6 s. The driver and the simulator together need about 60 ms of a desktop processor to replace it all.

## Streams
Open a stream, and give it the bytes in order, in pieces of any size. You can reuse your buffer after each call. A sector's bytes are held back until its part of the range is complete, and the stream closes when the last is verified. Until then, other streams are refused with `second_stream`, and only some updates are allowed (see "Logging a stream's progress"). A piece that would pass the end is refused whole with `out_of_range`, and one with no stream open with `no_stream`.

**Reads.** Between pieces and in turns, a read gives all the bytes that you've given, and the old values outside the range. One that takes in a byte you haven't given is refused with `not_given`, and the stream goes on.

**Stopping and resuming.** Giving up closes the stream, and so does a piece that fails on the chip or the bus, which may need a recovery as an update would. (One that was still waiting for a failed update doesn't, as the next section says.) The range beyond `bytes_streamed()` may then hold anything, since an erase can run ahead of the data. To resume, open a new stream for the rest.

**When a stream is slower.** A stream can't see its later bytes, so it guesses. When a sector needs an erase, it supposes that each later one does too unless it's blank, and makes the erase that starts at this sector in the quickest mix. That can be slower than one update of the whole image:
- If the later sectors are nearly right already, or only need bits cleared, it may erase and program them for nothing. That's the costly case, as when a new image differs little from the old.
- If a block's first sector needs no erase, it's done before the stream learns that the rest do, so they take smaller erases.
- A sector at an end of the range that has neighbors is erased alone, where an update could take it into a larger erase.

A stream also spends more time on the bus, since it reads ahead to guess, and reads each sector again when its bytes arrive. If the chip has a whole-chip erase, a stream that fills it may hold up one piece for seconds while it reads ahead, or erase every sector for one byte, which on 16 MiB takes 88 s where an update takes 5.6 s.

This program shows a good guess, and then the first two cases in the list:

```stet
import hardware/flash
import hardware/flash/board { Board }
import hardware/flash/simulator { Chip }

// Writes 64 KiB of A5 over a block that holds 00 from `start` to `end`, and A5 elsewhere.
fn milliseconds(start: Int, end: Int, is_streamed: Bool) -> Int {
  image = List.filled(65_536, u8(0xa5))
  var chip = Chip.new()
  chip.memory[..image.size].copy_from(image)
  chip.memory[start..end].fill(0)
  with Board = edit chip {
    var driver = flash.probe()
    if is_streamed {
      driver.open_stream(0, image.size)
      for piece in image.chunks(1024) {
        driver.write_piece(piece) catch e {
          driver.recover()  // A new stream can then resume after driver.bytes_streamed() bytes.
          fail e
        }
      }
    } else {
      driver.update(0, image)
    }
  }

  chip.micros() / 1000
}

fn compare(start: Int, end: Int) -> Text {
  "stream {milliseconds(start, end, true)} ms, update {milliseconds(start, end, false)} ms"
}

fn main() {
  Console.print("all differs: {compare(0, 65_536)}")  // all differs: stream 376 ms, update 366 ms
  Console.print("one byte: {compare(0, 1)}")  // one byte: stream 376 ms, update 78 ms
  Console.print("all but 4 KiB: {compare(4096, 65_536)}")  // all but 4 KiB: stream 644 ms, update 367 ms
}
```

## Logging a stream's progress
Between pieces, you can make an update, with or without turns, if it takes in no byte of the stream's range and needs no bit set. It may be right next to the range, and an empty one may be anywhere. It makes the usual programs, verifies them, and never erases. Any other update is refused with `update_in_stream`, and writes nothing. One that's refused for needing a bit set has had turns by then, and their reads gave its data, which is never written.

**If the update fails,** it gives the usual problem, and the stream stays open with its count and all its bytes. Go on with the next piece. One that completes a sector first waits for any program that the update left running. If even that wait fails, `has_open_stream()` is still true and none of the piece was taken, so give the same piece again, or abandon the stream.

**Keep the log in sectors of its own,** since a power cut in a piece can lose a sector that the range shares. Erase them before each new image, while no stream is open. A cut or a failure can leave an entry half-written, so this program checks each one, and never uses its place again:

```stet
import hardware/flash { Driver }
import hardware/flash/board { Board }
import hardware/flash/simulator { Chip }

const image_start = 0x1_0000
const log_start = 0x8_0000
const log_end = 0x8_1000

// An entry is a count and its complement, which disagree if it's half-written.
const entry_size = 8

data Progress { count: u32 = 0, next_entry: Int = log_start }

fn read_log(edit driver: Driver) -> Progress {
  var progress = Progress {}, entry = [u8(0); entry_size]
  for address in log_start..log_end by entry_size {
    driver.read(address, edit entry)
    if entry.any(byte => byte != 0xff) { progress.next_entry = address + entry_size }
    if entry.le32(0) is some(count) and entry.le32(4) == ~count { progress.count = count }
  }

  progress
}

// If an entry fails or the log is full, a resume only has further to go back.
fn Progress.append(edit self, edit driver: Driver, count: u32) {
  if count == @count or @next_entry == log_end { return }
  entry = concat([count.le_bytes(), (~count).le_bytes()])
  driver.update(@next_entry, entry) catch e { Log.line("a log entry failed: {e}") }
  (@count, @next_entry) = (count, @next_entry + entry_size)
}

// Starts as if from a reset, and loses power once the download has reached `cut`. Returns where in
// the image it began.
fn download(image: [u8], cut: Int) -> Int {
  var driver = flash.probe(), progress = read_log(edit driver)
  done = Int(progress.count)
  driver.open_stream(image_start + done, image.size - done)
  for piece in image[done..cut].chunks(1000) {
    driver.write_piece(piece) catch e {
      driver.recover()
      fail e
    }

    // Each stream counts from its own start.
    progress.append(edit driver, u32(done + driver.bytes_streamed()))
  }

  done
}

fn main() {
  image = List.filled_by(65_536, index => u8(index % 251))
  var chip = Chip.new()  // It's blank, and so is the log.
  chip.memory[image_start..][..image.size].fill(0)
  with Board = edit chip {
    Console.print("began at {download(image, 20_000)}")  // began at 0
    Console.print("resumed at {download(image, 50_000)}")  // resumed at 16384
    Console.print("resumed at {download(image, image.size)}")  // resumed at 49152
  }

  Console.print("complete: {chip.memory[image_start..][..image.size] == image}")  // complete: true
}
```

## What's proved
The claims are in flash.stet, unless another file is named. They read the bytes on the bus as CHIP.md does (transfers.stet), with the sizes and opcodes that the probe found. They leave out anything that your own `on_turn` sends to the board or allocates. None of them says that a read, an update, a stream or a recovery succeeds.

The rules about bytes follow any one byte through the reads and writes (witness.stet), and don't trust a program or an erase to work. They don't cover a power cut or a panic, and they assume that:
- The chip's status and bytes are read correctly, unless the board reports an error. A stuck bus or a misread bit breaks this, so what the driver does about those is only tested.
- A byte only changes by a command that's aimed at it.

**Your bytes**
- After a successful update, the range holds the data, and every other byte has kept its value. For a byte that was erased or programmed, that's because it was read back, so there the rule is checked on every update.
- However an update or a recovery fails, every byte outside the range is still on the chip or in the scratch memory. So neighbors are saved before their block is erased. `driver.read` gives their values, and a recovery that succeeds has put them back.

**Commands on the bus**
- Every program and erase of an update stays inside the sectors that the range touches, and a recovery stays inside one block of those. Each erase is one that the chip's table lists, on its own boundary. A read never programs or erases.
- No program command crosses a page boundary.
- When `driver.read`, an update, `open_stream` or a recovery succeeds, the chip has said that it has finished all the work that this driver gave it.
- An update erases a block only after it has read a byte of the range, inside that block, that needs a bit set. So a block that only needs bits cleared is never erased, though such a sector can be part of a larger block that is. A recovery only erases after it has read a neighbor that needs a bit set.
- An update's plan erases every sector that was marked as needing it. By the chip's typical times, no other plan is quicker, among those that stay in the range's sectors and have room for the neighbors (planner.stet). Marking the sectors, counting their programs and doing no more than the plan are only tested.

**Streams**
- However a piece ends, the bytes that were already counted and those outside the range are on the chip, or in the scratch memory for a recovery. Between an open stream's calls, they're all on the chip itself. The chip has then said that its work is finished, unless an update has failed.
- The count only moves past bytes that you gave and that were read back right, so that's checked on every piece. After a piece succeeds, the other bytes that you gave are held back, and `driver.read` gives them. A read of a byte that you haven't given fails. That the count moves as soon as a sector is complete is only tested.
- A piece that would pass the end, a piece with no stream open and a second stream are each refused, and change nothing. A piece that fails while it waits for a failed update's work leaves the stream as it was. Any other failure of a piece closes the stream.
- Opening a stream never programs or erases, and giving it up doesn't use the board or move the count.
- A piece's programs and erases stay inside the sectors that the uncounted part of the range touches, and no program crosses a page boundary. It only erases a block after reading a byte there that needs a bit set for the data that you gave. Which erase it chooses is only tested.
- An update that's made while a stream is open never erases. However it ends, the stream stays open, and keeps its count and the bytes that you gave. One that takes in a byte of the range fails and changes nothing, and one with a byte that needs a bit set fails before any program. That the rest are allowed, and which problem each gives, are only tested.

**Urgent reads** (reader.stet, activity.stet, stopwatch.stet and proved.stet)
- A read in a turn never asks the chip for bytes that an update or a piece is erasing or programming, or while the chip says that it's busy. Two things are only tested: that it gives the right bytes, whether from memory or from the chip, and that it refuses just those that a stream hasn't been given.
- By the driver's stopwatch, an erase is only suspended once it has run for longer than the chip's minimum since it was started or last resumed. In all, it has also run for as long as its pauses, leaving out the latest.
- A read that succeeds, or is refused with `out_of_range` or `not_given`, doesn't leave an erase suspended, going by the chip's status. A poll that succeeds resumes an erase that it finds suspended.
- The clock's rounding can't make the stopwatch count a run as longer than it was, or as nothing.

That the stopwatch is kept up to date from one turn to the next, and that the chip was really working while it ran, are only tested. So it's only tested that an erase finishes under endless reads. The update itself goes on only if each turn returns.

**The table and memory**
- No parameter table can make the parser panic. One that's accepted has a page that fits in a sector, and addresses that reach the whole chip. The erase opcodes that the driver keeps from it differ from each other and from the fixed commands (parameters.stet). That each field is taken from the right place is only tested.
- Once a probe has read and accepted a table, it succeeds if the smallest erase fits in `max_memory`, and otherwise fails with the least that would do. Of the erases that the parser found, it keeps just those that fit.
- The scratch memory and the plan fit in `max_memory`, counting 16 bytes for each sector of the plan. The compiler's layout isn't part of that proof.
- After a probe, the driver's reads, updates, streams and recoveries allocate nothing (proved.stet).

## What's checked on every update and piece
Each page that's erased or programmed is read back and compared twice. Bytes that seem right already are read twice too, and so are neighbors before their block is erased. The chip has to send its table's signature between the two reads, so one fault can't spoil both. A program or an erase is only over once the status says so both before and after that signature, and shows that the command arrived. A program or an erase is reported if a poll finds it still running after the longest time in the table. `driver.read` and `reader.read` don't check the bytes that they get.

## What's only tested
These are tested on the simulated chip, which panics at any command that the data sheet forbids, and spoils a block as soon as its erase starts. In a call with a loose contact, the tests set `is_lenient`, and it then ignores a command that comes at the wrong time, and answers FF. The random chips take their typical times, their longest or anything up to those, on buses of many speeds. Nothing has been run on hardware.
- An update of a healthy chip succeeds without a panic, and its total work equals the quickest that a plain model finds, on random chips, ranges and limits on memory.
- A stream makes just the erases, and as many programs, as a plain model that never sees the pieces. So how an image is cut changes neither, and no sector is erased twice.
- An update between pieces is refused or allowed as a plain model says, and makes as many programs as with no stream open. Its turns read the stream's bytes. After it meets a bus error, a timeout, a worn byte or a bus that had stuck before it began, the next pieces complete the image.
- After a bus error or a timeout anywhere in a stream, a recovery and a new stream for the rest complete the image. A bus that sticks never moves the count past what's on the chip.
- Reads in the middle of an update or a stream give the right bytes, and an erase finishes under endless reads in about twice its time.
- A healthy chip isn't reported as too slow, and no run of an erase is cut short, even with bus errors and interrupts.
- Damaged tables, bus errors, worn bytes and slow chips are reported, and so is a bus that sticks during an update. A recovery succeeds once the fault is gone, though a `mismatch` may come first if the block was both slow and worn.
- A worn byte costs no other neighbor. After a timeout, the next call waits for the chip, and enough recoveries get past a chip that stays slow.
- On a block that's both slow and worn, enough recoveries end in success or in a `mismatch` at a worn byte, with every neighbor that the chip can hold on it. That's so even if earlier tries met bus errors, or a bus that stuck for good or for a spell.
- With one spell of a stuck bus or one misread bit anywhere in it, an update, a piece or a recovery fails or is right, even beside a worn byte. A recovery then leaves every neighbor as it was.
- After any number of calls with such a fault each, probes included, a call on a healthy bus succeeds, and sends nothing that the data sheet forbids.

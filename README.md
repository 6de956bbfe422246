# flash
This package is one driver for a family of serial flash chips. It reads a chip's own parameter table, and can then update any range of bytes while it keeps all the others. It picks the quickest mix of erase sizes, verifies what it wrote, and suspends long erases for urgent reads. It can also stream an image that arrives in pieces.

The chips are invented. CHIP.md is their data sheet, and the package includes a simulated one. By default that's the *usual chip* of the figures below, which has 1 MiB, pages of 256 bytes, and erases of 4, 32 and 64 KiB. A chip's smallest erase is its *sector*.

## Making an update
Add the package with `stet add DIR hardware/flash`, where DIR is this folder. This program then runs as it stands:

```stet
import hardware/flash
import hardware/flash/board { Board }
import hardware/flash/simulator { Chip }

fn main() {
  with Board = Chip.new() {  // On real hardware, this is your own provider.
    var driver = flash.probe(), word = [u8(0); 5]
    driver.update(0x1000, "hello world")  // The chip is blank, so this only clears bits.
    driver.update(0x8000, "music")

    // This has to erase, and " world" is kept. The closure gets a turn whenever the chip is polled.
    driver.update_with_reads(0x1000, "HOWDY", (edit reader) => {
      reader.read(0x8000, edit word) catch e { Log.line("a read failed: {e}") }
    }) catch e {
      driver.recover()  // This puts back any neighbors that the failure left erased.
      fail e
    }

    var text = [u8(0); 11]
    driver.read(0x1000, edit text)
    Console.print("{text.utf8_lossy()}, with {word.utf8_lossy()}")  // HOWDY world, with music
  }
}
```

Programming can only clear bits, so setting one means erasing a whole block. The block's bytes outside your range are its *neighbors*. The driver saves them in one sector of scratch memory, and puts them back after the erase. If it fails in between, a *recovery* finishes that job.

A *turn* is a call of your closure in the middle of an update, in which you can make urgent reads.

| Call | What it does |
|-|-|
| `probe(options)` | It reads the chip's table, and returns a driver. `driver.chip` has the sizes and times, and the erases that the driver will use. |
| `driver.read(address, edit out)` | It fills `out` from the chip. |
| `driver.update(address, data)` | It writes and verifies the range, and keeps every other byte. |
| `driver.update_with_reads(address, data, on_turn)` | It does the same, with a turn after each poll and each 256 bytes that it reads. |
| `reader.read(address, edit out)` | In a turn, it reads the chip as the update will leave it, and suspends an erase if it has to. |
| `driver.needs_recovery()` | It says whether a failure left the driver with the only copy of some neighbors. Updates and streams are refused until that's settled. |
| `driver.recover()` | It waits for any work that a failure left running, and puts back any such neighbors. |
| `driver.abandon_recovery()` | It gives those neighbors up. |

Calls fail with a `flash.Problem` (problem.stet). For real hardware, provide the four operations of `Board` (board.stet), which send, receive, read a clock and pause. demo/main.stet runs the same code on three different chips.

## Streaming an image
If the bytes arrive a little at a time, open a stream for their range, and give them in order, in pieces of any size. You can reuse your buffer after each call. A sector's bytes are held back until its part of the range is complete, and the stream closes when the last is verified.

| Call | What it does |
|-|-|
| `driver.open_stream(address, size)` | It opens a stream, and writes nothing. If one is open already, it fails with `second_stream`. |
| `driver.write_piece(piece)`, `driver.write_piece_with_reads(piece, on_turn)` | It takes the next bytes, and writes and verifies each sector that they complete. A piece that would pass the end is refused whole with `out_of_range`, and one with no stream open with `no_stream`. |
| `driver.bytes_streamed()` | It counts the bytes from the start of the latest stream that are written and verified. |
| `driver.has_open_stream()`, `driver.abandon_stream()` | They say whether a stream is open, and give it up. |

**Reads.** Between pieces and in any turn, a read gives the bytes that you've given, and the old values outside the range. One that takes in a byte you haven't given is refused with `not_given`, and the stream goes on.

**Resuming.** A piece that fails on the chip or the bus closes the stream, and may need a recovery. After that, or after you give up, the range beyond `bytes_streamed()` may hold anything. To resume, open a new stream for the rest.

**Logging progress.** Between pieces, you can make an update if it takes in no byte of the stream's range and needs no bit set. Any other is refused with `update_in_stream`, and writes nothing. Keep a log in sectors of its own, and erase them before each new image, while no stream is open. A power cut or a failure can leave an entry half-written, and demo/resume.stet shows how to allow for that.

If such an update fails, the stream stays open, so go on with the next piece. That may first have to wait for the update's program. If the wait fails, `has_open_stream()` is still true and none of the piece was taken, so give it again or abandon the stream.

## What's proved
The compiler proves these rules for every input. They read the bus as CHIP.md does, with the sizes and opcodes that the probe found. They assume that the chip's status and bytes are read correctly unless the board reports an error, and that a byte only changes by a command that's aimed at it. They don't cover a power cut, a panic, or what your own `on_turn` sends or allocates. None says that a read, an update, a stream or a recovery succeeds.

**Your bytes** (flash.stet)
- After a successful update, the range holds the data, and every other byte has kept its value. The driver reads back what it erased or programmed, so for those bytes this is checked on every update.
- However an update or a recovery fails, every byte outside the range is still on the chip or in the scratch memory. `driver.read` gives their values, and a recovery that succeeds has put them back.

**Commands on the bus** (flash.stet and planner.stet)
- No program command crosses a page boundary, and each erase is one that the chip's table lists, on its own boundary.
- An update only writes inside the sectors that its range touches, and a recovery inside one block of those. A piece only writes inside the sectors that the uncounted part of its stream touches.
- Reading, opening a stream and giving one up never program or erase.
- A block is only erased after the driver has read a byte in it that needs a bit set. A sector that only needs bits cleared can still be part of such a block.
- An update's plan erases every sector that was marked as needing it. By the chip's typical times, no other plan is quicker, among those that stay in the range's sectors and have room for the neighbors.
- When `driver.read`, an update, `open_stream` or a recovery succeeds, the chip has said that it has finished all the work that this driver gave it.

**Streams** (flash.stet)
- However a piece ends, the counted bytes and those outside the range are on the chip or in the scratch memory. Between an open stream's calls they're all on the chip, which has finished its work unless an update has failed.
- The count only moves past bytes that you gave and that were read back right, so this is checked on every piece. Giving up doesn't move it.
- After a piece succeeds, `driver.read` gives the bytes that are held back. It fails for a byte that you haven't given.
- A piece that would pass the end, a piece with no stream open and a second stream are refused, and change nothing.
- A piece that fails while it waits for a failed update leaves the stream as it was. Any other failure of a piece closes the stream.
- An update between pieces never erases, and however it ends, the stream keeps its count and its bytes, and stays open. One that takes in a byte of the range fails and changes nothing, and one that needs a bit set fails before any program.

**Urgent reads** (reader.stet, activity.stet, stopwatch.stet and proved.stet)
- A read in a turn never asks the chip for bytes that are being erased or programmed, or while the chip says that it's busy.
- By the driver's stopwatch, an erase is only suspended after a run that's longer than the chip's minimum. In all, it has also run for as long as its pauses, leaving out the latest.
- The clock's rounding can't make the stopwatch count a run as longer than it was, or as nothing.
- Going by the chip's status, a read that succeeds, or is refused with `out_of_range` or `not_given`, doesn't leave an erase suspended. A poll that succeeds resumes one that it finds suspended.

**The table and memory** (parameters.stet, flash.stet and proved.stet)
- No parameter table can make the parser panic. One that's accepted has a page that fits in a sector, addresses that reach the whole chip, and one meaning for each opcode that the driver keeps.
- Once a probe has accepted a table, it keeps just the parsed erases that fit in `max_memory`. If none does, it fails with the least that would do.
- The scratch memory and the plan fit in `max_memory`, counting 16 bytes for each sector of the plan.
- After a probe, reads, updates, streams and recoveries allocate nothing.

## What's only tested
These are tested on simulated chips of many shapes and speeds, which panic at any command that the data sheet forbids, except in a call with a loose contact. Nothing has been run on hardware.

**Healthy chips**
- An update succeeds, and its total work equals the quickest that a plain model finds. That covers marking the sectors, counting their programs and doing no more than the plan.
- A stream chooses the same erases, and makes as many programs, as a plain model that never sees the pieces. No sector is erased twice, and the count moves as soon as a sector is complete.
- An update between pieces is allowed or refused as a plain model says, and makes as many programs as with no stream open.
- A read in a turn gives the right bytes, and is refused just for those that a stream hasn't been given.
- An erase finishes under endless reads, in about twice its time. That covers keeping the stopwatch up to date between turns, and that the chip really works while it runs.
- The chip isn't reported as too slow, and no run of an erase is cut short, even with bus errors and interrupts.
- Each field of the table is taken from the right place.

**Faults**
- Damaged tables, bus errors, worn bytes, slow chips and a bus that sticks during an update are reported. After a timeout, the next call waits for the chip.
- A recovery succeeds once the fault is gone, though a `mismatch` may come first if the block was both slow and worn.
- A worn byte costs no other neighbor. On a block that stays slow, enough recoveries end in success or in a `mismatch` at a worn byte, even if earlier tries met a faulty bus.
- After a bus error or a timeout in a stream, a recovery and a new stream for the rest complete the image. After an update between pieces fails, the next pieces do.
- With one spell of a stuck bus or one misread bit, an update, a piece or a recovery fails or is right, and the count never passes what's on the chip. A recovery then leaves every neighbor as it was. contact.stet explains how.
- After any number of calls with such a fault each, a call on a healthy bus succeeds, and keeps to the data sheet.

## When an update fails
The bytes in its range may then be anything. While `needs_recovery()` is true, dropping the driver loses neighbors. A recovery can fail too, so keep the driver, and go by how the latest `recover` failed:
- **After `timed_out`, try again.** On a block that has grown slow, each try gets an erase or a page further, even if the block is worn too. Allow four more tries than a sector has pages, or 20 for a usual chip. If they all time out, the chip is taking over twice its longest times, or is dead. Abandoning then loses neighbors, so first copy them out with `driver.read`, if the chip gets ready at all.
- **After `mismatch`, stop and call `abandon_recovery`.** Every neighbor that the chip can hold is on it, so only the worn bytes are lost. Another try may erase the block again, which helps if the fault has gone, but then you have to go on until a success or the next `mismatch`.
- **After any other failure, mend its cause and try again.** That goes for a `mismatch` too if the bus has stuck, which a new `probe` would show while it lasts.

A misread bit or a brief spell of a stuck bus can also make a recovery give `mismatch` at a healthy byte. Abandoning then may lose neighbors that one more recovery would have put back.

## Limits
**Power cuts**
- An update isn't atomic. A cut can lose the sectors that its range touches, but no others, so a cut in an update of one byte can cost a usual chip 4,095 neighbors.
- A cut during a stream's call can lose the sectors that it has yet to finish. Between its calls, a cut loses no counted byte and none outside the range.

**A loose contact**
- One spell of a stuck bus, for any number of whole transfers, or one misread bit is allowed for. Two or more faults in one call may not be caught.
- Plain and urgent reads don't check their bytes, so they can give a misread bit, or all 00 or all FF on a stuck bus. An update would write those back like any other data.
- A fault may cost an erase that wasn't needed, or a refusal with `update_in_stream`.

**Turns**
- An update goes no further until a turn returns. An erase that has begun still finishes, but a turn that reads until its queue is empty can keep the next from ever starting, so limit the reads in each.
- There are no turns in a recovery, or while a call waits for work that a failure left running.
- On a chip that can't suspend, an urgent read waits for the whole erase. The plan takes no account of that, so only a lower `max_memory` gets you shorter erases.
- An update that's refused for needing a bit set has had turns by then, and their reads gave its data, which is never written.

**Memory**
- A probe allocates one sector of scratch memory, and 16 bytes of plan for each sector of the largest block that it will erase. That's 4,352 bytes for a usual chip.
- `max_memory` limits those. It leaves out the table, which is under 3 KB, and a buffer of 256 bytes on the stack. The proof takes the 16 bytes as given, and doesn't look at the compiler's layout.
- An erase size whose plan doesn't fit is left unused. A probe only fails with `needs_memory` if not even the smallest fits, which takes 4,112 bytes for a usual chip.

**Speed**
- On the simulated board's 50 MHz bus, replacing all of a 16 MiB chip takes 94 s, of which 84 s is the chip's own work. Bytes that are right already are read twice, so changing nothing takes 5.6 s.
- A stream can't see its later bytes. When a sector needs an erase, it supposes that each later one does too unless it's blank. So if the new image differs little from the old, it may erase and program them for nothing. demo/stream_times.stet compares it with one update.
- A stream also takes smaller erases than an update would if a block's first sector needs none, or if a sector at an end of the range has neighbors.
- A stream spends more time on the bus, since it reads ahead to guess. If it fills a chip that has a whole-chip erase, it may hold up one piece for seconds. It may also erase every sector for one byte, which on 16 MiB takes 88 s where an update takes 5.6 s.

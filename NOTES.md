# Notes
## Rules that must always hold
1. After a successful update, or a stream's last piece, the range holds my bytes, and every byte outside it has kept its value. One spell of a stuck bus, or one misread bit, never lets an update, a piece or a recovery succeed with a wrong byte on the chip.
2. On a healthy bus, nothing is erased for a sector that only needs bits cleared.
3. No program command crosses a page boundary.
4. An update uses the quickest mix of the erase sizes in `driver.chip` that one sector of scratch memory allows.
5. However many reads I make, an erase that has begun still finishes, and so does the whole update or piece if each of my turns returns.
6. A read in the middle of an update or a stream never gives me half-erased or half-written bytes.
7. As long as the power stays on, no failure loses a neighbor that the chip can still hold. That includes a worn byte, even on a block that has also grown slow, and one spell of a stuck bus or one misread bit in a call.
8. A chip that keeps to the times in its table is never reported as too slow.
9. The driver takes all its memory in the probe, and never more than I allow. A chip with a sound table is never refused for memory if its smallest erase fits.
10. While a stream is open, whenever none of its calls is running, the counted bytes and every byte outside the range are on the chip itself. Only my own updates change those outside it.
11. On a healthy chip, how I cut an image into pieces never changes the erases and programs, and no sector is erased twice.
12. An update that I make while a stream is open never erases, and one that's refused writes nothing. However it ends, the stream stays open, and keeps its count and all the bytes that I've given it.
13. A call whose bus is healthy throughout sends the chip nothing that its data sheet forbids, however earlier calls ended.

## Other rules
### Probes
- A chip whose parameter table is damaged or makes no sense is refused, even if the flaw is in an erase that would be left unused. There's no table of known chips to fall back on.
- A probe first lets the chip finish any work from before a reset, for up to `startup_wait`.

### Erases and programs
- For an update, "quickest" counts the table's typical times for erases and programs, and not time on the bus. So a sector that only needs bits cleared is swept into a larger erase if that's quicker even after programming it again. On a tie, the smaller erases win.
- One erase can take in both ends of the range only if the neighbors at both ends together fit in a sector.
- A page that an end of the range falls inside is programmed in parts after an erase, one for the data and one for the neighbors on each side.

### Failures
- After a failed update or piece, `read`, `update`, `open_stream`, `recover` and a piece that completes a sector first wait for whatever the chip is still doing, and don't suspend it. Each call waits for up to that work's longest time, even if it has timed out before.
- A program or an erase is only over once the chip has said so on a bus that's seen to work. It fails with `timed_out` if a poll finds it still running after the longest time in the table.
- Only time in which an erase was surely running counts toward a timeout. So the more often a slow chip is suspended, the later it's reported.
- A recovery may repeat the update's erase. But once a recovery has erased and timed out, no later one erases until a try has ended in a `mismatch`, even if the fault has gone by then. The one after that starts over.
- On a bus that has stuck, an update, a piece or a recovery fails with `no_answer` if the first page that it read seemed right. If it goes straight on to a write, on a bus that's stuck at 0, it fails with `write_protected`. If the bus stays stuck, an update beside a stream fails in the same way, and not with `update_in_stream`.
- A poll on a stuck bus fails with `no_answer`, and so does a read that has work to wait for. So does a program or an erase that a stuck bus kept from the chip, and a recovery doesn't count that as tried.

### Urgent reads
- An urgent read waits for a program, and for an erase whose typical time is no longer than the suspend latency.
- An erase keeps its half of the time, so after a long urgent read, the next one may wait for as long again.
- An urgent read that fails doesn't stop the update. It may leave the erase suspended until the next read, or the end of the turn.
- So every urgent read polls a chip that's at work, even if it's answered from memory or refused, and it can fail as a poll can. But on a healthy bus, one outside the chip gives `out_of_range` even if the chip is late.

### Streams
- A sector that needs an erase is erased alone if the range covers only part of it, even if its neighbors are blank. Otherwise the mix that decides its erase covers just it and the later sectors wholly inside the range. That counts typical erase times alone, and on a tie the smaller erases win.
- A sector that an earlier, larger erase left with a bit stuck at 0 is erased once more before the `mismatch`.
- A piece that completes no sector sends nothing to the chip, and has no turns.
- A read of no bytes is never refused with `not_given`, but an empty stream can be refused with `second_stream`, and an empty piece with `no_stream`.
- A bad range is reported before `second_stream` or `update_in_stream`, and a negative size is a bad range.
- A refused call, or a read that fails, leaves the stream and its count as they were. So does an `open_stream` that fails while it waits for leftover work.
- The count is 0 before the first stream, and starts again when one opens, even one of size 0, which closes at once.
- An update that takes in the stream's range is refused without using the board. Any other has to read the chip first, so it can fail as a read can.

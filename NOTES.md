# Notes
## Open questions
- Should a plain or an urgent read catch a misread bit? The ticket asks that of "a call", but its rule names only updates, pieces and recoveries, and it leaves plain reads on a stuck bus as built. For now they read once, and keep their speed.
- Does rule 2 have to hold on a faulty bus? For now a byte that seems to need a bit set is believed after one read. So a misread or a spell can cost an erase that wasn't needed, or beside a stream a refusal with `update_in_stream`. No byte is lost by it.

## Rules that must always hold
1. After a successful update, or a stream's last piece, the range holds my bytes, and every byte outside it has kept its value.
2. Nothing is erased for a sector that only needs bits cleared.
3. No program command crosses a page boundary.
4. An update uses the quickest mix of the erase sizes in `driver.chip` that one sector of scratch memory allows.
5. However many reads I make, an erase that has begun still finishes, and so does the whole update or piece if each of my turns returns.
6. A read in the middle of an update or a stream never gives me half-erased or half-written bytes.
7. An update or a piece that fails doesn't lose my neighboring bytes, as long as the power stays on and the chip can still hold them.
8. A chip that keeps to the times in its table is never reported as too slow.
9. A chip with a sound table is never refused for memory if its smallest erase fits, and the driver never takes more memory than I allow.
10. A worn byte costs me no other neighbor, even on a block that has also grown slow.
11. While a stream is open, whenever none of its calls is running, the counted bytes and every byte outside the range are on the chip itself. Only my own updates change those outside it.
12. On a healthy chip, how I cut an image into pieces never changes the erases and programs, and no sector is erased twice.
13. A stream takes no memory beyond the probe's, and allocates nothing.
14. An update that I make while a stream is open never erases, and one that's refused writes nothing.
15. However such an update ends, the stream stays open, and keeps its count and all the bytes that I've given it.
16. A call whose bus is healthy throughout sends the chip nothing that its data sheet forbids, however earlier calls ended.
17. One spell of a stuck bus, or one misread bit, never lets an update, a piece or a recovery succeed with a wrong byte on the chip, or lose a neighbor beyond recovery.

## Other rules
- A chip whose parameter table is damaged or makes no sense is refused, even if the flaw is in an erase that would be left unused. There's no table of known chips to fall back on.
- For an update, "quickest" counts the table's typical times for erases and programs, and not time on the bus. On a tie, the smaller erases win.
- No erase takes in a sector that the range doesn't touch, even if that would be quicker. A power cut could then destroy a sector that the caller never named.
- A sector that only needs bits cleared may be swept into a larger erase that other sectors need. An update does that if it's quicker even after programming it again, and a stream does it on a guess.
- One erase can take in both ends of the range only if the neighbors at both ends together fit in a sector.
- A page that an end of the range falls inside is programmed in parts after an erase, one for the data and one for the neighbors on each side.
- After a failed update, the bytes in its range may be anything. A recovery only erases their block again if a neighbor needs a bit set, and keeps what earlier tries got done.
- Each late erase or program is reported as `timed_out`, and the next recovery carries on after it. So if they all finish within the next call's wait, enough recoveries end in success or in a `mismatch` at a worn byte.
- A recovery may repeat the update's erase. But once a recovery has erased and timed out, no later one erases until a try has ended in a `mismatch`, even if the fault has gone by then. The one after that starts over.
- An update or a recovery on a bus that has stuck fails with `no_answer` if the first page that it read seemed right. One that goes straight on to a write, on a bus that's stuck at 0, fails with `write_protected`.
- A program or an erase that a stuck bus kept from the chip fails with `no_answer`, and a recovery doesn't count it as tried.
- A program or an erase is only over once the chip has said so on a bus that's seen to work. So a poll on a stuck bus fails with `no_answer`, and so does a read that has work to wait for.
- After a failed update or piece, `read`, `update`, `open_stream` and `recover` first wait for whatever the chip is still doing, and don't suspend it. Each call waits for up to that work's longest time, even if it has timed out before.
- There are no turns in a recovery, or while a call waits for leftover work.
- A turn that never returns is the caller's affair, and its reads aren't refused.
- An urgent read waits for a program, and for an erase whose typical time is no longer than the suspend latency.
- An erase keeps its half of the time, so after a long urgent read, the next one may wait for as long again.
- An urgent read that fails doesn't stop the update. It may leave the erase suspended until the next read, or the end of the turn. So even a read from memory polls a chip that's at work, and can fail as a poll can.
- An urgent read outside the chip polls too. It can fail as that poll can on a bad bus, but on a healthy one it gives `out_of_range`, even if the chip is late.
- Only time in which an erase was surely running counts toward a timeout. So the more often a slow chip is suspended, the later it's reported.
- A probe first lets the chip finish any work from before a reset, for up to `startup_wait`.

### Streams
- The rules above on split pages, stuck buses, turns and recoveries hold for a piece as for an update.
- A sector that needs an erase is erased alone if the range covers only part of it, even if its neighbors are blank. Otherwise the mix that decides its erase covers just it and the later sectors wholly inside the range. That counts typical erase times alone, and on a tie the smaller erases win.
- A read in a turn that's refused with `not_given` still polls the chip first, and can fail as a poll can. A read of no bytes is never refused that way.
- A refused call, or a read that fails, leaves the stream and its count as they were. So does an `open_stream` that fails while it waits for leftover work.
- While a stream is open, even an empty stream is refused. A bad range is reported first, and a negative size is one.
- An empty piece with no stream open is refused with `no_stream`.
- The count is 0 before the first stream, and starts again when one opens, even one of size 0, which closes at once.
- A piece that completes no sector sends nothing to the chip, and has no turns. Any other first waits for work that a failed update left running.
- A sector that an earlier, larger erase left with a bit stuck at 0 is erased once more before the `mismatch`.

### Updates while a stream is open
- A bad range is reported before `update_in_stream`.
- A bus that stays stuck can make an update seem to need a bit set. It then fails as it would with no stream open, and not with `update_in_stream`.
- One that takes in the stream's range is refused without using the board. Any other has to read the chip first, so it can fail as a read can.
- In its turns, a read gives the bytes that the stream has been given, and is refused with `not_given` for the rest of that range.

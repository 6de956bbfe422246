# Reviews
## 2027-01-07, at cb87ce0
I read the code and its claims, and ran the tests, the README's examples and the 32 MiB script. I also checked 10,000 random runs of 40 mixed calls against a model of every byte: updates, streams, log entries, urgent reads, abandons and recoveries. They had pages of 8 to 1,024 bytes, two erases of one size, tight memory, bus errors, slow work and write protection, and found nothing. Then I tried buses that stick and come back, and the gaps that README.md and NOTES.md name.

The cases use the usual chip. `BreakingBus` is in tests/faults.tests. The simulator panics at a command that CHIP.md forbids, so to see what follows one, I also used a *lenient* board. That ignores such a command, and reads FF for it.

### Bugs
**1. If the bus sticks at 0 while the chip is at work, later calls don't wait for that work, even once the bus is mended.** NOTES.md says that they first wait for whatever the chip is still doing, and CHIP.md forbids reading or writing a busy chip. In each case, only the update runs under `BreakingBus { transfers_left: N, byte: 0 }`.

- *A log entry costs the download.* The 65,536 bytes at 0x10000 hold 00. Open a stream of A5 for them, and give 5,000 bytes. With N = 4, update 0x80000 to 00 10 00 00, which fails with `mismatch(0x80001)`. Give the other 60,536 bytes at once.
  - Right: the piece completes the image. The ticket says that a bad log entry mustn't cost the download, and README.md says that the next pieces complete it after a stuck bus.
  - Seen: the panic "a busy chip was read". On the lenient board, the piece fails with `write_protected`, and the stream closes at 4,096. It succeeds if it comes after the entry's program has ended.
- *A wrong image is counted as verified.* The same, with `max_memory` 4,112, FF as the image's bytes 4,096 to 4,351, and the chip blank from 0x11100 to 0x11FFF.
  - Right: the image is on the chip, or the piece fails (rule 1).
  - Seen, on the lenient board: the piece succeeds and the count is 65,536, but 256 bytes of the image are wrong. This depends on timing. With the piece 100 or 500 µs later, it fails with `mismatch(0x11000)`.
- *No recovery succeeds, however long you wait.* The chip holds 5A. With N = 74, update 16 bytes at 0x1000 to A5, and read 4 bytes at 0x8000 in each turn. That fails with `write_protected`, and needs a recovery. Wait 10 s, and recover.
  - Right: the 4,080 neighbors go back, since the fault is gone (rules 5 and 7).
  - Seen: the erase is still suspended, and `recover` panics with "a half-erased block was read". On the lenient board, 30 tries a second apart all fail with `write_protected`, and leave it suspended.
- *A read gives wrong bytes.* The same update with no turns and N = 50, and then at once a read of 4 bytes at 0x8000.
  - Right: 5A four times.
  - Seen, on the lenient board: FF four times, with no failure. On the simulator, a `recover` at that point panics with "a busy chip was read".

**2. `recover` doesn't wait for leftover work if no neighbors are at risk.** This is minor, since the next read or write does wait. The chip holds 5A, and its `slowdown` is 11. An update of 4,096 bytes of A5 at 0x1000 fails with `timed_out`. Call `recover`, as README.md's examples do.
- Right: it waits for the erase. NOTES.md lists `recover` among the calls that first wait for whatever the chip is still doing.
- Seen: it succeeds at once, with no transfer, and the chip is still erasing.

### For the owner to decide
- **A bus that sticks and comes back within one call can lose data in an update that succeeds.** The proofs assume that reads are right. On a chip of 5A, update 16 bytes at 0x1000 to A5, with the bus stuck for the call's transfers 2 to 33. It succeeds, and all 4,080 neighbors become 00, or FF if the bus stuck at ones. A wipe of "secret" to FF also succeeds, and leaves it there, if just its first transfer reads as ones. Should the driver guard against a loose contact?
- **A refused update's turns read bytes that are never written.** With a stream open and 00 at 0x80000, an update to 01 there is refused with `update_in_stream`, but a read in its turn gives 01. NOTES.md allows that, while README.md says that such a read gives the chip "as the update will leave it".
- **A stream's guess can erase the whole chip for one byte.** Take a 16 MiB chip that also has a whole-chip erase of 30 s, and an image that fills it and differs only in its first byte. A stream takes 85 s and wears every sector, where an update takes 2.8 s and erases one. That follows the rule, but README.md's example shows only 365 ms against 67 ms.

## 2027-01-07, at 6a333e6
The code hasn't changed, so the bugs and questions above are still open. This time I used the package from a separate project, through `stet add`, and tried what the review above left out. None of these found anything:
- 20,000 random runs on a second chip, which I wrote from CHIP.md. They had about 94,000 power cuts and resets in the middle of calls, each followed by a new probe and a resume, and 3 million suspensions. The tables had unrelated typical and longest times, latencies and minimum runs of up to 65 ms, and ranges at the top of 4 GiB. The boards had interrupts, inexact pauses, any poll interval and bus errors in urgent reads.
- The README's examples as they're written, and 1,118 runs of its log with two cuts each, some in the middle of a program.
- Updates and streams of 32 MiB, with sectors of 256 bytes and a whole-chip erase.
- Misuse, which the compiler refuses: copying a driver, using it in its own turn, and failing out of a turn.

I also tried more of the gaps that README.md and NOTES.md name. The cases use the usual chip, full of 5A, unless they say otherwise. `NoisyBus` is in tests/faults.tests.

### Bugs
**3. After an urgent read fails on the bus, reads outside the chip leave the erase suspended for as long as they go on.** This is minor, since it takes both a bus error and a caller's bad address, and the end of the turn resumes the erase. Update 16 bytes at 0x1000 to A5. In the erase's first turn, pause for 1 ms, set `Glitch { transfer: Board.transfers + 2, arrives: true }`, and read 4 bytes at 0x8000, which fails with `bus_error`. In the same turn, read 4 bytes at 0xFFFFE each millisecond for 10 s.
- Right: each fails with `out_of_range`, and the 45 ms erase finishes. Rule 5 says that it does "however many reads I make", and NOTES.md only lets a failed read leave it suspended "until the next read". It does finish with reads at 0x1000 or 0x8000, and a test has it finish under reads that are refused with `not_given`.
- Seen: after 10 s and 10,000 reads, the erase is still suspended.

### For the owner to decide
- **One misread bit can make an update succeed without writing.** Under `NoisyBus { reads_left: 1 }`, an update of 0x1000 to 5B succeeds, and the byte stays 5A. A stream counts that byte as verified too. Neighbors are read twice, but a byte that seems right already is only read once. Should it be read twice as well?
- **After a misread, the README's advice to abandon loses a healthy neighbor.** The page at 0x1100 holds FE and then FFs. With `slowdown` 11, an update of 16 bytes at 0x1000 to A5 times out. Set that back to 1, and recover under `NoisyBus { reads_left: 18 }`. It fails with `mismatch(0x1100)`, and abandoning then leaves FF there, though no byte is worn. One more recovery puts it back.
- **A plain read on a stuck bus can be written back as data.** Read 8 bytes of settings while the bus is stuck at ones, change one, and update them once it's mended. Both calls succeed, and the other seven become FF. Should a read check that the chip answers, as an update does?
- **A stream's guess can hold up one piece for seconds.** Take a 32 MiB chip that's blank but for a 00 at 0, and stream A5 over all of it. The first 4,096 bytes take 68 ms. If the table also has a whole-chip erase of 80 s, they take 5.5 s, all but 68 ms of it spent reading ahead. Yet that erase could never win, since 512 erases of 64 KiB take 76.8 s. A download may not wait that long, and README.md calls it "a little more time on the bus".
- **On a chip that can't suspend, the plan takes no account of urgent reads.** In an update of 64 KiB, one waits for 150 ms, where erases of 4 KiB would keep it to 45 ms. The only way to ask for those is a lower `max_memory`.
- **A power cut in a one-byte update can lose 4,095 neighbors.** They're at risk for 56 ms, with their only copy in memory. README.md says so, and avoiding it would take a spare sector.

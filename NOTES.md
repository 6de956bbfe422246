# Notes
## Open questions
- **May an erase take in a sector that the range doesn't touch?** It could be quicker, as when a range fills 15 sectors of a block of 16. But a power cut would then destroy a sector that the caller never named, such as a boot loader's. The driver never does it, and "quickest" means the quickest plan that doesn't.
- **May a sector that only needs bits cleared be erased along with its neighbors?** SPEC.md says that it never *forces* an erase. So it may be, but only by a larger erase that other sectors need, and only if that's quicker even after programming it again.
- **Does "a stream of reads can't postpone an erase forever" cover a turn that never returns?** The update runs in the caller's own thread, so it can't take its next step during `on_turn`. An erase that has begun finishes even then, but one that hasn't waits for the turn. The driver could refuse reads after some time, but that would fail urgent reads by a limit that SPEC.md doesn't give, and still couldn't make the turn return. So it's left to the caller, and README.md says so.

## Rules that must always hold
1. After a successful update, the range holds my bytes, and every byte outside it has kept its value.
2. Nothing is erased for a sector that only needs bits cleared.
3. No program command crosses a page boundary.
4. An update uses the quickest mix of erase sizes that one sector of scratch memory allows.
5. However many reads I make, an erase that has begun still finishes, and so does the whole update if each of my turns returns.
6. A read in the middle of an update never gives me half-erased or half-written bytes.
7. An update that fails doesn't lose my neighboring bytes, as long as the power stays on and the chip can still hold them.
8. A chip that keeps to the times in its table is never reported as too slow.

## Other rules
- A chip whose parameter table is damaged or makes no sense is refused, and there's no table of known chips to fall back on.
- "Quickest" counts the table's typical times for erases and programs, and not time on the bus. On a tie, the smaller erases win.
- One erase can take in both ends of the range only if the neighbors at both ends together fit in a sector.
- A page that an end of the range falls inside is programmed in parts after an erase, one for the data and one for the neighbors on each side.
- After a failed update, the bytes in its range may be anything. A recovery only erases their block again if a neighbor needs a bit set, and keeps what earlier tries got done.
- An update or a recovery fails with `no_answer` if the bus is stuck when it ends, even if every byte seemed right.
- If a neighbor reads back wrong, all the others have still been programmed. So giving up on that block loses only its worn bytes.
- After a failed update, `read`, `update` and `recover` first wait for whatever the chip is still doing, and don't suspend it. Each call waits for up to that work's longest time, even if it has timed out before.
- An urgent read waits for a program, and for an erase whose typical time is no longer than the suspend latency. After a long read, the next one may wait for as long again while the erase runs.
- An urgent read that fails doesn't stop the update. It may leave the erase suspended until the next read, or the end of the turn. So even a read from memory polls a chip that's at work, and can fail as a poll can.
- Only time in which an erase was surely running counts toward a timeout. So the more often a slow chip is suspended, the later it's reported.
- A probe first lets the chip finish any work from before a reset, for up to `startup_wait`.

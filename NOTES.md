# Notes
## Open questions
- **May an erase take in a sector that the range doesn't touch?** It could be quicker, as when a range fills 15 sectors of a block of 16. But a power cut would then destroy a sector that the caller never named, such as a boot loader's. The driver never does it, and "quickest" means the quickest plan that doesn't.
- **May a sector that only needs bits cleared be erased along with its neighbors?** SPEC.md says that it never *forces* an erase. So it may be, but only by a larger erase that other sectors need, and only if that's quicker even after programming it again.

## Rules that must always hold
1. After a successful update, the range holds my bytes, and every byte outside it has kept its value.
2. Nothing is erased for a sector that only needs bits cleared.
3. No program command crosses a page boundary.
4. An update uses the quickest mix of erase sizes that one sector of scratch memory allows.
5. However many reads I make, an erase still finishes.
6. A read in the middle of an update never gives me half-erased or half-written bytes.
7. A chip whose parameter table is damaged or makes no sense is refused, and never written to.

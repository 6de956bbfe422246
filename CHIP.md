# The chip
This is the data sheet of an invented family of serial NOR flash chips. Its members share these commands, and each says in a parameter table how it differs from the rest.

An erased byte is `FF`. Programming can only clear bits, and only an erase sets them again. A *page* is the most that one command can program. A *block* is what one command erases, and a *sector* is the smallest block. Every size is a power of two, and each page or block starts at a multiple of its size.

## Commands
A command lasts for as long as the chip is selected. An address is sent with its high byte first.

| Opcode | Then | What it does |
|-|-|-|
| `5A` | 3 address bytes | Sends the parameter table, from that offset. |
| `05` | | Sends the status byte. |
| `03` | an address | Sends the bytes from that address on, no further than the chip's end. |
| `06` | | Enables one program or erase, unless the chip is write-protected. |
| `02` | an address and data | Programs the data, which has to lie within one page. |
| from the table | a block's first address | Erases that block. |
| `75` | | Suspends an erase. It's ignored if none is running. |
| `7A` | | Resumes an erase. It's ignored if none is suspended. |

Bit 0 of the status is *busy*, bit 1 is *writes enabled* and bit 2 is *suspended*. The other bits are 0. A busy chip accepts only `05`, `75` and `7A`.

After `75`, the chip stays busy for up to its *suspend latency*. It's then either finished or suspended. A suspended chip also accepts `5A`, and `03` outside the block that it's erasing.

An erase that's suspended before it has had its *minimum run*, since it was started or resumed, loses the work of that run. So it never finishes if it's always suspended too soon.

## The parameter table
Numbers are little-endian, and times are in microseconds. A size is given as its exponent, so 12 means 4,096 bytes.

| Offset | Bytes | Field |
|-|-|-|
| 0 | 4 | The letters `NORP` |
| 4 | 1 | The version, which is 1 |
| 5 | 1 | The number of erase commands, n, which is at least 1 |
| 6 | 1 | The number of bytes in an address, 3 or 4 |
| 7 | 1 | The capacity, all of which an address can reach |
| 8 | 1 | The page size, which is no larger than a sector |
| 9 | 1 | Flags. Bit 0 is set if erases can be suspended, and the rest are to be ignored |
| 10 | 2 + 2 | The typical and the longest time to program a page |
| 14 | 2 | The suspend latency |
| 16 | 2 | The minimum run |
| 18 | 10 each | The n erase commands, in any order |
| 18 + 10n | 4 | The CRC-32 of all that comes before, as gzip computes it |

An erase command has its opcode (1), its block's size (1), and its typical and longest times (4 + 4). Those times leave out any that's spent suspended. No two commands have the same opcode, but two may erase the same size.

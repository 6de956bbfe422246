// Bytes that the driver has in memory, and that a read gives in place of the chip's.

import ./ranges { overlaps }

// These bytes belong on the chip from `address` on.
pub data Patch { address: Int = 0, bytes: [u8] = [] }

pub fn Patch.end(self) -> Int { @address + @bytes.size }

// `out` stands for the bytes from `start` on. Corrects those that the patch has.
pub fn Patch.overlay(self, start: Int, edit out: [u8]) {
  claim every at in 0..out.size {
    out[at] == (@bytes.get(start + at - @address) else (old out)[at])
  }

  (from, to) = (max(start, @address), min(start + out.size, @end()))
  if from < to {
    out[from - start..to - start].copy_from(@bytes[from - @address..to - @address])
  }
}

// The saved bytes of a block that's being rewritten, from just before the range and just after it.
pub data Neighbors { head: Patch = Patch {}, tail: Patch = Patch {} }

pub fn Neighbors.is_empty(self) -> Bool { @head.bytes.is_empty() and @tail.bytes.is_empty() }

pub fn Neighbors.overlay(self, start: Int, edit out: [u8]) {
  @head.overlay(start, edit out)
  @tail.overlay(start, edit out)
}

// What an open stream has yet to write. It has been given `unwritten`, and the bytes from there up
// to `end` are still to come.
pub data Backlog { unwritten: Patch = Patch {}, end: Int = 0 }

// Returns whether any of the `size` bytes from `address` on is still to come.
pub fn Backlog.awaits(self, address: Int, size: Size) -> Bool {
  overlaps(address, size, @unwritten.end(), @end)
}

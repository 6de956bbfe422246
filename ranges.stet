// Arithmetic on ranges of the chip's addresses.

import ./parameters { Parameters }
import ./problem { Problem }

pub fn check_range(chip: Parameters, address: Int, size: Size) {
  if not 0 <= address <= chip.capacity - size { fail Problem.out_of_range }
}

// Returns whether any of the `size` bytes from `address` on is between `start` and `end`.
pub fn overlaps(address: Int, size: Size, start: Int, end: Int) -> Bool {
  max(address, start) < min(address + size, end)
}

// Returns where the page or block that holds `address` ends, or `limit` if that comes first.
pub fn next_boundary(address: Int, size: Int, limit: Int) -> Int {
  min(address - address % size + size, limit)
}

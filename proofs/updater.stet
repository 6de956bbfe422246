// Why a plan, which counts in sectors, names whole blocks of the chip.

part of updater

proof fn smaller_power_divides(large: Int, small: Int) {
  require 1 <= small <= large <= 1 << 32, large.is_power_of_two(), small.is_power_of_two()
  claim large % small == 0
}

// An erase that's on its own boundary within one of the largest blocks is on it within the chip.
proof fn block_is_aligned(chip: Parameters, base: Int, index: Int, span: Int, kind: Erase) {
  spec size = chip.sector_size
  spec largest = chip.largest_block()

  require base >= 0, base % size == 0, index >= 0, span >= 1, kind.size / size == span
  require (base % largest / size + index) % span == 0, span <= largest / size

  claim kind.size == span * size
  claim (base + index * size) % kind.size == 0

  smaller_power_divides(kind.size, size)
  smaller_power_divides(largest, size)
  prove kind.size == span * size
  prove kind.size <= largest
  smaller_power_divides(largest, kind.size)
  spec first = base % largest / size
  prove base % largest == (base / size - base / largest * (largest / size)) * size
  prove base % largest == first * size
  prove base + index * size
    == (base / largest * (largest / kind.size) + (first + index) / span) * kind.size
}

proof fn boundary_is_a_sectors(chip: Parameters, address: Int) {
  spec size = chip.sector_size
  spec largest = chip.largest_block()

  require address >= 0

  claim (address - address % largest + largest) % size == 0

  smaller_power_divides(largest, size)
  prove address - address % largest + largest == (address / largest + 1) * (largest / size) * size
}

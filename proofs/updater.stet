// The terms that the updater's own steps are stated in, and why a plan, which counts in sectors,
// names whole blocks of the chip.

part of workspace

// Says that any block that's at risk is one of the chip's, among the sectors that the job touches.
spec fn Workspace.risks_only(self, job: Job) -> Bool {
  @rewriter.at_risk is none or (@suits(job.chip) and @block_at_risk().is_inside(touched(job)))
}

spec fn touched(job: Job) -> Span { sectors_of(job.chip, job.address, job.data.size) }

// Says that a transfer stays in the sectors that the job touches, and erases nothing idly.
spec fn is_called_for(job: Job, command: [u8], sent: [u8]) -> Bool {
  stays_inside(job.chip, command, sent, touched(job))
    and erases_for_a_reason(job.chip, command, sent, job.address, job.data)
}

proof fn smaller_power_divides(large: Int, small: Int) {
  require 1 <= small <= large <= 1 << 32, large.is_power_of_two(), small.is_power_of_two()
  claim large % small == 0
}

// An erase that's on its own boundary within one of the largest blocks is on it within the chip.
proof fn block_is_aligned(chip: Parameters, base: Int, index: Int, span: Int, kind: Erase) {
  spec size = chip.sector_size
  spec largest = chip.largest_block()

  require base >= 0, base % size == 0, index >= 0, span >= 1, kind.size / size == span
  require (base % largest / size + index) % span == 0, span <= largest / size

  claim kind.size == span * size
  claim (base + index * size) % kind.size == 0

  smaller_power_divides(kind.size, size)
  prove kind.size <= largest
  spec first = base % largest / size
  prove base % largest == (base / size - base / largest * (largest / size)) * size
  prove base % largest == first * size
}

proof fn block_ends_with_a_sector(chip: Parameters, address: Int) {
  spec size = chip.sector_size
  spec largest = chip.largest_block()

  require address >= 0

  claim (address - address % largest + largest) % size == 0
}

proof fn smaller_block_is_aligned(address: Int, large: Int, small: Int) {
  require 1 <= small <= large <= 1 << 32, large.is_power_of_two(), small.is_power_of_two()
  require address >= 0, address % large == 0
  claim address % small == 0
}

spec fn sector_at(chip: Parameters, address: Int) -> Span {
  start = address - address % chip.sector_size
  Span { start, end: start + chip.sector_size }
}

// The sectors that a range touches cover it, and begin with the one that its start is in.
proof fn first_sector_is_touched(chip: Parameters, start: Int, end: Int) {
  spec sectors = sectors_of(chip, start, end - start)

  require 0 <= start < end

  claim sector_at(chip, start).is_inside(sectors) and Span { start, end }.is_inside(sectors)
}

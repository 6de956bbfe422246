// Chooses the quickest erases for an update, one of the chip's largest blocks at a time.
//
// Positions and spans here are counted in sectors. Blocks nest, so the quickest way to deal with
// one is either to erase it whole, or to deal with each of its halves in the quickest way.

import ./parameters { Parameters }

pub data Sector {
  // Whether a bit has to go from 0 to 1.
  needs_erase: Bool = false,
  is_changed: Bool = false,
  // How many more program commands it takes if it's erased anyway, to put back what was right.
  extra_programs: u32 = 0,
}

// The sectors that an update touches in one of the largest blocks.
pub data Survey {
  // The position of the first of them in that block.
  first: Size,
  sectors: [Sector],
  // An erase of them all has to save the neighbors at both ends, which may not fit in memory.
  can_erase_all: Bool,
}

// Sets each item of `plan` to the span of the erase that starts at that sector, or to 0 if none
// does. Returns the typical time of those erases and of the extra programs that they cause.
pub fn choose(chip: Parameters, survey: Survey, edit plan: [Size]) -> Int {
  require plan.size == survey.sectors.size
  require survey.first + plan.size <= chip.largest_block() / chip.sector_size

  cover(chip, survey, -survey.first, chip.largest_block() / chip.sector_size, edit plan)
}

// Plans the block of `span` sectors at `at`, which may reach past either end of the survey.
fn cover(chip: Parameters, survey: Survey, at: Int, span: Int, edit plan: [Size]) -> Int {
  if at + span <= 0 or at >= plan.size { return 0 }
  if span == 1 {
    needs_erase = survey.sectors[at].needs_erase
    plan[at] = Int(needs_erase)
    if not needs_erase { return 0 }
    return erase_time(chip, survey, at, 1) else panic("any one sector can be erased")
  }

  half = span / 2
  first_half = cover(chip, survey, at, half, edit plan)
  in_halves = first_half + cover(chip, survey, at + half, half, edit plan)

  // A tie goes to the halves, which wear out no more sectors and can be saved separately.
  whole = erase_time(chip, survey, at, span) else return in_halves
  if whole >= in_halves { return in_halves }
  plan[at..at + span].fill(0)
  plan[at] = span
  whole
}

// Returns the time that one erase of a block adds to the update, or none if it isn't possible.
fn erase_time(chip: Parameters, survey: Survey, at: Int, span: Int) -> Int? {
  sectors = try survey.sectors.slice(at, at + span)
  if span > 1 and span == survey.sectors.size and not survey.can_erase_all { return none }
  erase = try chip.erase_of(span)
  extra_programs = sectors.sum(sector => Int(sector.extra_programs))
  Int(erase.timing.typical) + extra_programs * chip.program.typical
}

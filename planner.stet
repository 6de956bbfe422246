// Chooses the quickest erases for an update, one of the chip's largest blocks at a time.
//
// Positions and spans here are counted in sectors. Blocks nest, so the quickest way to deal with
// one is either to erase it whole, or to deal with each of its halves in the quickest way.

part proofs/planner

import ./parameters { Parameters }

// What a survey found in a range of bytes. The planner is given one for each sector.
pub data Finding {
  // Whether a bit has to go from 0 to 1.
  needs_erase: Bool = false,
  is_changed: Bool = false,
  // How many more program commands it takes if it's erased anyway, to put back what was right.
  extra_programs: u32 = 0,
}

// The sectors that an update touches in one of the largest blocks.
pub data Survey {
  // The position of the first of them in that block.
  first: Size,
  sectors: [Finding],
  // An erase of them all has to save the neighbors at both ends, which may not fit in memory.
  can_erase_all: Bool,
}

// An erase has to be one that the chip does, on its own boundary, inside the survey, and with room
// for its neighbors.
spec fn is_allowed(chip: Parameters, survey: Survey, at: Int, span: Int) -> Bool {
  is_block(survey.first + at, span)
    and 0 <= at
    and at + span <= survey.sectors.size
    and (span == 1 or span < survey.sectors.size or survey.can_erase_all)
    and chip.erases.any(erase => erase.size / chip.sector_size == span)
}

spec fn is_block(position: Int, span: Int) -> Bool {
  0 <= position and 1 <= span <= 1 << 32 and span.is_power_of_two() and position % span == 0
}

spec fn needs_erase(survey: Survey, at: Int) -> Bool {
  0 <= at < survey.sectors.size and survey.sectors[at].needs_erase
}

spec fn span_at(plan: [Size], at: Int) -> Int {
  if 0 <= at < plan.size { plan[at] } else { 0 }
}

// Between these positions, every erase is allowed, and every sector that needs one gets one.
spec fn works(chip: Parameters, survey: Survey, plan: [Size], from: Int, to: Int) -> Bool {
  (every at in from..to {
    span_at(plan, at) == 0 or is_allowed(chip, survey, at, span_at(plan, at))
  })
    and every sector in from..to {
      not needs_erase(survey, sector) or is_erased(plan, from, sector)
    }
}

spec fn is_erased(plan: [Size], from: Int, sector: Int) -> Bool {
  any at in from..sector + 1 { sector < at + span_at(plan, at) }
}

spec fn is_needed(survey: Survey, at: Int, span: Int) -> Bool {
  any sector in at..at + span { needs_erase(survey, sector) }
}

// The time of one erase, and of putting back what it needn't have erased.
spec fn price(chip: Parameters, survey: Survey, at: Int, span: Int) -> Int {
  claim result >= 0

  if span < 1 or at < 0 or at + span > survey.sectors.size { return 0 }
  erase = chip.erases.first_where(each => each.size / chip.sector_size == span) else return 0
  extra_programs = survey.sectors[at..at + span].sum(sector => Int(sector.extra_programs))
  erase.timing.typical + extra_programs * chip.program.typical
}

// The total price of the erases that start between these positions.
spec fn total(chip: Parameters, survey: Survey, plan: [Size], from: Int, to: Int) -> Int {
  decreases max(to - from, 0)
  claim result >= 0

  if to <= from { return 0 }
  total(chip, survey, plan, from, to - 1) + price(chip, survey, to - 1, span_at(plan, to - 1))
}

// Sets each item of `plan` to the span of the erase that starts at that sector, or to 0 if none
// does. Returns the typical time of those erases and of the extra programs that they cause.
pub fn choose(chip: Parameters, survey: Survey, edit plan: [Size]) -> Int {
  require plan.size == survey.sectors.size
  require survey.first + plan.size <= chip.largest_block() / chip.sector_size

  claim works(chip, survey, plan, 0, plan.size)
  claim every at in 0..plan.size { plan[at] == 0 or is_needed(survey, at, plan[at]) }
  claim result == total(chip, survey, plan, 0, plan.size)

  // No other plan that works is quicker.
  claim every other: List<Size> {
    if other.size == plan.size and works(chip, survey, other, 0, plan.size) {
      result <= total(chip, survey, other, 0, plan.size)
    }
  } by {
    nothing_beats_best(chip, survey, other, chip.largest_block() / chip.sector_size)
  }

  span = chip.largest_block() / chip.sector_size
  proof ratio_is_block(chip.largest_block(), chip.sector_size)
  time = cover(chip, survey, -survey.first, span, edit plan)
  proof total_of_survey(chip, survey, plan, span)
  time
}

// Plans the block of `span` sectors at `at`, which may reach past either end of the survey.
fn cover(chip: Parameters, survey: Survey, at: Int, span: Int, edit plan: [Size]) -> Int {
  proved require plan.size == survey.sectors.size and is_block(survey.first + at, span)
  decreases span

  claim terminates
  claim result == best(chip, survey, at, span)
  claim result == total(chip, survey, plan, at, at + span)
  claim result == 0 or is_needed(survey, at, span)
  claim works(chip, survey, plan, at, at + span)
  claim every i in at..at + span {
    span_at(plan, i) == 0 or is_needed(survey, i, span_at(plan, i))
  }

  claim every i in 0..plan.size { at <= i < at + span or plan[i] == (old plan)[i] }

  if at + span <= 0 or at >= plan.size {
    proof total_of_nothing(chip, survey, plan, at, at + span)
    return 0
  }

  if span == 1 {
    is_dirty = survey.sectors[at].needs_erase
    plan[at] = Int(is_dirty)
    if not is_dirty { return 0 }
    return erase_time(chip, survey, at, 1) else panic("any one sector can be erased")
  }

  half = span / 2
  proof halves_are_blocks(survey.first + at, span)

  // allow(deep-input): each call halves the span, which is at most 2^32.
  first_half = cover(chip, survey, at, half, edit plan)
  spec half_done = plan
  in_halves = first_half + cover(chip, survey, at + half, half, edit plan)
  proof halves_join(chip, survey, half_done, plan, at, at + half, at + span)

  // A tie goes to the halves, which wear out no more sectors and can be saved separately.
  whole = erase_time(chip, survey, at, span) else return in_halves
  if whole >= in_halves { return in_halves }
  plan[at..at + span].fill(0)
  plan[at] = span
  proof one_erase_works(chip, survey, plan, at, span)
  whole
}

// Returns the time that one erase of a block adds to the update, or none if it isn't possible.
fn erase_time(chip: Parameters, survey: Survey, at: Int, span: Int) -> Int? {
  proved require is_block(survey.first + at, span)

  claim (result is not none) == is_allowed(chip, survey, at, span)
  claim if result is some(time) { time == price(chip, survey, at, span) }

  sectors = try survey.sectors.slice(at, at + span)
  if span > 1 and span == survey.sectors.size and not survey.can_erase_all { return none }
  erase = try chip.erase_of(span)
  extra_programs = sectors.sum(sector => Int(sector.extra_programs))
  Int(erase.timing.typical) + extra_programs * chip.program.typical
}

// Why the planner's answer is the quickest. `cover` is proved to return `best`, and no plan that
// works costs less than that, since each of its erases is a whole block or lies in one half of it.

part of planner

spec fn best(chip: Parameters, survey: Survey, at: Int, span: Int) -> Int {
  claim result >= 0

  if at + span <= 0 or at >= survey.sectors.size { return 0 }
  if span <= 1 {
    return if needs_erase(survey, at) { price(chip, survey, at, 1) } else { 0 }
  }

  in_halves = best(chip, survey, at, span / 2) + best(chip, survey, at + span / 2, span / 2)
  if is_allowed(chip, survey, at, span) {
    min(in_halves, price(chip, survey, at, span))
  } else {
    in_halves
  }
}

proof fn ratio_is_block(large: Int, small: Int) {
  require 1 <= small <= large <= 1 << 32, large.is_power_of_two(), small.is_power_of_two()
  claim is_block(0, large / small)
}

proof fn halves_are_blocks(position: Int, span: Int) {
  require is_block(position, span), span > 1
  claim span / 2 * 2 == span
  claim is_block(position, span / 2) and is_block(position + span / 2, span / 2)
}

// A block that starts inside one that's at least as large also ends inside it.
proof fn blocks_nest(outer: Int, outer_span: Int, inner: Int, inner_span: Int) {
  require is_block(outer, outer_span), is_block(inner, inner_span)
  require inner_span <= outer_span, outer <= inner < outer + outer_span
  decreases outer_span
  claim inner + inner_span <= outer + outer_span

  if inner_span < outer_span {
    half = outer_span / 2
    halves_are_blocks(outer, outer_span)
    blocks_nest(if inner < outer + half { outer } else { outer + half }, half, inner, inner_span)
  }
}

proof fn total_splits(
  chip: Parameters,
  survey: Survey,
  plan: [Size],
  from: Int,
  middle: Int,
  to: Int,
) {
  require from <= middle <= to
  decreases to - middle
  claim total(chip, survey, plan, from, to)
    == total(chip, survey, plan, from, middle) + total(chip, survey, plan, middle, to)

  if middle < to { total_splits(chip, survey, plan, from, middle, to - 1) }
}

proof fn total_of_nothing(chip: Parameters, survey: Survey, plan: [Size], from: Int, to: Int) {
  require from <= to, every at in from..to { span_at(plan, at) == 0 }
  decreases to - from
  claim total(chip, survey, plan, from, to) == 0

  if from < to { total_of_nothing(chip, survey, plan, from, to - 1) }
}

// The largest block, of `span` sectors, has nothing in it but the survey.
proof fn total_of_survey(chip: Parameters, survey: Survey, plan: [Size], span: Int) {
  require plan.size == survey.sectors.size, survey.first + plan.size <= span
  claim total(chip, survey, plan, -survey.first, span - survey.first)
    == total(chip, survey, plan, 0, plan.size)
  claim works(chip, survey, plan, -survey.first, span - survey.first)
    == works(chip, survey, plan, 0, plan.size)
}

proof fn halves_join(
  chip: Parameters,
  survey: Survey,
  half_done: [Size],
  plan: [Size],
  from: Int,
  middle: Int,
  to: Int,
) {
  require from <= middle <= to
  require every at in from..middle { span_at(half_done, at) == span_at(plan, at) }
  require works(chip, survey, half_done, from, middle), works(chip, survey, plan, middle, to)
  claim works(chip, survey, plan, from, to)
  claim total(chip, survey, plan, from, to)
    == total(chip, survey, half_done, from, middle) + total(chip, survey, plan, middle, to)

  total_splits(chip, survey, plan, from, middle, to)
}

proof fn one_erase_works(chip: Parameters, survey: Survey, plan: [Size], at: Int, span: Int) {
  require is_allowed(chip, survey, at, span), span_at(plan, at) == span
  require every i in at + 1..at + span { span_at(plan, i) == 0 }
  claim works(chip, survey, plan, at, at + span)
  claim total(chip, survey, plan, at, at + span) == price(chip, survey, at, span)

  total_splits(chip, survey, plan, at, at + 1, at + span)
  total_of_nothing(chip, survey, plan, at + 1, at + span)
}

spec fn stays_inside(plan: [Size], from: Int, to: Int) -> Bool {
  every at in from..to { at + span_at(plan, at) <= to }
}

// Without an erase of the whole block, a plan for it is a plan for each half.
proof fn plan_splits(chip: Parameters, survey: Survey, plan: [Size], at: Int, span: Int) {
  require is_block(survey.first + at, span), span > 1, span_at(plan, at) != span
  require works(chip, survey, plan, at, at + span), stays_inside(plan, at, at + span)

  spec middle = at + span / 2
  claim stays_inside(plan, at, middle) and stays_inside(plan, middle, at + span)
  claim works(chip, survey, plan, at, middle) and works(chip, survey, plan, middle, at + span)

  halves_are_blocks(survey.first + at, span)
  prove every i in at..middle { i + span_at(plan, i) <= middle } by {
    if span_at(plan, i) > 0 {
      blocks_nest(survey.first + at, span / 2, survey.first + i, span_at(plan, i))
    }
  }
}

proof fn best_is_least(chip: Parameters, survey: Survey, plan: [Size], at: Int, span: Int) {
  require is_block(survey.first + at, span)
  require works(chip, survey, plan, at, at + span), stays_inside(plan, at, at + span)
  decreases span
  claim best(chip, survey, at, span) <= total(chip, survey, plan, at, at + span)

  if span_at(plan, at) == span {
    total_splits(chip, survey, plan, at, at + 1, at + span)
  } else if span > 1 {
    halves_are_blocks(survey.first + at, span)
    plan_splits(chip, survey, plan, at, span)
    best_is_least(chip, survey, plan, at, span / 2)
    best_is_least(chip, survey, plan, at + span / 2, span / 2)
  }
}

proof fn nothing_beats_best(chip: Parameters, survey: Survey, plan: [Size], span: Int) {
  require is_block(0, span), survey.first + survey.sectors.size <= span
  claim if plan.size == survey.sectors.size and works(chip, survey, plan, 0, plan.size) {
    best(chip, survey, -survey.first, span) <= total(chip, survey, plan, 0, plan.size)
  }

  if plan.size == survey.sectors.size and works(chip, survey, plan, 0, plan.size) {
    total_of_survey(chip, survey, plan, span)
    best_is_least(chip, survey, plan, -survey.first, span)
  }
}

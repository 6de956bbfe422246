// Carries out an update. For each of the chip's largest blocks, it surveys the sectors that the
// range touches, has their erases planned, and follows the plan.

part of workspace

pub fn Workspace.run(edit self, edit activity: Activity, job: Job, on_turn: fn(edit Reader)) {
  proved require job.address >= 0 and job.role is :alone and @rewriter.at_risk is none
  proved require activity.is_idle()

  claim before Board.send(command, sent) { is_called_for(job, command, sent) } except [on_turn]
  claim @risks_only(job) and (fails or @rewriter.at_risk is none)
  claim @view(activity.witness)
    .keeps_outside(old activity.witness, job.address, job.address + job.data.size)
  claim if succeeds { activity.witness.shows(job.address, job.data) }

  var at = job.address
  while at < job.end() {
    invariant job.address <= at <= job.address + job.data.size and @rewriter.at_risk is none
    invariant activity.witness.keeps_outside(old activity.witness, job.address, at)
    invariant at == job.address
      or at == job.address + job.data.size
      or at % job.chip.sector_size == 0

    stop = next_boundary(at, job.chip.largest_block(), job.end())
    proof block_ends_with_a_sector(job.chip, at)
    @update_block(edit activity, job, at, stop, on_turn)
    at = stop
  }

  contact.check_not_left_stuck()
}

// Updates the part of the range that's inside one of the largest blocks.
fn Workspace.update_block(
  edit self,
  edit activity: Activity,
  job: Job,
  start: Int,
  end: Int,
  on_turn: fn(edit Reader),
) {
  proved require 0 <= job.address <= start < end <= job.address + job.data.size
    and job.role is :alone
    and @rewriter.at_risk is none
  proved require start == job.address or start % job.chip.sector_size == 0
  proved require end == job.address + job.data.size or end % job.chip.sector_size == 0
  proved require activity.is_idle()

  claim fails or activity.is_idle()
  claim before Board.send(command, sent) { is_called_for(job, command, sent) } except [on_turn]
  claim @risks_only(job) and (fails or @rewriter.at_risk is none)
  claim @view(activity.witness).keeps_outside(old activity.witness, start, end)
  claim if succeeds { is_done(job, activity.witness, start, end) }

  size = job.chip.sector_size
  base = start - start % size
  count = (end - base).ceil_div(size)
  survey_sectors(edit activity, job, base, edit @sectors[..count], on_turn)
  survey = Survey {
    first: base % job.chip.largest_block() / size,
    sectors: @sectors[..count],
    can_erase_all: count * size - (end - start) <= size,
  }

  _ = planner.choose(job.chip, survey, edit @plan[..count])

  prove base % size == 0 and touched(job).start <= base
  prove end <= base + count * size <= touched(job).end and base + (count - 1) * size < end

  prove max(base, job.address) == start
    and min(base + count * size, job.address + job.data.size) == end
  spec surveyed = activity.witness

  var index = 0
  while index < count {
    invariant 0 <= index <= count and @rewriter.at_risk is none
    invariant are_marked_rightly(job, base, @sectors, count, surveyed)
    invariant activity.witness.keeps_outside(surveyed, start, min(base + index * size, end))
    invariant is_done(job, activity.witness, start, base + index * size)

    address = base + index * size
    span = @plan[index]
    if span > 0 {
      kind = job.chip.erase_of(span) else panic("a plan only has erases that the chip does")
      prove index + span <= count and (base % job.chip.largest_block() / size + index) % span == 0
      proof block_is_aligned(job.chip, base, index, span, kind)
      prove base <= address < end and base + size <= address + kind.size <= base + count * size
      prove any marked in index..index + span { @sectors[marked].needs_erase }
      prove every marked in index..index + span {
        if @sectors[marked].needs_erase { needs_erase(job, address, address + kind.size) }
      } by {
        prove address <= base + marked * size and base + marked * size + size <= address + kind.size
      }

      prove needs_erase(job, address, address + kind.size)
      @rewriter.rewrite(edit activity, job, kind, address, edit @scratch, on_turn)
    } else {
      (from, to) = (max(address, start), min(address + size, end))
      write_changes(edit activity, job, from, to, @sectors[index], on_turn)
    }

    index += max(span, 1)
  }
}

// Carries out an update. For each of the chip's largest blocks, it surveys the sectors that the
// range touches, has their erases planned, and follows the plan.

part stream, proofs/updater

import ./activity { Activity }
import ./board { Board }
import ./commands
import ./contact
import ./job { Job, is_done, needs_erase }
import ./parameters { Erase, Parameters }
import ./patches { Patch }
import ./planner { Finding, Survey }
import ./problem { Problem }
import ./ranges { next_boundary, overlaps }
import ./reader { Reader }
import ./rewriter { Rewriter }
import ./survey { are_marked_rightly, survey_range, survey_sectors, write_changes }
import ./transfers {
  Span, block_erased_by, erases_for_a_reason, erases_only, sectors_of, stays_inside,
}
import ./witness { Witness }

// The size of a Finding and of an item of the plan.
const notes_per_sector = 16

// All the memory that an update needs. `scratch` is the size of a sector, and the other lists have
// an item for each sector of the largest block.
pub type Workspace {
  scratch: List<u8>,
  sectors: List<Finding>,
  plan: List<Size>,
  rewriter: Rewriter,
}

// Returns the bytes in its lists. A Finding and an item of the plan take 8 each.
pub spec fn Workspace.memory(self) -> Int { @scratch.size + 8 * @sectors.size + 8 * @plan.size }

// These four are the rewriter's terms, for this scratch memory.
pub spec fn Workspace.suits(self, chip: Parameters) -> Bool { @rewriter.suits(chip) }
pub spec fn Workspace.block_at_risk(self) -> Span { @rewriter.block_at_risk() }

pub spec fn Workspace.erases_for_a_neighbor(
  self,
  chip: Parameters,
  command: [u8],
  sent: [u8],
) -> Bool {
  @rewriter.erases_for_a_neighbor(chip, @scratch, command, sent)
}

pub spec fn Workspace.view(self, witness: Witness) -> Witness { @rewriter.view(@scratch, witness) }

// Leaves out any erase that would make the chip's workspace larger than `max_memory`.
pub fn fit_to_memory(take chip: Parameters, max_memory: Size) -> Parameters {
  least = chip.sector_size + notes_per_sector
  if least > max_memory { fail Problem.needs_memory(least) }
  chip.with_erases_up_to((max_memory - chip.sector_size) / notes_per_sector)
}

pub fn Workspace.new(chip: Parameters) -> Workspace {
  count = chip.largest_block() / chip.sector_size
  Workspace {
    scratch: List.filled(chip.sector_size, 0),
    sectors: List.filled(count, Finding {}),
    plan: List.filled(count, 0),
    rewriter: Rewriter.new(),
  }
}

pub fn Workspace.needs_recovery(self) -> Bool { @rewriter.at_risk is not none }

pub fn Workspace.recover(edit self, edit activity: Activity, chip: Parameters) {
  proved require @suits(chip) and activity.is_idle()

  @rewriter.recover(edit activity, chip, @scratch)
}

pub fn Workspace.abandon_recovery(edit self) { @rewriter.abandon_recovery() }

pub fn Workspace.overlay_neighbors(self, address: Int, edit out: [u8]) {
  @rewriter.overlay_neighbors(@scratch, address, edit out)
}

pub fn Workspace.run(edit self, edit activity: Activity, job: Job, on_turn: fn(edit Reader)) {
  proved require job.address >= 0 and @rewriter.at_risk is none
  proved require activity.is_idle()

  claim before Board.send(command, sent) { is_called_for(job, command, sent) } except [on_turn]
  claim @risks_only(job) and (fails or @rewriter.at_risk is none)
  claim @view(activity.witness)
    .keeps_outside(old activity.witness, job.address, job.address + job.data.size)
  claim if succeeds { activity.witness.shows(job.address, job.data) }

  var at = job.address
  while at < job.end() {
    invariant job.address <= at <= job.address + job.data.size and @rewriter.at_risk is none
    invariant activity.witness.keeps_outside(old activity.witness, job.address, at)
    invariant at == job.address
      or at == job.address + job.data.size
      or at % job.chip.sector_size == 0

    stop = next_boundary(at, job.chip.largest_block(), job.end())
    proof block_ends_with_a_sector(job.chip, at)
    @update_block(edit activity, job, at, stop, on_turn)
    at = stop
  }

  contact.check_not_left_stuck()
}

// Updates the part of the range that's inside one of the largest blocks.
fn Workspace.update_block(
  edit self,
  edit activity: Activity,
  job: Job,
  start: Int,
  end: Int,
  on_turn: fn(edit Reader),
) {
  proved require 0 <= job.address <= start < end <= job.address + job.data.size
    and @rewriter.at_risk is none
  proved require start == job.address or start % job.chip.sector_size == 0
  proved require end == job.address + job.data.size or end % job.chip.sector_size == 0
  proved require activity.is_idle()

  claim fails or activity.is_idle()
  claim before Board.send(command, sent) { is_called_for(job, command, sent) } except [on_turn]
  claim @risks_only(job) and (fails or @rewriter.at_risk is none)
  claim @view(activity.witness).keeps_outside(old activity.witness, start, end)
  claim if succeeds { is_done(job, activity.witness, start, end) }

  size = job.chip.sector_size
  base = start - start % size
  count = (end - base).ceil_div(size)
  survey_sectors(edit activity, job, base, edit @sectors[..count], on_turn)
  survey = Survey {
    first: base % job.chip.largest_block() / size,
    sectors: @sectors[..count],
    can_erase_all: count * size - (end - start) <= size,
  }

  _ = planner.choose(job.chip, survey, edit @plan[..count])

  prove base % size == 0 and touched(job).start <= base
  prove end <= base + count * size <= touched(job).end and base + (count - 1) * size < end

  prove max(base, job.address) == start
    and min(base + count * size, job.address + job.data.size) == end
  spec surveyed = activity.witness

  var index = 0
  while index < count {
    invariant 0 <= index <= count and @rewriter.at_risk is none
    invariant are_marked_rightly(job, base, @sectors, count, surveyed)
    invariant activity.witness.keeps_outside(surveyed, start, min(base + index * size, end))
    invariant is_done(job, activity.witness, start, base + index * size)

    address = base + index * size
    span = @plan[index]
    if span > 0 {
      kind = job.chip.erase_of(span) else panic("a plan only has erases that the chip does")
      prove index + span <= count and (base % job.chip.largest_block() / size + index) % span == 0
      proof block_is_aligned(job.chip, base, index, span, kind)
      prove base <= address < end and base + size <= address + kind.size <= base + count * size
      prove any marked in index..index + span { @sectors[marked].needs_erase }
      prove every marked in index..index + span {
        if @sectors[marked].needs_erase { needs_erase(job, address, address + kind.size) }
      } by {
        prove address <= base + marked * size and base + marked * size + size <= address + kind.size
      }

      prove needs_erase(job, address, address + kind.size)
      @rewriter.rewrite(edit activity, job, kind, address, edit @scratch, on_turn)
    } else {
      (from, to) = (max(address, start), min(address + size, end))
      write_changes(edit activity, job, from, to, @sectors[index], on_turn)
    }

    index += max(span, 1)
  }
}

// Carries out an update. For each of the chip's largest blocks, it surveys the sectors that the
// range touches, has their erases planned, and follows the plan.

part stream, proofs/updater

import ./activity { Activity }
import ./board { Board }
import ./commands
import ./contact
import ./job { Job, is_done, needs_erase }
import ./parameters { Erase, Parameters }
import ./patches { Patch }
import ./planner { Finding, Survey }
import ./problem { Problem }
import ./ranges { next_boundary, overlaps }
import ./reader { Reader }
import ./survey { are_marked_rightly, survey_range, survey_sectors, write_changes }
import ./transfers {
  Span, block_erased_by, erases_for_a_reason, erases_only, sectors_of, stays_inside,
}
import ./witness { Witness }

// The size of a Finding and of an item of the plan.
const notes_per_sector = 16

// A block that's to be erased. The range covers it from `start` to `end`, and the scratch memory
// has the neighbors on each side, one after the other.
type Rewrite { kind: Erase, block: Int, start: Int, end: Int }
  claim 0 <= @block <= @start <= @end <= @block + @kind.size

spec fn Rewrite.span(self) -> Span { Span { start: @block, end: @block + @kind.size } }
fn Rewrite.head_size(self) -> Int { @start - @block }
fn Rewrite.saved_size(self) -> Int { @kind.size - (@end - @start) }

spec fn Rewrite.head_in(self, scratch: [u8]) -> [u8] { scratch.slice(0, @start - @block) else [] }

spec fn Rewrite.tail_in(self, scratch: [u8]) -> [u8] {
  scratch.slice(@start - @block, @kind.size - (@end - @start)) else []
}

// Returns what's known of a byte once the chip's copy of this block is given up for lost.
spec fn Rewrite.as_saved(self, scratch: [u8], witness: Witness) -> Witness {
  witness.after_writing(@span())
    .after_reading(@block, @head_in(scratch))
    .after_reading(@end, @tail_in(scratch))
}

// How far the recoveries of a block have got. The chip can't show that, since a worn byte looks as
// if it still needed its erase or its program, however many it has had.
type Progress {
  has_erased: Bool = false,
  // The neighbors before this address were right, or have had their program.
  resume_at: Int = 0,
}

// Rewrites blocks, and keeps track of their neighbors. It's only lent the scratch memory, so that
// the new data can be in the part of that which the neighbors leave free.
type Rewriter {
  // This is set for as long as the scratch memory has the only copy of some neighbors.
  at_risk: Rewrite? = none,
  progress: Progress = Progress {},
}

spec fn Rewriter.view(self, scratch: [u8], witness: Witness) -> Witness {
  if @at_risk is some(rewrite) { rewrite.as_saved(scratch, witness) } else { witness }
}

// All the memory that an update needs. `scratch` is the size of a sector, and the other lists have
// an item for each sector of the largest block.
pub type Workspace {
  scratch: List<u8>,
  sectors: List<Finding>,
  plan: List<Size>,
  rewriter: Rewriter = Rewriter {},
}

// Returns the bytes in its lists. A Finding and an item of the plan take 8 each.
pub spec fn Workspace.memory(self) -> Int { @scratch.size + 8 * @sectors.size + 8 * @plan.size }

// Says that a recovery would make an erase that this chip does.
pub spec fn Workspace.suits(self, chip: Parameters) -> Bool {
  if @rewriter.at_risk is some(rewrite) {
    chip.can_erase(rewrite.kind, rewrite.block)
  } else {
    true
  }
}

// Returns the block that a recovery would rewrite, or no bytes if there's none.
pub spec fn Workspace.block_at_risk(self) -> Span {
  if @rewriter.at_risk is some(rewrite) { rewrite.span() } else { Span { start: 0, end: 0 } }
}

// Says that if a transfer erases a block, a saved neighbor in it has been found to need that.
pub spec fn Workspace.erases_for_a_neighbor(
  self,
  chip: Parameters,
  command: [u8],
  sent: [u8],
) -> Bool {
  if @rewriter.at_risk is some(rewrite) {
    erases_for_a_reason(chip, command, sent, rewrite.block, rewrite.head_in(@scratch))
      or erases_for_a_reason(chip, command, sent, rewrite.end, rewrite.tail_in(@scratch))
  } else {
    block_erased_by(chip, command, sent) is none
  }
}

// Returns what's known of a byte, taking it from the scratch memory if that has the only copy.
pub spec fn Workspace.view(self, witness: Witness) -> Witness { @rewriter.view(@scratch, witness) }

// Leaves out any erase that would make the chip's workspace larger than `max_memory`.
pub fn fit_to_memory(take chip: Parameters, max_memory: Size) -> Parameters {
  least = chip.sector_size + notes_per_sector
  if least > max_memory { fail Problem.needs_memory(least) }
  chip.with_erases_up_to((max_memory - chip.sector_size) / notes_per_sector)
}

pub fn Workspace.new(chip: Parameters) -> Workspace {
  count = chip.largest_block() / chip.sector_size
  Workspace {
    scratch: List.filled(chip.sector_size, 0),
    sectors: List.filled(count, Finding {}),
    plan: List.filled(count, 0),
  }
}

pub fn Workspace.run(edit self, edit activity: Activity, job: Job, on_turn: fn(edit Reader)) {
  proved require job.address >= 0 and @rewriter.at_risk is none
  proved require activity.is_idle()

  claim before Board.send(command, sent) { is_called_for(job, command, sent) } except [on_turn]
  claim @risks_only(job) and (fails or @rewriter.at_risk is none)
  claim @view(activity.witness)
    .keeps_outside(old activity.witness, job.address, job.address + job.data.size)
  claim if succeeds { activity.witness.shows(job.address, job.data) }

  var at = job.address
  while at < job.end() {
    invariant job.address <= at <= job.address + job.data.size and @rewriter.at_risk is none
    invariant activity.witness.keeps_outside(old activity.witness, job.address, at)
    invariant at == job.address
      or at == job.address + job.data.size
      or at % job.chip.sector_size == 0

    stop = next_boundary(at, job.chip.largest_block(), job.end())
    proof block_ends_with_a_sector(job.chip, at)
    @update_block(edit activity, job, at, stop, on_turn)
    at = stop
  }

  contact.check_not_left_stuck()
}

// Updates the part of the range that's inside one of the largest blocks.
fn Workspace.update_block(
  edit self,
  edit activity: Activity,
  job: Job,
  start: Int,
  end: Int,
  on_turn: fn(edit Reader),
) {
  proved require 0 <= job.address <= start < end <= job.address + job.data.size
    and @rewriter.at_risk is none
  proved require start == job.address or start % job.chip.sector_size == 0
  proved require end == job.address + job.data.size or end % job.chip.sector_size == 0
  proved require activity.is_idle()

  claim fails or activity.is_idle()
  claim before Board.send(command, sent) { is_called_for(job, command, sent) } except [on_turn]
  claim @risks_only(job) and (fails or @rewriter.at_risk is none)
  claim @view(activity.witness).keeps_outside(old activity.witness, start, end)
  claim if succeeds { is_done(job, activity.witness, start, end) }

  size = job.chip.sector_size
  base = start - start % size
  count = (end - base).ceil_div(size)
  survey_sectors(edit activity, job, base, edit @sectors[..count], on_turn)
  survey = Survey {
    first: base % job.chip.largest_block() / size,
    sectors: @sectors[..count],
    can_erase_all: count * size - (end - start) <= size,
  }

  _ = planner.choose(job.chip, survey, edit @plan[..count])

  prove base % size == 0 and touched(job).start <= base
  prove end <= base + count * size <= touched(job).end and base + (count - 1) * size < end

  prove max(base, job.address) == start
    and min(base + count * size, job.address + job.data.size) == end
  spec surveyed = activity.witness

  var index = 0
  while index < count {
    invariant 0 <= index <= count and @rewriter.at_risk is none
    invariant are_marked_rightly(job, base, @sectors, count, surveyed)
    invariant activity.witness.keeps_outside(surveyed, start, min(base + index * size, end))
    invariant is_done(job, activity.witness, start, base + index * size)

    address = base + index * size
    span = @plan[index]
    if span > 0 {
      kind = job.chip.erase_of(span) else panic("a plan only has erases that the chip does")
      prove index + span <= count and (base % job.chip.largest_block() / size + index) % span == 0
      proof block_is_aligned(job.chip, base, index, span, kind)
      prove base <= address < end and base + size <= address + kind.size <= base + count * size
      prove any marked in index..index + span { @sectors[marked].needs_erase }
      prove every marked in index..index + span {
        if @sectors[marked].needs_erase { needs_erase(job, address, address + kind.size) }
      } by {
        prove address <= base + marked * size and base + marked * size + size <= address + kind.size
      }

      prove needs_erase(job, address, address + kind.size)
      @rewriter.rewrite(edit activity, job, kind, address, edit @scratch, on_turn)
    } else {
      (from, to) = (max(address, start), min(address + size, end))
      write_changes(edit activity, job, from, to, @sectors[index], on_turn)
    }

    index += max(span, 1)
  }
}

// Erases a block, and fills it with its old neighbors and its new data.
fn Rewriter.rewrite(
  edit self,
  edit activity: Activity,
  job: Job,
  kind: Erase,
  block: Int,
  edit scratch: [u8],
  on_turn: fn(edit Reader),
) {
  spec span = Span { start: block, end: block + kind.size }
  proved require activity.is_idle()
  proved require block >= 0 and job.chip.can_erase(kind, block) and @at_risk is none
  proved require block <= job.address + job.data.size and job.address <= block + kind.size

  claim before Board.send(command, sent) {
    stays_inside(job.chip, command, sent, span) and erases_only(job.chip, command, sent, span)
  } except [on_turn]

  claim if @at_risk is some(left) {
    fails and job.chip.can_erase(left.kind, left.block) and left.span() == span
  }

  claim fails or activity.is_idle()
  claim @view(scratch, activity.witness).keeps_outside(
    old activity.witness,
    max(span.start, job.address),
    min(span.end, job.address + job.data.size),
  )
  claim if succeeds { is_done(job, activity.witness, span.start, span.end) }

  (start, end) = (max(block, job.address), min(block + kind.size, job.end()))
  rewrite = Rewrite { kind, block, start, end }
  (head_size, saved_size) = (rewrite.head_size(), rewrite.saved_size())
  job.save(edit activity, block, edit scratch[..head_size], on_turn)
  job.save(edit activity, end, edit scratch[head_size..saved_size], on_turn)

  // The neighbors go back first, to shorten the time in which a power cut would lose them.
  @erase_keeping_neighbors(edit activity, job, rewrite, scratch, on_turn)
  held = Job { ..job, head: scratch[..head_size], tail: scratch[head_size..saved_size] }
  held.write(edit activity, start, job.data_in(start, end), on_turn)
}

fn Rewriter.erase_keeping_neighbors(
  edit self,
  edit activity: Activity,
  job: Job,
  rewrite: Rewrite,
  scratch: [u8],
  on_turn: fn(edit Reader),
) {
  proved require job.chip.can_erase(rewrite.kind, rewrite.block) and @at_risk is none
  proved require activity.is_idle()

  // Whatever fails, each neighbor is still on the chip or in the scratch memory.
  claim @view(scratch, activity.witness).keeps(rewrite.as_saved(scratch, old activity.witness))
    or (fails and identical(self, old self) and activity.witness == old activity.witness)

  claim before Board.send(command, sent) {
    stays_inside(job.chip, command, sent, rewrite.span())
      and erases_only(job.chip, command, sent, rewrite.span())
  } except [on_turn]

  claim @at_risk is none or (fails and @at_risk == rewrite)
  claim fails or activity.is_idle()

  // A write-protected chip fails here, before anything is at risk.
  commands.enable_writes()
  (head_size, saved_size) = (rewrite.head_size(), rewrite.saved_size())
  if saved_size > 0 { (@at_risk, @progress) = (rewrite, Progress {}) }

  held = Job { ..job, head: scratch[..head_size], tail: scratch[head_size..saved_size] }
  held.erase(edit activity, rewrite.kind, rewrite.block, on_turn)
  rewrite.put_back(edit activity, held, on_turn)
  @at_risk = none
}

// Programs and verifies the neighbors that a job holds. They all go back before any is verified, so
// that one worn byte doesn't keep the rest erased.
fn Rewrite.put_back(self, edit activity: Activity, held: Job, on_turn: fn(edit Reader)) {
  proved require held.head.size == @head_size() and held.head.size + held.tail.size == @saved_size()
  proved require activity.is_idle()

  claim fails or activity.is_idle()
  claim before Board.send(command, sent) {
    stays_inside(held.chip, command, sent, @span())
      and block_erased_by(held.chip, command, sent) is none
  } except [on_turn]

  claim activity.witness.keeps_outside(old activity.witness, @block, @block + @kind.size)
  claim if succeeds {
    activity.witness.shows(@block, held.head) and activity.witness.shows(@end, held.tail)
  }

  held.program(edit activity, @block, held.head, on_turn)
  held.program(edit activity, @end, held.tail, on_turn)
  @verify_neighbors(edit activity, held, on_turn)
}

fn Rewrite.verify_neighbors(self, edit activity: Activity, held: Job, on_turn: fn(edit Reader)) {
  proved require activity.is_idle()

  held.verify(edit activity, @block, held.head, on_turn)
  held.verify(edit activity, @end, held.tail, on_turn)
  contact.check_not_left_stuck()
}

pub fn Workspace.needs_recovery(self) -> Bool { @rewriter.at_risk is not none }

// This keeps whatever earlier tries got done, so that enough of them get past a slow chip, even
// if it's worn too.
pub fn Workspace.recover(edit self, edit activity: Activity, chip: Parameters) {
  proved require @suits(chip) and activity.is_idle()

  claim before Board.send(command, sent) {
    stays_inside(chip, command, sent, (old self).block_at_risk())
      and (old self).erases_for_a_neighbor(chip, command, sent)
  }

  claim @rewriter.at_risk is none or (fails and @rewriter.at_risk == old @rewriter.at_risk)
  claim @view(activity.witness).keeps((old self).view(old activity.witness))
  claim if old @rewriter.at_risk is none { identical(activity, old activity) }
  claim fails or activity.is_idle()

  rewrite = @rewriter.at_risk else return
  head = @scratch[..rewrite.head_size()]
  tail = @scratch[rewrite.head_size()..rewrite.saved_size()]
  held = Job { chip, address: rewrite.start, data: [], head, tail }
  var reached = @rewriter.progress
  {
    should_erase = not reached.has_erased
      and (held.compare(edit activity, rewrite.block, head, _ => {}) is :set_bits
        or held.compare(edit activity, rewrite.end, tail, _ => {}) is :set_bits)
    if should_erase {
      commands.enable_writes()

      // This undoes the programs of earlier tries, however this one ends.
      @rewriter.progress = Progress {}
      reached = Progress { has_erased: true }
      held.erase(edit activity, rewrite.kind, rewrite.block, _ => {})
    }

    reached.program_rest(edit activity, held, rewrite.block, head)
    reached.program_rest(edit activity, held, rewrite.end, tail)
    rewrite.verify_neighbors(edit activity, held, _ => {})
  } catch e {
    match e {
      // The chip was seen at work on the last command, and the next call waits for that.
      :timed_out => @rewriter.progress = reached
      // All has been tried, so the next recovery starts over, in case the fault has gone.
      :mismatch(_) => @rewriter.progress = Progress {}
      // The last commands may never have reached the chip.
      else => {}
    }

    fail e
  }

  @rewriter.at_risk = none
}

// Programs the pages of `bytes` that aren't right, from `resume_at` on. That moves past each page
// before it's programmed, so as to count one that times out.
fn Progress.program_rest(edit self, edit activity: Activity, held: Job, address: Int, bytes: [u8]) {
  proved require activity.is_idle()

  claim fails or activity.is_idle()
  claim before Board.send(command, sent) {
    stays_inside(held.chip, command, sent, Span { start: address, end: address + bytes.size })
      and block_erased_by(held.chip, command, sent) is none
  }

  claim activity.witness.keeps_outside(old activity.witness, address, address + bytes.size)

  var at = max(address, @resume_at)
  while at < address + bytes.size {
    @resume_at = next_boundary(at, held.chip.page_size, address + bytes.size)
    page = bytes[at - address..@resume_at - address]
    if held.compare(edit activity, at, page, _ => {}) is not :nothing {
      held.program(edit activity, at, page, _ => {})
    }

    at = @resume_at
  }
}

pub fn Workspace.abandon_recovery(edit self) { @rewriter.at_risk = none }

// Corrects bytes that were read from `address` on, if any are neighbors that haven't been put back.
pub fn Workspace.overlay_neighbors(self, address: Int, edit out: [u8]) {
  rewrite = @rewriter.at_risk else return
  Patch { address: rewrite.block, bytes: @scratch[..rewrite.head_size()] }.overlay(
    address,
    edit out,
  )
  Patch {
    address: rewrite.end,
    bytes: @scratch[rewrite.head_size()..rewrite.saved_size()],
  }.overlay(address, edit out)
}

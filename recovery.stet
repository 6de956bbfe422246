// Puts back the neighbors that a failed update or piece left at risk.

part of rewriter

// How far the recoveries of a block have got. The chip can't show that, since a worn byte looks as
// if it still needed its erase or its program, however many it has had.
type Progress {
  has_erased: Bool = false,
  // The neighbors before this address were right, or have had their program.
  resume_at: Int = 0,
}

// Says that if a transfer erases a block, a saved neighbor in it has been found to need that.
pub spec fn Rewriter.erases_for_a_neighbor(
  self,
  chip: Parameters,
  scratch: [u8],
  command: [u8],
  sent: [u8],
) -> Bool {
  if @at_risk is some(rewrite) {
    erases_for_a_reason(chip, command, sent, rewrite.block, rewrite.head_in(scratch))
      or erases_for_a_reason(chip, command, sent, rewrite.end, rewrite.tail_in(scratch))
  } else {
    block_erased_by(chip, command, sent) is none
  }
}

// This keeps whatever earlier tries got done, so that enough of them get past a slow chip, even
// if it's worn too.
pub fn Rewriter.recover(edit self, edit activity: Activity, chip: Parameters, scratch: [u8]) {
  proved require @suits(chip) and activity.is_idle()

  claim before Board.send(command, sent) {
    stays_inside(chip, command, sent, (old self).block_at_risk())
      and (old self).erases_for_a_neighbor(chip, scratch, command, sent)
  }

  claim @at_risk is none or (fails and @at_risk == old @at_risk)
  claim @view(scratch, activity.witness).keeps((old self).view(scratch, old activity.witness))
  claim if old @at_risk is none { identical(activity, old activity) }
  claim fails or activity.is_idle()

  rewrite = @at_risk else return
  neighbors = rewrite.neighbors_in(scratch)

  // Each side is a job whose data is those neighbors, and the head's starts where the block does.
  (head, tail) = (Job.new(chip, neighbors.head), Job.new(chip, neighbors.tail))
  var reached = @progress
  {
    should_erase = not reached.has_erased
      and (needs_bit_set(edit activity, head) or needs_bit_set(edit activity, tail))
    if should_erase {
      commands.enable_writes()

      // This undoes the programs of earlier tries, however this one ends.
      @progress = Progress {}
      reached = Progress { has_erased: true }
      head.erase(edit activity, rewrite.kind, rewrite.block, _ => {})
    }

    reached.program_rest(edit activity, head)
    reached.program_rest(edit activity, tail)
    verify_neighbors(edit activity, head, neighbors, _ => {})
  } catch e {
    match e {
      // The chip was seen at work on the last command, and the next call waits for that.
      :timed_out => @progress = reached
      // All has been tried, so the next recovery starts over, in case the fault has gone.
      :mismatch(_) => @progress = Progress {}
      // The last commands may never have reached the chip.
      else => {}
    }

    fail e
  }

  @at_risk = none
}

fn needs_bit_set(edit activity: Activity, job: Job) -> Bool {
  proved require activity.is_idle()

  job.compare(edit activity, job.address, job.data, _ => {}) is :set_bits
}

// Programs the job's pages that aren't right, from `resume_at` on. That moves past each page before
// it's programmed, so as to count one that times out.
fn Progress.program_rest(edit self, edit activity: Activity, job: Job) {
  proved require activity.is_idle()

  spec range = Span { start: job.address, end: job.address + job.data.size }
  claim fails or activity.is_idle()
  claim before Board.send(command, sent) {
    stays_inside(job.chip, command, sent, range)
      and block_erased_by(job.chip, command, sent) is none
  }

  claim activity.witness.keeps_outside(old activity.witness, range.start, range.end)

  var at = max(job.address, @resume_at)
  while at < job.end() {
    @resume_at = next_boundary(at, job.chip.page_size, job.end())
    page = job.data_in(at, @resume_at)
    if job.compare(edit activity, at, page, _ => {}) is not :nothing {
      job.program(edit activity, at, page, _ => {})
    }

    at = @resume_at
  }
}

pub fn Rewriter.abandon_recovery(edit self) { @at_risk = none }

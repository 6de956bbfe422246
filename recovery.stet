// Puts back the neighbors that a failed update or piece left at risk.

part of rewriter

// How far the recoveries of a block have got. The chip can't show that, since a worn byte looks as
// if it still needed its erase or its program, however many it has had.
type Progress {
  has_erased: Bool = false,
  // The neighbors before this address were right, or have had their program.
  resume_at: Int = 0,
}

// Says that if a transfer erases a block, a saved neighbor in it has been found to need that.
pub spec fn Rewriter.erases_for_a_neighbor(
  self,
  chip: Parameters,
  scratch: [u8],
  command: [u8],
  sent: [u8],
) -> Bool {
  if @at_risk is some(rewrite) {
    erases_for_a_reason(chip, command, sent, rewrite.block, rewrite.head_in(scratch))
      or erases_for_a_reason(chip, command, sent, rewrite.end, rewrite.tail_in(scratch))
  } else {
    block_erased_by(chip, command, sent) is none
  }
}

// This keeps whatever earlier tries got done, so that enough of them get past a slow chip, even
// if it's worn too.
pub fn Rewriter.recover(edit self, edit activity: Activity, chip: Parameters, scratch: [u8]) {
  proved require @suits(chip) and activity.is_idle()

  claim before Board.send(command, sent) {
    stays_inside(chip, command, sent, (old self).block_at_risk())
      and (old self).erases_for_a_neighbor(chip, scratch, command, sent)
  }

  claim @at_risk is none or (fails and @at_risk == old @at_risk)
  claim @view(scratch, activity.witness).keeps((old self).view(scratch, old activity.witness))
  claim if old @at_risk is none { identical(activity, old activity) }
  claim fails or activity.is_idle()

  rewrite = @at_risk else return
  head = scratch[..rewrite.head_size()]
  tail = scratch[rewrite.head_size()..rewrite.saved_size()]
  held = Job { chip, address: rewrite.start, data: [], head, tail }
  var reached = @progress
  {
    should_erase = not reached.has_erased
      and (held.compare(edit activity, rewrite.block, head, _ => {}) is :set_bits
        or held.compare(edit activity, rewrite.end, tail, _ => {}) is :set_bits)
    if should_erase {
      commands.enable_writes()

      // This undoes the programs of earlier tries, however this one ends.
      @progress = Progress {}
      reached = Progress { has_erased: true }
      held.erase(edit activity, rewrite.kind, rewrite.block, _ => {})
    }

    reached.program_rest(edit activity, held, rewrite.block, head)
    reached.program_rest(edit activity, held, rewrite.end, tail)
    rewrite.verify_neighbors(edit activity, held, _ => {})
  } catch e {
    match e {
      // The chip was seen at work on the last command, and the next call waits for that.
      :timed_out => @progress = reached
      // All has been tried, so the next recovery starts over, in case the fault has gone.
      :mismatch(_) => @progress = Progress {}
      // The last commands may never have reached the chip.
      else => {}
    }

    fail e
  }

  @at_risk = none
}

// Programs the pages of `bytes` that aren't right, from `resume_at` on. That moves past each page
// before it's programmed, so as to count one that times out.
fn Progress.program_rest(edit self, edit activity: Activity, held: Job, address: Int, bytes: [u8]) {
  proved require activity.is_idle()

  claim fails or activity.is_idle()
  claim before Board.send(command, sent) {
    stays_inside(held.chip, command, sent, Span { start: address, end: address + bytes.size })
      and block_erased_by(held.chip, command, sent) is none
  }

  claim activity.witness.keeps_outside(old activity.witness, address, address + bytes.size)

  var at = max(address, @resume_at)
  while at < address + bytes.size {
    @resume_at = next_boundary(at, held.chip.page_size, address + bytes.size)
    page = bytes[at - address..@resume_at - address]
    if held.compare(edit activity, at, page, _ => {}) is not :nothing {
      held.program(edit activity, at, page, _ => {})
    }

    at = @resume_at
  }
}

pub fn Rewriter.abandon_recovery(edit self) { @at_risk = none }

// How neighbors stay safe. Before a block is erased, its bytes outside the range are saved in the
// scratch memory. They're at risk from then until they've been put back and verified, and if that
// fails, a recovery takes over (recovery.stet).

part recovery

import ./activity { Activity }
import ./board { Board }
import ./commands
import ./contact
import ./job { Job, is_done }
import ./parameters { Erase, Parameters }
import ./patches { Neighbors, Patch }
import ./ranges { next_boundary }
import ./reader { Reader }
import ./transfers { Span, block_erased_by, erases_for_a_reason, erases_only, stays_inside }
import ./witness { Witness }

// A block that's to be erased. The range covers it from `start` to `end`, and the rest is
// neighbors.
pub type Rewrite { kind: Erase, block: Int, start: Int, end: Int }
  claim 0 <= @block <= @start <= @end <= @block + @kind.size

spec fn Rewrite.span(self) -> Span { Span { start: @block, end: @block + @kind.size } }

fn Rewrite.has_neighbors(self) -> Bool { @end - @start < @kind.size }

// The scratch memory has the neighbors from before the range, and then those from after it.
fn head_room(scratch: [u8], rewrite: Rewrite) -> edit [u8] {
  scratch[..rewrite.start - rewrite.block]
}

fn tail_room(scratch: [u8], rewrite: Rewrite) -> edit [u8] {
  scratch[rewrite.start - rewrite.block..rewrite.kind.size - (rewrite.end - rewrite.start)]
}

fn Rewrite.neighbors_in(self, scratch: [u8]) -> Neighbors {
  from scratch

  Neighbors {
    head: Patch { address: @block, bytes: head_room(scratch, self) },
    tail: Patch { address: @end, bytes: tail_room(scratch, self) },
  }
}

// Claims find the neighbors for themselves, with these.
spec fn Rewrite.head_in(self, scratch: [u8]) -> [u8] { scratch.slice(0, @start - @block) else [] }

spec fn Rewrite.tail_in(self, scratch: [u8]) -> [u8] {
  scratch.slice(@start - @block, @kind.size - (@end - @start)) else []
}

// Returns what's known of a byte once the chip's copy of this block is given up for lost.
spec fn Rewrite.as_saved(self, scratch: [u8], witness: Witness) -> Witness {
  witness.after_writing(@span())
    .after_reading(@block, @head_in(scratch))
    .after_reading(@end, @tail_in(scratch))
}

// Rewrites blocks, and keeps track of their neighbors. It's only lent the scratch memory, so that
// the new data can be in the part of that which the neighbors leave free.
pub type Rewriter {
  // This is set for as long as the scratch memory has the only copy of some neighbors.
  pub readonly at_risk: Rewrite? = none,
  progress: Progress = Progress {},
}

pub fn Rewriter.new() -> Rewriter { Rewriter {} }

// Returns what's known of a byte, taking it from the scratch memory if that has the only copy.
pub spec fn Rewriter.view(self, scratch: [u8], witness: Witness) -> Witness {
  if @at_risk is some(rewrite) { rewrite.as_saved(scratch, witness) } else { witness }
}

// Says that a recovery would make an erase that this chip does.
pub spec fn Rewriter.suits(self, chip: Parameters) -> Bool {
  if @at_risk is some(rewrite) { chip.can_erase(rewrite.kind, rewrite.block) } else { true }
}

// Returns the block that a recovery would rewrite, or no bytes if there's none.
pub spec fn Rewriter.block_at_risk(self) -> Span {
  if @at_risk is some(rewrite) { rewrite.span() } else { Span { start: 0, end: 0 } }
}

// Erases a block, and fills it with its old neighbors and its new data.
pub fn Rewriter.rewrite(
  edit self,
  edit activity: Activity,
  job: Job,
  kind: Erase,
  block: Int,
  edit scratch: [u8],
  on_turn: fn(edit Reader),
) {
  spec span = Span { start: block, end: block + kind.size }
  proved require activity.is_idle()
  proved require block >= 0 and job.chip.can_erase(kind, block) and @at_risk is none
  proved require block <= job.address + job.data.size and job.address <= block + kind.size
  proved require job.may_rewrite(span)

  claim before Board.send(command, sent) {
    stays_inside(job.chip, command, sent, span) and erases_only(job.chip, command, sent, span)
  } except [on_turn]

  claim if @at_risk is some(left) {
    fails and job.chip.can_erase(left.kind, left.block) and left.span() == span
  }

  claim fails or activity.is_idle()
  claim @view(scratch, activity.witness).keeps_outside(
    old activity.witness,
    max(span.start, job.address),
    min(span.end, job.address + job.data.size),
  )
  claim if succeeds { is_done(job, activity.witness, span.start, span.end) }

  (start, end) = (max(block, job.address), min(block + kind.size, job.end()))
  rewrite = Rewrite { kind, block, start, end }
  job.save(edit activity, block, edit head_room(edit scratch, rewrite), on_turn)
  job.save(edit activity, end, edit tail_room(edit scratch, rewrite), on_turn)

  // The neighbors go back first, to shorten the time in which a power cut would lose them.
  @erase_keeping_neighbors(edit activity, job, rewrite, scratch, on_turn)
  held = job.holding(rewrite.neighbors_in(scratch))
  held.write(edit activity, start, job.data_in(start, end), on_turn)
}

fn Rewriter.erase_keeping_neighbors(
  edit self,
  edit activity: Activity,
  job: Job,
  rewrite: Rewrite,
  scratch: [u8],
  on_turn: fn(edit Reader),
) {
  proved require job.chip.can_erase(rewrite.kind, rewrite.block) and @at_risk is none
  proved require job.may_rewrite(rewrite.span())
  proved require rewrite.start == max(rewrite.block, job.address)
  proved require rewrite.end == min(rewrite.span().end, job.address + job.data.size)
  proved require activity.is_idle()

  // Whatever fails, each neighbor is still on the chip or in the scratch memory.
  claim @view(scratch, activity.witness).keeps(rewrite.as_saved(scratch, old activity.witness))
    or (fails and identical(self, old self) and activity.witness == old activity.witness)

  claim before Board.send(command, sent) {
    stays_inside(job.chip, command, sent, rewrite.span())
      and erases_only(job.chip, command, sent, rewrite.span())
  } except [on_turn]

  claim @at_risk is none or (fails and @at_risk == rewrite)
  claim fails or activity.is_idle()

  // A write-protected chip fails here, before anything is at risk.
  commands.enable_writes()
  if rewrite.has_neighbors() { (@at_risk, @progress) = (rewrite, Progress {}) }

  held = job.holding(rewrite.neighbors_in(scratch))
  held.erase(edit activity, rewrite.kind, rewrite.block, on_turn)
  rewrite.put_back(edit activity, held, on_turn)
  @at_risk = none
}

// Programs and verifies the neighbors that a job holds. They all go back before any is verified, so
// that one worn byte doesn't keep the rest erased.
fn Rewrite.put_back(self, edit activity: Activity, held: Job, on_turn: fn(edit Reader)) {
  spec head = held.neighbors.head
  spec tail = held.neighbors.tail
  proved require head.address == @block and head.bytes.size == @start - @block
  proved require tail.address == @end and tail.bytes.size == @block + @kind.size - @end
  proved require activity.is_idle()

  claim fails or activity.is_idle()
  claim before Board.send(command, sent) {
    stays_inside(held.chip, command, sent, @span())
      and block_erased_by(held.chip, command, sent) is none
  } except [on_turn]

  claim activity.witness.keeps_outside(old activity.witness, @block, @block + @kind.size)
  claim if succeeds {
    activity.witness.shows(@block, head.bytes) and activity.witness.shows(@end, tail.bytes)
  }

  held.program(edit activity, @block, held.neighbors.head.bytes, on_turn)
  held.program(edit activity, @end, held.neighbors.tail.bytes, on_turn)
  verify_neighbors(edit activity, held, held.neighbors, on_turn)
}

fn verify_neighbors(
  edit activity: Activity,
  job: Job,
  neighbors: Neighbors,
  on_turn: fn(edit Reader),
) {
  proved require activity.is_idle()

  job.verify(edit activity, neighbors.head.address, neighbors.head.bytes, on_turn)
  job.verify(edit activity, neighbors.tail.address, neighbors.tail.bytes, on_turn)
  contact.check_not_left_stuck()
}

// Corrects bytes that were read from `address` on, if any are neighbors that haven't been put back.
pub fn Rewriter.overlay_neighbors(self, scratch: [u8], address: Int, edit out: [u8]) {
  if @at_risk is some(rewrite) { rewrite.neighbors_in(scratch).overlay(address, edit out) }
}

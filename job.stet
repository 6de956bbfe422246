// A write that's under way, and what it has in memory for the readers in its turns.

part passes

import ./activity { Activity }
import ./board { Board }
import ./commands
import ./contact
import ./parameters { Erase, Parameters }
import ./patches { Backlog, Neighbors, Patch }
import ./problem { Problem }
import ./ranges { next_boundary }
import ./reader { Reader, take_turn }
import ./transfers {
  Span, block_erased_by, erases_only, has_bit_to_set, stays_inside, was_found_lacking,
}
import ./witness { Witness }

// How a job stands to an open stream.
pub type Role =
  // There's none.
  | alone
  // It writes one of the stream's sectors. The unwritten bytes are the rest of the current piece.
  | in_stream(Backlog)
  // It's an update between two pieces. The unwritten bytes are those that are held back.
  | beside_stream(Backlog)

// `data` is to be written at `address`. The rest is only for the readers in its turns.
pub type Job {
  pub readonly chip: read Parameters,
  pub readonly address: Int,
  pub readonly data: [u8],
  pub readonly role: Role,
  pub readonly neighbors: Neighbors = Neighbors {},
}
  claim @role.follows(@address + @data.size)
  claim @can_hold(@neighbors)

// Says that the rest of a piece starts at `end`.
pub spec fn Role.follows(self, end: Int) -> Bool {
  if self is :in_stream(backlog) { backlog.unwritten.address == end } else { true }
}

// Returns the rest of the current piece, if there is one.
pub spec fn Role.later(self) -> [u8] {
  if self is :in_stream(backlog) { backlog.unwritten.bytes } else { [] }
}

// Returns the addresses whose bytes the stream hasn't been given.
pub spec fn Role.not_given(self) -> Span {
  match self {
    :alone => Span { start: 0, end: 0 }
    :in_stream(Backlog { unwritten, end }) | :beside_stream(Backlog { unwritten, end }) => Span {
      start: unwritten.address + unwritten.bytes.size,
      end,
    }
  }
}

// Says that the neighbors adjoin the data, and that no more of a piece comes where the tail does.
// An update beside a stream has none, since it never erases.
pub spec fn Job.can_hold(self, neighbors: Neighbors) -> Bool {
  (head, tail) = (neighbors.head, neighbors.tail)
  (head.bytes.size == 0 or head.address + head.bytes.size == @address)
    and (tail.bytes.size == 0
      or (tail.address == @address + @data.size and @role.later().size == 0))
    and (@role is not :beside_stream(_) or head.bytes.size + tail.bytes.size == 0)
}

// Says that the job could hold a block's neighbors.
pub spec fn Job.may_rewrite(self, block: Span) -> Bool {
  @role is not :beside_stream(_) and (@role.later().size == 0 or block.end <= @address + @data.size)
}

pub fn Job.new(chip: Parameters, patch: Patch, role: Role = :alone) -> Job {
  proved require role.follows(patch.address + patch.bytes.size)

  Job { chip, address: patch.address, data: patch.bytes, role }
}

// Returns the same job, for as long as the block that has these neighbors is being rewritten.
pub fn Job.holding(self, neighbors: Neighbors) -> Job {
  proved require @can_hold(neighbors)

  Job { ..self, neighbors }
}

pub fn Job.end(self) -> Int { @address + @data.size }

pub fn Job.backlog(self) -> Backlog {
  match @role {
    :alone => Backlog {}
    :in_stream(backlog) | :beside_stream(backlog) => backlog
  }
}

// Returns the unbroken run of bytes, around the data, that the job has in memory.
pub spec fn Job.held_bytes(self) -> [u8] {
  @neighbors.head.bytes + @data + @neighbors.tail.bytes + @role.later()
}

// Returns that run's addresses.
pub spec fn Job.held(self) -> Span {
  Span {
    start: @address - @neighbors.head.bytes.size,
    end: @address + @data.size + @neighbors.tail.bytes.size + @role.later().size,
  }
}

// Returns where the bytes that a reader mustn't ask the chip for start and end. All that's being
// erased or programmed is among them, or hasn't been given. They take in the rest of a piece, since
// a stream's erase can run ahead of its sector, but not the held-back bytes that an update is
// beside.
pub fn Job.held_range(self) -> (Int, Int) {
  later = if @role is :in_stream(backlog) { backlog.unwritten.bytes.size } else { 0 }
  (@address - @neighbors.head.bytes.size, @end() + @neighbors.tail.bytes.size + later)
}

// `out` stands for the bytes from `start` on. Corrects all those that the job has in memory.
pub fn Job.overlay(self, start: Int, edit out: [u8]) {
  // Most jobs have only their data, and urgent reads measured slower without these two tests.
  if @role is not :alone { @backlog().unwritten.overlay(start, edit out) }
  if not @neighbors.is_empty() { @neighbors.overlay(start, edit out) }
  Patch { address: @address, bytes: @data }.overlay(start, edit out)
}

// Says that a byte between these addresses has been found to need a bit set for the job's data.
pub spec fn needs_erase(job: Job, start: Int, end: Int) -> Bool {
  has_bit_to_set(job.chip, job.address, job.data, Span { start, end })
}

// Says that the chip is known to hold the job's data, between these addresses.
pub spec fn is_done(job: Job, witness: Witness, start: Int, end: Int) -> Bool {
  if start <= witness.address < end { witness.shows(job.address, job.data) } else { true }
}

// Returns the part of the data that belongs between two addresses.
pub fn Job.data_in(self, start: Int, end: Int) -> [u8] { @data[start - @address..end - @address] }

// An update that's under way, and the passes over the chip that it's made of. Each pass calls
// `on_turn` after every chunk that it reads, and after every poll of a busy chip.

import ./activity { Activity }
import ./board { Board }
import ./commands
import ./contact
import ./parameters { Erase, Parameters }
import ./patches { Backlog, Neighbors, Patch }
import ./problem { Problem }
import ./ranges { next_boundary }
import ./reader { Reader, take_turn }
import ./transfers {
  Span, block_erased_by, erases_only, has_bit_to_set, stays_inside, was_found_lacking,
}
import ./witness { Witness }

// The chip is read through a buffer of this size on the stack, so as to leave the scratch memory
// free for neighbors.
const chunk_size = 256

// How a job stands to an open stream.
pub type Role =
  // There's none.
  | alone
  // It writes one of the stream's sectors. The unwritten bytes are the rest of the current piece.
  | in_stream(Backlog)
  // It's an update between two pieces. The unwritten bytes are those that are held back.
  | beside_stream(Backlog)

// `data` is to be written at `address`. The rest is only for the readers in its turns.
pub type Job {
  pub readonly chip: read Parameters,
  pub readonly address: Int,
  pub readonly data: [u8],
  pub readonly role: Role,
  pub readonly neighbors: Neighbors = Neighbors {},
}
  claim @role.follows(@address + @data.size)
  claim @can_hold(@neighbors)

// Says that the rest of a piece starts at `end`.
pub spec fn Role.follows(self, end: Int) -> Bool {
  if self is :in_stream(backlog) { backlog.unwritten.address == end } else { true }
}

// Returns the rest of the current piece, if there is one.
pub spec fn Role.later(self) -> [u8] {
  if self is :in_stream(backlog) { backlog.unwritten.bytes } else { [] }
}

// Returns the addresses whose bytes the stream hasn't been given.
pub spec fn Role.not_given(self) -> Span {
  match self {
    :alone => Span { start: 0, end: 0 }
    :in_stream(Backlog { unwritten, end }) | :beside_stream(Backlog { unwritten, end }) => Span {
      start: unwritten.address + unwritten.bytes.size,
      end,
    }
  }
}

// Says that the neighbors adjoin the data, and that no more of a piece comes where the tail does.
// An update beside a stream has none, since it never erases.
pub spec fn Job.can_hold(self, neighbors: Neighbors) -> Bool {
  (head, tail) = (neighbors.head, neighbors.tail)
  (head.bytes.size == 0 or head.address + head.bytes.size == @address)
    and (tail.bytes.size == 0
      or (tail.address == @address + @data.size and @role.later().size == 0))
    and (@role is not :beside_stream(_) or head.bytes.size + tail.bytes.size == 0)
}

// Says that the job could hold a block's neighbors.
pub spec fn Job.may_rewrite(self, block: Span) -> Bool {
  @role is not :beside_stream(_) and (@role.later().size == 0 or block.end <= @address + @data.size)
}

// What it takes to turn the bytes on the chip into the ones that are wanted.
pub type Change = nothing | clear_bits | set_bits

pub fn Job.new(chip: Parameters, patch: Patch, role: Role = :alone) -> Job {
  proved require role.follows(patch.address + patch.bytes.size)

  Job { chip, address: patch.address, data: patch.bytes, role }
}

// Returns the same job, for as long as the block that has these neighbors is being rewritten.
pub fn Job.holding(self, neighbors: Neighbors) -> Job {
  proved require @can_hold(neighbors)

  Job { ..self, neighbors }
}

pub fn Job.end(self) -> Int { @address + @data.size }

pub fn Job.backlog(self) -> Backlog {
  match @role {
    :alone => Backlog {}
    :in_stream(backlog) | :beside_stream(backlog) => backlog
  }
}

// Returns the unbroken run of bytes, around the data, that the job has in memory.
pub spec fn Job.held_bytes(self) -> [u8] {
  @neighbors.head.bytes + @data + @neighbors.tail.bytes + @role.later()
}

// Returns that run's addresses.
pub spec fn Job.held(self) -> Span {
  Span {
    start: @address - @neighbors.head.bytes.size,
    end: @address + @data.size + @neighbors.tail.bytes.size + @role.later().size,
  }
}

// Returns where the bytes that a reader mustn't ask the chip for start and end. All that's being
// erased or programmed is among them, or hasn't been given. They take in the rest of a piece, since
// a stream's erase can run ahead of its sector, but not the held-back bytes that an update is
// beside.
pub fn Job.held_range(self) -> (Int, Int) {
  later = if @role is :in_stream(backlog) { backlog.unwritten.bytes.size } else { 0 }
  (@address - @neighbors.head.bytes.size, @end() + @neighbors.tail.bytes.size + later)
}

// `out` stands for the bytes from `start` on. Corrects all those that the job has in memory.
pub fn Job.overlay(self, start: Int, edit out: [u8]) {
  // Most jobs have only their data, and urgent reads measured slower without these two tests.
  if @role is not :alone { @backlog().unwritten.overlay(start, edit out) }
  if not @neighbors.is_empty() { @neighbors.overlay(start, edit out) }
  Patch { address: @address, bytes: @data }.overlay(start, edit out)
}

// Says that a byte between these addresses has been found to need a bit set for the job's data.
pub spec fn needs_erase(job: Job, start: Int, end: Int) -> Bool {
  has_bit_to_set(job.chip, job.address, job.data, Span { start, end })
}

// Says that the chip is known to hold the job's data, between these addresses.
pub spec fn is_done(job: Job, witness: Witness, start: Int, end: Int) -> Bool {
  if start <= witness.address < end { witness.shows(job.address, job.data) } else { true }
}

// Returns the part of the data that belongs between two addresses.
pub fn Job.data_in(self, start: Int, end: Int) -> [u8] { @data[start - @address..end - @address] }

pub fn is_blank(bytes: [u8]) -> Bool { bytes.all(byte => byte == 0xff) }

// Shows `matches` each chunk from `address` on, with its offset, and returns false if one doesn't.
fn Job.all_chunks(
  self,
  edit activity: Activity,
  address: Int,
  size: Int,
  on_turn: fn(edit Reader),
  matches: fn(Int, [u8]) -> Bool fails Problem,
) -> Bool {
  proved require activity.is_idle()

  claim activity.is_idle()

  var buffer = [u8(0); chunk_size]
  for offset in 0..size by chunk_size {
    length = min(chunk_size, size - offset)
    activity.read(@chip, address + offset, edit buffer[..length])
    take_turn(self, edit activity, on_turn)
    if not matches(offset, buffer[..length]) { return false }
  }

  true
}

pub fn Job.is_blank_at(
  self,
  edit activity: Activity,
  address: Int,
  size: Int,
  on_turn: fn(edit Reader),
) -> Bool {
  proved require activity.is_idle()

  claim activity.is_idle()
  claim activity.witness.keeps(old activity.witness)

  @all_chunks(edit activity, address, size, on_turn, (_, found) => is_blank(found))
}

// Bytes that seem right are read again, since nothing later would show that they were misread
// (contact.stet).
// This and `verify` are inline since a stream of tiny pieces measured twice as slow without that.
pub inline fn Job.compare(
  self,
  edit activity: Activity,
  address: Int,
  wanted: [u8],
  on_turn: fn(edit Reader),
) -> Change {
  proved require activity.is_idle()

  claim activity.is_idle()
  claim activity.witness.keeps(old activity.witness)
  claim if succeeds and result is :nothing { activity.witness.shows(address, wanted) }
  claim if succeeds and (old activity.witness).lacks_bit(address, wanted) {
    result is :set_bits or activity.witness.byte is :misread
  }

  claim if succeeds and result is :set_bits {
    any at in address..address + wanted.size { was_found_lacking(@chip, at, wanted[at - address]) }
  }

  change = @compare_once(edit activity, address, wanted, on_turn)
  if change is not :nothing { return change }
  contact.check_chip_answers()
  @compare_once(edit activity, address, wanted, on_turn)
}

fn Job.compare_once(
  self,
  edit activity: Activity,
  address: Int,
  wanted: [u8],
  on_turn: fn(edit Reader),
) -> Change {
  proved require activity.is_idle()

  claim activity.is_idle()
  claim activity.witness.keeps(old activity.witness)
  claim if succeeds and result is :nothing { activity.witness.shows(address, wanted) }
  claim if succeeds and (old activity.witness).lacks_bit(address, wanted) {
    result is :set_bits or activity.witness.byte is :misread
  }

  claim if succeeds and result is :set_bits {
    any at in address..address + wanted.size { was_found_lacking(@chip, at, wanted[at - address]) }
  }

  var differs = false
  can_program = @all_chunks(edit activity, address, wanted.size, on_turn, (offset, found) => {
    part = wanted[offset..offset + found.size]
    if found == part { return true }
    differs = true
    not sets_bits(found, part)
  })

  if not can_program { :set_bits } else if differs { :clear_bits } else { :nothing }
}

pub fn sets_bits(found: [u8], wanted: [u8]) -> Bool {
  require found.size == wanted.size

  claim result == any at in 0..found.size { (found[at] & wanted[at]) != wanted[at] }

  var bits: u8 = 0
  for at in 0..found.size { bits |= wanted[at] & ~found[at] }

  bits != 0
}

// This reads twice in the same way, or a fault on the bus could hide a byte that's wrong.
pub inline fn Job.verify(
  self,
  edit activity: Activity,
  address: Int,
  wanted: [u8],
  on_turn: fn(edit Reader),
) {
  proved require activity.is_idle()

  claim activity.is_idle()
  claim activity.witness.keeps(old activity.witness)
  claim if succeeds { activity.witness.shows(address, wanted) }

  @verify_once(edit activity, address, wanted, on_turn)
  contact.check_chip_answers()
  @verify_once(edit activity, address, wanted, on_turn)
}

fn Job.verify_once(
  self,
  edit activity: Activity,
  address: Int,
  wanted: [u8],
  on_turn: fn(edit Reader),
) {
  proved require activity.is_idle()

  claim activity.is_idle()
  claim activity.witness.keeps(old activity.witness)
  claim if succeeds { activity.witness.shows(address, wanted) }

  _ = @all_chunks(edit activity, address, wanted.size, on_turn, (offset, found) => {
    part = wanted[offset..offset + found.size]
    if found != part {
      fail Problem.mismatch(address + offset + found.common_prefix(part).size)
    }

    true
  })
}

// Copies bytes from the chip, and reads them again once it has answered, since this will soon be
// the only copy.
pub fn Job.save(
  self,
  edit activity: Activity,
  address: Int,
  edit out: [u8],
  on_turn: fn(edit Reader),
) {
  proved require activity.is_idle()

  claim activity.is_idle()
  claim activity.witness.keeps(old activity.witness)
  claim if succeeds { activity.witness.shows(address, out) }

  _ = @all_chunks(edit activity, address, out.size, on_turn, (offset, found) => {
    out[offset..offset + found.size].copy_from(found)
    true
  })

  contact.check_chip_answers_or_try_enabling_writes()
  @verify_once(edit activity, address, out, on_turn)
}

fn Job.wait(self, edit activity: Activity, on_turn: fn(edit Reader)) {
  claim fails or activity.is_idle()
  claim activity.witness == old activity.witness

  while not activity.poll() {
    take_turn(self, edit activity, on_turn)
    activity.pause()
  }

  contact.check_write_arrived()
}

// Writes have to be enabled first.
pub fn Job.erase(
  self,
  edit activity: Activity,
  kind: Erase,
  address: Int,
  on_turn: fn(edit Reader),
) {
  proved require @chip.can_erase(kind, address)
  proved require activity.is_idle()

  claim fails or activity.is_idle()
  spec block = Span { start: address, end: address + kind.size }
  claim before Board.send(command, sent) {
    stays_inside(@chip, command, sent, block) and erases_only(@chip, command, sent, block)
  } except [on_turn]

  claim activity.witness == (old activity.witness).after_writing(block)

  activity.start_erase(@chip, kind, address)
  @wait(edit activity, on_turn)
}

// Programs bytes that need no bit set, a page at a time. It skips a page that's to be blank.
pub fn Job.program(
  self,
  edit activity: Activity,
  address: Int,
  bytes: [u8],
  on_turn: fn(edit Reader),
) {
  proved require activity.is_idle()

  claim fails or activity.is_idle()
  claim before Board.send(command, sent) {
    stays_inside(@chip, command, sent, Span { start: address, end: address + bytes.size })
      and block_erased_by(@chip, command, sent) is none
  } except [on_turn]

  claim activity.witness.keeps_outside(old activity.witness, address, address + bytes.size)

  var at = address
  while at < address + bytes.size {
    stop = next_boundary(at, @chip.page_size, address + bytes.size)
    page = bytes[at - address..stop - address]
    if not is_blank(page) {
      commands.enable_writes()
      activity.start_program(@chip, at, page)
      @wait(edit activity, on_turn)
    }

    at = stop
  }
}

// Programs and verifies each page in turn, and stops at the first that's wrong. Unless `may_match`,
// only a page that's to be blank could be right already.
pub fn Job.write(
  self,
  edit activity: Activity,
  address: Int,
  bytes: [u8],
  on_turn: fn(edit Reader),
  may_match: Bool = false,
) {
  proved require activity.is_idle()

  claim fails or activity.is_idle()
  claim before Board.send(command, sent) {
    stays_inside(@chip, command, sent, Span { start: address, end: address + bytes.size })
      and block_erased_by(@chip, command, sent) is none
  } except [on_turn]

  claim before Job.program(lent, _, start, part) {
    lent.held() == @held() and address <= start and start + part.size <= address + bytes.size
  } except [on_turn]

  claim activity.witness.keeps_outside(old activity.witness, address, address + bytes.size)
  claim if succeeds { activity.witness.shows(address, bytes) }

  var at = address
  while at < address + bytes.size {
    // The pages so far have been read back, and nothing else has been touched.
    invariant address <= at <= address + bytes.size
      and activity.witness.shows(address, bytes[..at - address])
      and activity.witness.keeps_outside(old activity.witness, address, at)

    stop = next_boundary(at, @chip.page_size, address + bytes.size)
    page = bytes[at - address..stop - address]
    is_right = may_match and @compare(edit activity, at, page, on_turn) is :nothing
    if not is_right {
      @program(edit activity, at, page, on_turn)
      @verify(edit activity, at, page, on_turn)
    }

    at = stop
  }
}

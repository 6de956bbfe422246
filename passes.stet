// The passes over the chip that a job is made of. Each calls `on_turn` after every chunk that it
// reads, and after every poll of a busy chip.

part of job

// The chip is read through a buffer of this size on the stack, so as to leave the scratch memory
// free for neighbors.
const chunk_size = 256

// What it takes to turn the bytes on the chip into the ones that are wanted.
pub type Change = nothing | clear_bits | set_bits

pub fn is_blank(bytes: [u8]) -> Bool { bytes.all(byte => byte == 0xff) }

// Shows `matches` each chunk from `address` on, with its offset, and returns false if one doesn't.
fn Job.all_chunks(
  self,
  edit activity: Activity,
  address: Int,
  size: Int,
  on_turn: fn(edit Reader),
  matches: fn(Int, [u8]) -> Bool fails Problem,
) -> Bool {
  proved require activity.is_idle()

  claim activity.is_idle()

  var buffer = [u8(0); chunk_size]
  for offset in 0..size by chunk_size {
    length = min(chunk_size, size - offset)
    activity.read(@chip, address + offset, edit buffer[..length])
    take_turn(self, edit activity, on_turn)
    if not matches(offset, buffer[..length]) { return false }
  }

  true
}

pub fn Job.is_blank_at(
  self,
  edit activity: Activity,
  address: Int,
  size: Int,
  on_turn: fn(edit Reader),
) -> Bool {
  proved require activity.is_idle()

  claim activity.is_idle()
  claim activity.witness.keeps(old activity.witness)

  @all_chunks(edit activity, address, size, on_turn, (_, found) => is_blank(found))
}

// Bytes that seem right are read again, since nothing later would show that they were misread
// (contact.stet).
// This and `verify` are inline since updates and streams measured slower without that.
pub inline fn Job.compare(
  self,
  edit activity: Activity,
  address: Int,
  wanted: [u8],
  on_turn: fn(edit Reader),
) -> Change {
  proved require activity.is_idle()

  claim activity.is_idle()
  claim activity.witness.keeps(old activity.witness)
  claim if succeeds and result is :nothing { activity.witness.shows(address, wanted) }
  claim if succeeds and (old activity.witness).lacks_bit(address, wanted) {
    result is :set_bits or activity.witness.byte is :misread
  }

  claim if succeeds and result is :set_bits {
    any at in address..address + wanted.size { was_found_lacking(@chip, at, wanted[at - address]) }
  }

  change = @compare_once(edit activity, address, wanted, on_turn)
  if change is not :nothing { return change }
  contact.check_chip_answers()
  @compare_once(edit activity, address, wanted, on_turn)
}

fn Job.compare_once(
  self,
  edit activity: Activity,
  address: Int,
  wanted: [u8],
  on_turn: fn(edit Reader),
) -> Change {
  proved require activity.is_idle()

  claim activity.is_idle()
  claim activity.witness.keeps(old activity.witness)
  claim if succeeds and result is :nothing { activity.witness.shows(address, wanted) }
  claim if succeeds and (old activity.witness).lacks_bit(address, wanted) {
    result is :set_bits or activity.witness.byte is :misread
  }

  claim if succeeds and result is :set_bits {
    any at in address..address + wanted.size { was_found_lacking(@chip, at, wanted[at - address]) }
  }

  var differs = false
  can_program = @all_chunks(edit activity, address, wanted.size, on_turn, (offset, found) => {
    part = wanted[offset..offset + found.size]
    if found == part { return true }
    differs = true
    not sets_bits(found, part)
  })

  if not can_program { :set_bits } else if differs { :clear_bits } else { :nothing }
}

pub fn sets_bits(found: [u8], wanted: [u8]) -> Bool {
  require found.size == wanted.size

  claim result == any at in 0..found.size { (found[at] & wanted[at]) != wanted[at] }

  var bits: u8 = 0
  for at in 0..found.size { bits |= wanted[at] & ~found[at] }

  bits != 0
}

// This reads twice in the same way, or a fault on the bus could hide a byte that's wrong.
pub inline fn Job.verify(
  self,
  edit activity: Activity,
  address: Int,
  wanted: [u8],
  on_turn: fn(edit Reader),
) {
  proved require activity.is_idle()

  claim activity.is_idle()
  claim activity.witness.keeps(old activity.witness)
  claim if succeeds { activity.witness.shows(address, wanted) }

  @verify_once(edit activity, address, wanted, on_turn)
  contact.check_chip_answers()
  @verify_once(edit activity, address, wanted, on_turn)
}

fn Job.verify_once(
  self,
  edit activity: Activity,
  address: Int,
  wanted: [u8],
  on_turn: fn(edit Reader),
) {
  proved require activity.is_idle()

  claim activity.is_idle()
  claim activity.witness.keeps(old activity.witness)
  claim if succeeds { activity.witness.shows(address, wanted) }

  _ = @all_chunks(edit activity, address, wanted.size, on_turn, (offset, found) => {
    part = wanted[offset..offset + found.size]
    if found != part {
      fail Problem.mismatch(address + offset + found.common_prefix(part).size)
    }

    true
  })
}

// Copies bytes from the chip, and reads them again once it has answered, since this will soon be
// the only copy.
pub fn Job.save(
  self,
  edit activity: Activity,
  address: Int,
  edit out: [u8],
  on_turn: fn(edit Reader),
) {
  proved require activity.is_idle()

  claim activity.is_idle()
  claim activity.witness.keeps(old activity.witness)
  claim if succeeds { activity.witness.shows(address, out) }

  _ = @all_chunks(edit activity, address, out.size, on_turn, (offset, found) => {
    out[offset..offset + found.size].copy_from(found)
    true
  })

  contact.check_chip_answers_or_try_enabling_writes()
  @verify_once(edit activity, address, out, on_turn)
}

fn Job.wait(self, edit activity: Activity, on_turn: fn(edit Reader)) {
  claim fails or activity.is_idle()
  claim activity.witness == old activity.witness

  while not activity.poll() {
    take_turn(self, edit activity, on_turn)
    activity.pause()
  }

  contact.check_write_arrived()
}

// Writes have to be enabled first.
pub fn Job.erase(
  self,
  edit activity: Activity,
  kind: Erase,
  address: Int,
  on_turn: fn(edit Reader),
) {
  proved require @chip.can_erase(kind, address)
  proved require activity.is_idle()

  claim fails or activity.is_idle()
  spec block = Span { start: address, end: address + kind.size }
  claim before Board.send(command, sent) {
    stays_inside(@chip, command, sent, block) and erases_only(@chip, command, sent, block)
  } except [on_turn]

  claim activity.witness == (old activity.witness).after_writing(block)

  activity.start_erase(@chip, kind, address)
  @wait(edit activity, on_turn)
}

// Programs bytes that need no bit set, a page at a time. It skips a page that's to be blank.
pub fn Job.program(
  self,
  edit activity: Activity,
  address: Int,
  bytes: [u8],
  on_turn: fn(edit Reader),
) {
  proved require activity.is_idle()

  claim fails or activity.is_idle()
  claim before Board.send(command, sent) {
    stays_inside(@chip, command, sent, Span { start: address, end: address + bytes.size })
      and block_erased_by(@chip, command, sent) is none
  } except [on_turn]

  claim activity.witness.keeps_outside(old activity.witness, address, address + bytes.size)

  var at = address
  while at < address + bytes.size {
    stop = next_boundary(at, @chip.page_size, address + bytes.size)
    page = bytes[at - address..stop - address]
    if not is_blank(page) {
      commands.enable_writes()
      activity.start_program(@chip, at, page)
      @wait(edit activity, on_turn)
    }

    at = stop
  }
}

// Programs and verifies each page in turn, and stops at the first that's wrong. Unless `may_match`,
// only a page that's to be blank could be right already.
pub fn Job.write(
  self,
  edit activity: Activity,
  address: Int,
  bytes: [u8],
  on_turn: fn(edit Reader),
  may_match: Bool = false,
) {
  proved require activity.is_idle()

  claim fails or activity.is_idle()
  claim before Board.send(command, sent) {
    stays_inside(@chip, command, sent, Span { start: address, end: address + bytes.size })
      and block_erased_by(@chip, command, sent) is none
  } except [on_turn]

  claim before Job.program(lent, _, start, part) {
    lent.held() == @held() and address <= start and start + part.size <= address + bytes.size
  } except [on_turn]

  claim activity.witness.keeps_outside(old activity.witness, address, address + bytes.size)
  claim if succeeds { activity.witness.shows(address, bytes) }

  var at = address
  while at < address + bytes.size {
    // The pages so far have been read back, and nothing else has been touched.
    invariant address <= at <= address + bytes.size
      and activity.witness.shows(address, bytes[..at - address])
      and activity.witness.keeps_outside(old activity.witness, address, at)

    stop = next_boundary(at, @chip.page_size, address + bytes.size)
    page = bytes[at - address..stop - address]
    is_right = may_match and @compare(edit activity, at, page, on_turn) is :nothing
    if not is_right {
      @program(edit activity, at, page, on_turn)
      @verify(edit activity, at, page, on_turn)
    }

    at = stop
  }
}

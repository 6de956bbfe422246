// An update that's under way, and the passes over the chip that it's made of.

import ./activity { Activity }
import ./commands
import ./parameters { Erase, Parameters }
import ./problem { Problem }

// The chip is read through a buffer of this size on the stack, so as to leave the scratch memory
// free for neighbors.
const chunk_size = 256

pub data Job { chip: read Parameters, address: Int, data: [u8] }

// What it takes to turn the bytes on the chip into the ones that are wanted.
pub type Change = nothing | clear_bits | set_bits

pub fn Job.end(self) -> Int { @address + @data.size }

// Returns the part of the data that belongs between two addresses.
pub fn Job.data_in(self, start: Int, end: Int) -> [u8] { @data[start - @address..end - @address] }

// Returns where the page or block that holds `address` ends, or `limit` if that comes first.
pub fn next_boundary(address: Int, size: Int, limit: Int) -> Int {
  min(address - address % size + size, limit)
}

pub fn is_blank(bytes: [u8]) -> Bool { bytes.all(byte => byte == 0xff) }

// Shows `matches` each chunk from `address` on, with its offset, and returns false if one doesn't.
fn Job.all_chunks(
  self,
  address: Int,
  size: Int,
  matches: fn(Int, [u8]) -> Bool fails Problem,
) -> Bool {
  var buffer = [u8(0); chunk_size]
  for offset in 0..size by chunk_size {
    length = min(chunk_size, size - offset)
    commands.read_data(@chip, address + offset, edit buffer[..length])
    if not matches(offset, buffer[..length]) { return false }
  }

  true
}

pub fn Job.is_blank_at(self, address: Int, size: Int) -> Bool {
  @all_chunks(address, size, (_, found) => is_blank(found))
}

pub fn Job.compare(self, address: Int, wanted: [u8]) -> Change {
  var change = Change.nothing
  _ = @all_chunks(address, wanted.size, (offset, found) => {
    part = wanted[offset..offset + found.size]
    if found != part {
      change = if sets_bits(found, part) { :set_bits } else { :clear_bits }
    }

    change is not :set_bits
  })

  change
}

fn sets_bits(found: [u8], wanted: [u8]) -> Bool {
  require found.size == wanted.size

  var bits: u8 = 0
  for at in 0..found.size { bits |= wanted[at] & ~found[at] }
  bits != 0
}

pub fn Job.verify(self, address: Int, wanted: [u8]) {
  _ = @all_chunks(address, wanted.size, (offset, found) => {
    part = wanted[offset..offset + found.size]
    if found != part {
      fail Problem.mismatch(address + offset + found.common_prefix(part).size)
    }

    true
  })
}

// Copies bytes from the chip, and reads them again, since this will soon be the only copy.
pub fn Job.save(self, address: Int, edit out: [u8]) {
  _ = @all_chunks(address, out.size, (offset, found) => {
    out[offset..offset + found.size].copy_from(found)
    true
  })

  @verify(address, out)
}

pub fn Job.erase(self, edit activity: Activity, kind: Erase, address: Int) {
  commands.enable_writes()
  activity.start_erase(@chip, kind, address)
  activity.finish()
}

// Programs bytes that need no bit set, a page at a time, and verifies them. A page that's to be
// blank is only verified. Unless `may_match`, no other page is expected to be right already.
pub fn Job.write(
  self,
  edit activity: Activity,
  address: Int,
  bytes: [u8],
  may_match: Bool = false,
) {
  var at = address
  while at < address + bytes.size {
    stop = next_boundary(at, @chip.page_size, address + bytes.size)
    page = bytes[at - address..stop - address]
    is_right = may_match and @compare(at, page) is :nothing
    if not is_right {
      if not is_blank(page) {
        commands.enable_writes()
        activity.start_program(@chip, at, page)
        activity.finish()
      }

      @verify(at, page)
    }

    at = stop
  }
}

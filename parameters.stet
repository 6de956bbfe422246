// What a chip says about itself. CHIP.md has the layout of its parameter table.

must not panic

import crc
import ./opcodes

pub const signature = "NORP"
pub const header_size = 18
const entry_size = 10
const checksum_size = 4

// The size of a page, a block or a whole chip, in bytes.
pub type BlockSize = Int where 1 <= it <= 1 << 32 and it.is_power_of_two()

// Times are in microseconds, here and throughout the package.
pub data Timing { typical: u32, longest: u32 }

pub data Erase { opcode: u8, size: BlockSize, timing: Timing }

// An erase stops within `latency` of being told to, and loses any run shorter than `min_run`.
pub data Suspend { latency: u16, min_run: u16 }

pub type Parameters {
  pub readonly capacity: BlockSize,
  pub readonly page_size: BlockSize,
  pub readonly sector_size: BlockSize,
  pub readonly address_size: Int,
  pub readonly program: Timing,
  pub readonly suspend: Suspend?,
  // The quickest command for each size, from the smallest size to the largest. A driver only
  // lists the sizes that it has the memory to plan.
  pub readonly erases: List<Erase>,
}
  claim @address_size == 4 or (@address_size == 3 and @capacity <= 1 << 24)
  claim @page_size <= @sector_size <= @capacity
  claim @erases.size > 0 and @erases[0].size == @sector_size
  claim every erase in @erases { erase.size >= @sector_size }
  claim every erase in @erases { not opcodes.is_reserved(erase.opcode) }
  claim has_one_meaning_each(@erases)

spec fn has_one_meaning_each(erases: [Erase]) -> Bool {
  every a in erases {
    every b in erases { a.opcode != b.opcode or a == b }
  }
}

pub fn Parameters.largest_block(self) -> BlockSize { @erases[@erases.size - 1].size }

// Returns the command that erases this many sectors at once, if the chip has one.
pub fn Parameters.erase_of(self, sectors: Int) -> Erase? {
  @erases.first_where(erase => erase.size / @sector_size == sectors)
}

// Leaves out the commands that erase more than this many sectors at once.
internal fn Parameters.with_erases_up_to(take self, sectors: Int) -> Parameters {
  proved require sectors >= 1

  Parameters { ..self, erases: @erases.filter(erase => erase.size / @sector_size <= sectors) }
}

// Says that this is one of the chip's commands, and that one of its blocks starts at `address`.
pub spec fn Parameters.can_erase(self, kind: Erase, address: Int) -> Bool {
  @erases.has(kind) and address % kind.size == 0
}

// Why a parameter table was refused.
pub table Flaw      | description: Str {
  no_signature      | "it doesn't begin with NORP"
  unknown_version   | "its version isn't 1"
  wrong_size        | "it isn't as long as it says"
  wrong_checksum    | "its checksum is wrong"
  bad_capacity      | "its addresses aren't 3 or 4 bytes, or can't reach the whole chip"
  no_erase          | "it has no erase command"
  sizes_do_not_nest | "a page is larger than a sector, or a block is larger than the chip"
  opcode_clash      | "one opcode has two meanings"
  bad_timing        | "a typical time is longer than the longest"
}

// Returns the size of the table that begins with these bytes.
pub fn table_size(header: [u8]) -> Size fails Flaw {
  claim if succeeds { header_size + checksum_size <= result < 4096 }

  if not header.starts_with(signature) { fail :no_signature }
  if header.size < header_size { fail :wrong_size }
  if header[4] != 1 { fail :unknown_version }
  header_size + entry_size * Int(header[5]) + checksum_size
}

pub fn parse(bytes: [u8]) -> Parameters fails Flaw {
  if bytes.size != table_size(bytes) { fail :wrong_size }
  end = bytes.size - checksum_size
  if crc.crc32(0, bytes[..end]) != bytes.load_le32(end) { fail :wrong_checksum }

  address_size = Int(bytes[6])
  capacity = size_from(bytes[7]) else fail :bad_capacity
  is_reachable = address_size == 4 or (address_size == 3 and capacity <= 1 << 24)
  if not is_reachable { fail :bad_capacity }

  erases = parse_erases(bytes[header_size..end], capacity)
  sector_size = erases.first()?.size else fail :no_erase
  page_size = size_from(bytes[8]) else fail :sizes_do_not_nest
  if page_size > sector_size { fail :sizes_do_not_nest }

  program = timing_from(bytes.load_le16(10), bytes.load_le16(12))
  suspend: Suspend? = if (bytes[9] & 1) == 0 {
    none
  } else {
    Suspend { latency: bytes.load_le16(14), min_run: bytes.load_le16(16) }
  }

  Parameters { capacity, page_size, sector_size, address_size, program, suspend, erases }
}

fn parse_erases(entries: [u8], capacity: BlockSize) -> List<Erase> fails Flaw {
  claim if succeeds {
    every erase in result {
      erase.size <= capacity and not opcodes.is_reserved(erase.opcode)
    }
  }

  claim if succeeds { has_one_meaning_each(result) }
  claim if succeeds {
    every erase in result { result[0].size <= erase.size }
  }

  var erases = List<Erase>()
  for index in 0..entries.size / entry_size {
    invariant has_one_meaning_each(erases)

    entry = entries[index * entry_size..]
    opcode = entry[0]

    // An opcode with two meanings would erase the wrong amount, or do something else altogether.
    is_taken = opcodes.is_reserved(opcode) or erases.any(other => other.opcode == opcode)
    if is_taken { fail :opcode_clash }

    size = size_from(entry[1]) else fail :sizes_do_not_nest
    if size > capacity { fail :sizes_do_not_nest }
    erases.push(Erase { opcode, size, timing: timing_from(entry.load_le32(2), entry.load_le32(6)) })
  }

  erases.sort_by(erase => (erase.size, erase.timing.typical))
  erases.dedup_by(erase => erase.size)
  erases
}

fn size_from(exponent: u8) -> BlockSize? {
  if exponent > 32 { return none }
  1 << Int(exponent)
}

fn timing_from(typical: u32, longest: u32) -> Timing fails Flaw {
  // With such a limit, the driver would give up on a healthy chip in the middle of an update.
  if typical > longest { fail :bad_timing }
  Timing { typical, longest }
}

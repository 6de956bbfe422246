// Small chips of every shape, and updates and reads for them, made from a generator of random
// numbers.

import flash { Problem }
import random { Rng }
import flash/simulator { Chip, EraseCommand, Model }

pub data Update { address: Int, data: List<u8> }

// Its times needn't be sensible, so a larger erase may be quicker or far slower than its parts.
// Its work takes the typical times, the longest, or any that the table allows.
pub fn any_chip(edit rng: Rng) -> Chip {
  page_size = 1 << rng.below(4)
  sector_size = page_size << rng.below(3)
  var erases = List<EraseCommand>()
  for level in 0..6 {
    if level == 0 or rng.chance(0.5) {
      micros = u32(rng.below(20 + 10 * (1 << level)) * 10)
      erases.push(EraseCommand { opcode: u8(0x20 + level), size: sector_size << level, micros })
    }
  }

  rng.shuffle(edit erases)
  model = Model {
    capacity: sector_size * 32,
    page_size,
    address_size: u8(3 + rng.below(2)),
    program_micros: u16(rng.below(6) * 10),
    can_suspend: rng.chance(0.8),
    suspend_latency: u16(rng.below(20)),
    min_run: u16(rng.below(40)),
    margin: if rng.chance(0.5) { 1 } else { u16(rng.between(2, 10)) },
    erases,
  }

  var chip = Chip.new(model)
  chip.nanos_per_byte = rng.below(1 << rng.below(10))
  match rng.below(3) {
    0 => chip.slowdown = model.margin
    1 => chip.dice = random.new(rng.below(1 << 32))
    else => {}
  }

  for page in 0..chip.memory.size by page_size {
    if rng.chance(0.7) {
      chip.memory[page..page + page_size].copy_from(rng.bytes(page_size))
    }
  }

  chip
}

// Ranges often end near a large block's edge, and have runs that are the same, have bits cleared,
// are blank or are new.
pub fn any_update(edit rng: Rng, memory: [u8]) -> Update {
  (a, b) = (any_address(edit rng, memory.size), any_address(edit rng, memory.size))
  var data = copy memory[min(a, b)..max(a, b)], kind = 0
  kinds = 2 + rng.below(3)
  for edit byte in data {
    if rng.below(memory.size) < 32 { kind = rng.below(kinds) }
    match kind {
      0 => {}
      1 => byte &= u8(rng.below(256))
      2 => byte = u8(rng.below(256))
      else => byte = 0xff
    }
  }

  Update { address: min(a, b), data }
}

pub fn any_address(edit rng: Rng, capacity: Int) -> Int {
  if rng.chance(0.3) { return rng.below(capacity + 1) }
  sector_size = capacity / 32
  near_edge = rng.below(5) * capacity / 4 + rng.below(2 * sector_size + 1) - sector_size
  near_edge.clamp(0, capacity)
}

pub fn Update.applied_to(self, memory: [u8]) -> List<u8> {
  concat([memory[..@address], @data, memory[@address + @data.size..]])
}

// Cuts data into pieces, which may be empty, tiny or many sectors long. The last isn't empty.
pub fn any_pieces(edit rng: Rng, data: [u8]) -> List<List<u8>> {
  var pieces = List<List<u8>>(), at = 0
  limit = 2 << rng.below(10)
  while at < data.size {
    size = min(rng.below(limit), data.size - at)
    pieces.push(copy data[at..at + size])
    at += size
  }

  pieces
}

// Makes a read, which often ends at or just past the last byte given. The range's bytes from
// `given` up to `end` are still to come.
pub fn check_any_read(
  edit rng: Rng,
  after: [u8],
  given: Int,
  end: Int,
  read_into: fn(Int, edit [u8]) fails Problem,
) {
  near = if rng.chance(0.7) { given } else { end }
  edge = (near + rng.between(-1, 1)).clamp(0, after.size)
  a = any_address(edit rng, after.size)
  b = if rng.chance(0.7) { edge } else { any_address(edit rng, after.size) }
  var out = List.filled((a - b).abs(), u8(0x55))
  if any at in min(a, b)..max(a, b) { given <= at < end } {
    expect read_into(min(a, b), edit out) fails :not_given
  } else {
    expect read_into(min(a, b), edit out) succeeds
    expect out == after[min(a, b)..max(a, b)]
  }
}

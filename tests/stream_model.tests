// Compares streams with a slow, plain account of what they should do. That weighs
// every mix of erases for the whole rest of the range, and calls none of the driver's code.

import flash { Options }
import random
import flash/board { Board }
import flash/simulator { Block, Model }
import ./worlds { Update, any_chip, any_pieces, any_update, check_any_read }

data Mix { micros: Int, first_size: Int }

// A stream for the range from `start` to `end`, and the work that it has taken so far.
data Account {
  model: Model,
  max_memory: Size,
  memory: List<u8>,
  start: Int,
  end: Int,
  erased: List<Block> = [],
  programs: Int = 0,
}

fn Account.sector_size(self) -> Int { @model.capacity / 32 }

fn Account.quickest_erase(self, from: Int) -> Int {
  sector = @sector_size()
  last = @end / sector
  var best = Map.of_pairs([(last * sector, Mix { micros: 0, first_size: 0 })])
  for index in reverse from / sector..last {
    at = index * sector
    var mixes = List<Mix>()
    if at > from and @memory[at..at + sector].all(byte => byte == 0xff) {
      mixes.push(Mix { micros: best[at + sector].micros, first_size: 0 })
    }

    for erase in @model.erases {
      can_plan = sector + erase.size / sector * 16 <= @max_memory
      if can_plan and at % erase.size == 0 and at + erase.size <= @end {
        micros = Int(erase.micros) + best[at + erase.size].micros
        mixes.push(Mix { micros, first_size: erase.size })
      }
    }

    best[at] = mixes.min_by(mix => (mix.micros, mix.first_size)) else panic("there's always a way")
  }

  best[from].first_size
}

// Makes the sector at `from` the same as it is in `after`.
fn Account.write_sector(edit self, from: Int, after: [u8]) {
  to = from + @sector_size()
  if any at in from..to { (after[at] & ~@memory[at]) != 0 } {
    has_neighbors = from < @start or @end < to
    size = if has_neighbors { to - from } else { @quickest_erase(from) }
    @erased.push(Block { address: from, size })
    @memory[from..from + size].fill(0xff)
  }

  // A program command ends at a page boundary or at an end of the range.
  var commands = Set<(Int, Bool, Bool)>()
  for at in from..to {
    if @memory[at] != after[at] {
      commands.add((at / @model.page_size, at < @start, at < @end))
    }
  }

  @programs += commands.size
  @memory[from..to].copy_from(after[from..to])
}

// Returns what the count should be once this many bytes have been given.
fn count_after(update: Update, given: Int, sector: Int) -> Int {
  if given == update.data.size { return given }
  max((update.address + given) / sector * sector - update.address, 0)
}

test "any stream, however it's cut, does just the plain account's work, and keeps what it counts" (
  seed: u64,
) {
  var rng = random.new(seed)
  with Board = any_chip(edit rng) {
    // Half of the time, that's just enough to plan some size of block.
    sector = Board.memory.size / 32
    max_memory = if rng.chance(0.5) { sector + (16 << rng.below(6)) } else { Options {}.max_memory }
    var driver = flash.probe(Options { max_memory })
    for _ in 0..5 {
      update = any_update(edit rng, Board.memory)
      after = update.applied_to(Board.memory)
      (start, end) = (update.address, update.address + update.data.size)
      var account = Account { model: Board.model, max_memory, memory: Board.memory, start, end }
      for from in 0..after.size by sector { account.write_sector(from, after) }

      (erases, programs) = (Board.erased.size, Board.programs)
      driver.open_stream(start, update.data.size)
      var given = 0
      for piece in any_pieces(edit rng, update.data) {
        driver.write_piece(piece)
        given += piece.size
        count = driver.bytes_streamed()
        expect count == count_after(update, given, sector)
        expect Board.memory[..start + count] == after[..start + count]
        expect Board.memory[end..] == after[end..]
      }

      expect not driver.has_open_stream() and Board.memory == after
      erased = copy Board.erased[erases..]
      expect erased == account.erased and Board.programs - programs == account.programs
      expect every i in 1..erased.size {
        erased[i - 1].address + erased[i - 1].size <= erased[i].address
      }
    }
  }
}

test "any read at any point of a stream gives the bytes so far, or is refused if it asks for more" (
  seed: u64,
) {
  var rng = random.new(seed)
  with Board = any_chip(edit rng) {
    var driver = flash.probe()
    update = any_update(edit rng, Board.memory)
    after = update.applied_to(Board.memory)
    var given = update.address
    end = given + update.data.size
    driver.open_stream(update.address, update.data.size)
    for piece in any_pieces(edit rng, update.data) {
      given += piece.size
      driver.write_piece_with_reads(piece, (edit reader) => {
        for _ in 0..rng.below(3) {
          check_any_read(edit rng, after, given, end, (at, edit out) => reader.read(at, edit out))
          expect not Board.is_held_up()
        }
      })

      check_any_read(edit rng, after, given, end, (at, edit out) => driver.read(at, edit out))
    }

    expect Board.memory == after and Board.lost_runs == 0
  }
}

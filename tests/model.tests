// Compares the driver with a slow, plain account of what an update should do. That tries every
// erase at every sector from left to right, and calls none of the driver's code.

import flash { Options }
import random
import flash/board { Board }
import flash/simulator { Model }
import ./worlds { any_chip, any_update }

data Case {
  model: Model,
  max_memory: Size,
  before: List<u8>,
  after: List<u8>,
  start: Int,
  end: Int,
}

fn Case.sector_size(self) -> Int {
  @model.erases.map(erase => Int(erase.size)).min() else panic("a chip can erase")
}

fn Case.sets_a_bit(self, from: Int, size: Int) -> Bool {
  any at in from..from + size { (@after[at] & ~@before[at]) != 0 }
}

// A program command ends at a page boundary or at an end of the range.
fn Case.program_time(self, from: Int, size: Int, is_erased: Bool) -> Int {
  var commands = Set<(Int, Bool, Bool)>()
  for at in from..from + size {
    found = if is_erased { 0xff } else { @before[at] }
    if @after[at] != found {
      commands.add((at / @model.page_size, at < @start, at < @end))
    }
  }

  commands.size * @model.program_micros
}

fn Case.may_erase(self, from: Int, size: Int) -> Bool {
  sector = @sector_size()
  neighbors = max(@start - from, 0) + max(from + size - @end, 0)
  ends_are_touched = from + sector > @start and from + size - sector < @end
  can_plan = sector + size / sector * 16 <= @max_memory
  from % size == 0 and ends_are_touched and neighbors <= sector and can_plan
}

fn Case.quickest_time(self) -> Int {
  sector = @sector_size()
  var time_from = Map.of_pairs([(Int(@model.capacity), 0)])
  for index in reverse 0..@model.capacity / sector {
    at = index * sector
    var times = List<Int>()
    if not @sets_a_bit(at, sector) {
      times.push(@program_time(at, sector, is_erased: false) + time_from[at + sector])
    }

    for erase in @model.erases {
      if @may_erase(at, erase.size) {
        programs = @program_time(at, erase.size, is_erased: true)
        times.push(Int(erase.micros) + programs + time_from[at + erase.size])
      }
    }

    time_from[at] = times.min() else panic("there's always a way")
  }

  time_from[0]
}

test "any update of any chip is right, as quick as can be, and erases only for a reason" (
  seed: u64,
) {
  var rng = random.new(seed)
  var chip = any_chip(edit rng)

  // Half of the time, that's just enough to plan some size of block, or a byte too little.
  least = chip.memory.size / 32 + 16
  spare = max(((1 << rng.below(6)) - 1) * 16 - rng.below(2), 0)
  max_memory = if rng.chance(0.5) { least + spare } else { Options {}.max_memory }
  var driver = with Board = edit chip { flash.probe(Options { max_memory }) }
  for _ in 0..5 {
    update = any_update(edit rng, chip.memory)
    case = Case {
      model: chip.model,
      max_memory,
      before: chip.memory,
      after: update.applied_to(chip.memory),
      start: update.address,
      end: update.address + update.data.size,
    }

    (earlier_work, earlier_erases) = (chip.work_micros, chip.erased.size)

    with Board = edit chip { driver.update(update.address, update.data) }
    expect chip.memory == case.after
    expect chip.work_micros - earlier_work == case.quickest_time()
    for block in chip.erased[earlier_erases..] {
      expect case.sets_a_bit(block.address, block.size)
        and case.may_erase(block.address, block.size)
    }
  }
}

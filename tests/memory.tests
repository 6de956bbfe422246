import flash { Options }
import flash/board { Board }
import flash/simulator { Chip, EraseCommand, Model }

// Returns the usual chip, with a whole-chip erase too.
fn with_chip_erase(capacity: Size, opcode: u8 = 0xc7) -> Model {
  var model = Model { capacity, address_size: if capacity > 1 << 24 { 4 } else { 3 } }
  model.erases.push(EraseCommand { opcode, size: capacity, micros: 1_600_000 })
  model
}

fn sizes_in(driver: flash.Driver) -> List<Int> { driver.chip.erases.map(erase => Int(erase.size)) }

// Replaces bytes of 00 with A5, and returns the sizes of the erases that it took.
fn erases_to_replace(edit chip: Chip, options: Options, address: Int, size: Size) -> List<Int> {
  chip.memory[address..address + size].fill(0)
  with Board = edit chip {
    var driver = flash.probe(options)
    driver.update(address, List.filled(size, u8(0xa5)))
  }

  expect chip.memory[address..address + size].all(byte => byte == 0xa5)
  chip.erased.map(block => block.size)
}

test "a whole-chip erase that's too large to plan is left unused" {
  (capacity, options) = each((1 << 24, Options { max_memory: 8192 }), (1 << 28, Options {}))

  // Only the table has to be that large, since the update stays near the start.
  model = with_chip_erase(capacity)
  var chip = Chip.new(Model { ..model, capacity: 1 << 17 })
  chip.parameter_table = model.parameter_table()
  with Board = edit chip {
    expect sizes_in(flash.probe(options)) == [4096, 32_768, 65_536]
  }

  expect erases_to_replace(edit chip, options, 0x1_0000, 65_536) == [65_536]
}

test "each erase size is used for as long as its plan fits" {
  (max_memory, count, size) = each(
    (4352, 1, 65_536),
    (4351, 2, 32_768),
    (4224, 2, 32_768),
    (4223, 16, 4096),
    (4112, 16, 4096),
  )

  var chip = Chip.new()
  erases = erases_to_replace(edit chip, Options { max_memory }, 0x1_0000, 65_536)
  expect erases == List.filled(count, size)
}

test "a chip whose smallest erase doesn't fit is refused, with the least memory that would do" {
  with Board = Chip.new() {
    expect flash.probe(Options { max_memory: each(0, 4111) }) fails :needs_memory(4112)
  }
}

test "a whole-chip erase is used if its plan just fits" {
  (max_memory, count, size) = each((8192, 1, 1 << 20), (8191, 16, 65_536))
  var chip = Chip.new(with_chip_erase(1 << 20))
  erases = erases_to_replace(edit chip, Options { max_memory }, 0, 1 << 20)
  expect erases == List.filled(count, size)
}

test "a flaw in an erase that would be left unused is still refused" {
  with Board = Chip.new(with_chip_erase(1 << 24, opcode: 0x20)) {
    expect flash.probe(Options { max_memory: 8192 }) fails :bad_table(:opcode_clash)
  }
}

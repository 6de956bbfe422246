import ./fixtures { used_chip }
import ./simulator { Model }

with Board = used_chip()

fn Driver.bytes_at(edit self, address: Int, size: Size) -> List<u8> {
  var out = List.filled(size, u8(0))
  @read(address, edit out)
  out
}

fn start_erasing_first_sector() {
  Board.send([0x06], [])
  Board.send([0x20, 0, 0, 0], [])
}

test "a probe learns what the chip is" {
  chip = probe().chip
  expect (chip.capacity, chip.page_size, chip.sector_size) == (1 << 17, 256, 4096)
}

test "a probe refuses a damaged table" {
  Board.parameter_table[8] += 1
  expect probe() fails :bad_table(:wrong_checksum)
}

test "a probe finishes an erase that a reset left running or suspended" {
  start_erasing_first_sector()
  if each(false, true) { Board.send([0x75], []) }
  var driver = probe()
  expect driver.bytes_at(0, 4096).all(byte => byte == 0xff)
}

test "a probe gives up on a chip that stays busy" {
  start_erasing_first_sector()
  expect probe(Options { startup_wait: 1000 }) fails :timed_out
}

test "a read gives the chip's bytes, with either size of address" {
  var chip = used_chip(Model { capacity: 1 << 17, address_size: each(3, 4) })
  expected = copy chip.memory[0x1_2345..]
  with Board = edit chip {
    var driver = probe()
    expect driver.bytes_at(0x1_2345, expected.size) == expected
    expect driver.bytes_at(1 << 17, 0) == []
  }
}

test "a read outside the chip is refused" {
  var driver = probe()
  address = each(-1, (1 << 17) - 1, Int.max_value(), Int.min_value())
  expect driver.bytes_at(address, 2) fails :out_of_range
}

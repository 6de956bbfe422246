import ./fixtures { noise, used_chip }
import ./flash { Options }
import ./simulator { Block, Model }
import ./board { Board }

with Board = used_chip()

// Makes an update, and expects it to change those bytes and no others.
fn update(address: Int, data: [u8]) {
  var driver = flash.probe(Options { poll_interval: 10_000 })
  var expected = copy Board.memory
  expected[address..address + data.size].copy_from(data)
  driver.update(address, data)
  expect Board.memory == expected
}

fn erased_sizes() -> List<Int> { Board.erased.map(block => block.size) }

test "one byte can be changed in a full sector" {
  update(5000, [~Board.memory[5000]])
  expect Board.erased == [Block { address: 4096, size: 4096 }]
}

test "clearing bits erases nothing, and programs only the pages that change" {
  var data = copy Board.memory[100..70_000]
  for at in [0, 155, 156, 69_899] { data[at] = 0 }
  update(100, data)
  expect Board.erased == [] and Board.programs == 3
}

test "writing what's there already, or nothing, does no work" {
  update(100, copy Board.memory[100..70_000])
  update(each(0, 5000, 1 << 17), [])
  expect Board.work_micros == 0
}

test "pages that are to be blank aren't programmed" {
  update(0, List.filled(1 << 17, u8(0xff)))
  expect erased_sizes() == [65_536, 65_536] and Board.programs == 0
}

// The random chips' pages are far smaller than the buffer that the chip is read through.
test "a change is found in any part of a large page" {
  (at, sets_a_bit) = (each(0, 255, 256, 1023), each(false, true))
  with Board = used_chip(Model { capacity: 1 << 16, page_size: 1024 }) {
    Board.memory[1024 + at] = 0x0f
    var data = copy Board.memory[1000..3000]
    data[24 + at] = if sets_a_bit { 0x1f } else { 0x07 }
    update(1000, data)
    expect if sets_a_bit { erased_sizes() == [4096] } else { Board.work_micros == 700 }
  }
}

test "a long update mixes the sizes" {
  update(0x6800, noise(0x1_2000))
  expect erased_sizes() == [4096, 4096, 32_768, 32_768, 4096]
}

test "neighbors at both ends share the scratch memory, up to its last byte" {
  update(1000, noise(65_536 - 4096))
  expect erased_sizes() == [65_536]
}

test "one more neighbor takes two erases" {
  update(1000, noise(65_536 - 4097))
  expect erased_sizes() == [32_768, 32_768]
}

test "a sector that the range doesn't touch is never erased" {
  update(4096, noise(65_536 - 4096))
  expect Board.erased.all(block => block.address >= 4096)
}

test "an update outside the chip is refused" {
  var driver = flash.probe()
  expect driver.update(each(-1, (1 << 17) - 1, Int.max_value()), [0, 0]) fails :out_of_range
  expect Board.work_micros == 0
}

test "a probe allocates no more than it's allowed" {
  expect flash.probe(Options { max_memory: 4352 }).chip.largest_block() == 65_536
  expect flash.probe(Options { max_memory: 4351 }).chip.largest_block() == 32_768
}

import random
import ./parameters

with Board = Chip.new()

fn status() -> u8 {
  var answer = [u8(0)]
  Board.receive([0x05], edit answer)
  answer[0]
}

fn write(command: [u8], data: [u8]) {
  Board.send([0x06], [])
  Board.send(command, data)
}

test "the table describes the model" {
  chip = parameters.parse(Model {}.parameter_table())
  expect (chip.capacity, chip.page_size, chip.program.typical) == (1 << 20, 256, 700)
  expect chip.erases.map(erase => Int(erase.size)) == [4096, 32_768, 65_536]
}

test "programming only clears bits, and an erase sets them again" {
  for byte in [u8(0x0f), 0x3c] {
    write([0x02, 0, 0x10, 1], [byte])
    expect status() == 1
    Board.pause(700)
  }

  expect Board.memory[0x1001] == 0x0c
  write([0x20, 0, 0x10, 0], [])
  Board.pause(45_000)
  expect status() == 0 and Board.memory[0x1001] == 0xff
}

test "an erase that's always suspended too soon never finishes" {
  run = each(99, 100)
  write([0x20, 0, 0, 0], [])
  for _ in 0..1000 {
    Board.pause(run)
    Board.send([0x75], [])
    Board.pause(20)
    Board.send([0x7a], [])
  }

  expect status() == if run < 100 { 1 } else { 0 }
  expect Board.lost_runs == if run < 100 { 1000 } else { 0 }
}

test "a block that's being erased is neither as it was nor blank" {
  byte: u8 = each(0, 0x7f, 0x80, 0xff)
  Board.memory.fill(byte)
  write([0x20, 0, 0x10, 0], [])
  expect Board.memory[0x1000..0x2000].all(found => found != byte and found != 0xff)
  expect Board.memory[0xfff] == byte and Board.memory[0x2000] == byte
}

test "an erase that's nearly over finishes within the suspend latency" {
  left = each(10, 30)
  write([0x20, 0, 0, 0], [])
  Board.pause(45_000 - left)
  Board.send([0x75], [])
  Board.pause(20)
  expect status() == if left < 20 { 0 } else { 4 }
}

// Waits until the chip isn't busy, and returns how long that took.
fn time_busy() -> Int {
  start = Board.now()
  while status() == 1 { Board.pause(1) }
  Board.now() - start
}

test "with dice, a program takes anything from no time to its longest" {
  (Board.dice, Board.nanos_per_byte) = (random.new(1), 0)
  times = List.filled_by(30, _ => {
    write([0x02, 0, 0, 0], [0])
    time_busy()
  })

  expect times.min() == 0 and times.max() == 7000 and Set.of(times).size > 5
}

test "with dice, a suspension takes anything from no time to the whole latency" {
  write([0x20, 0, 0, 0], [])
  (Board.dice, Board.nanos_per_byte) = (random.new(1), 0)
  times = List.filled_by(30, _ => {
    Board.send([0x7a], [])
    Board.send([0x75], [])
    time_busy()
  })

  expect times.min() == 0 and times.max() == 20 and Set.of(times).size > 5
}

test "a lenient chip ignores what it doesn't accept, and the answer reads as FF" {
  Board.memory.fill(0x5a)
  Board.is_lenient = true
  Board.send([0x02, 0, 0x20, 0], [0])
  write([0x20, 0, 0x10, 0], [])
  is_suspended = each(false, true)
  if is_suspended { Board.send([0x75], []) }
  Board.pause(20)

  var inside = [u8(0)], outside = [u8(0)]
  write([0x02, 0, 0x20, 0], [0])
  Board.receive([0x03, 0, 0x10, 0], edit inside)
  Board.receive([0x03, 0, 0x20, 0], edit outside)
  expect inside[0] == 0xff and outside[0] == if is_suspended { 0x5a } else { 0xff }
  expect Board.programs == 0 and status() == if is_suspended { 4 } else { 1 }
}

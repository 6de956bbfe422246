import ./parameters

with Board = Chip.new()

fn status() -> u8 {
  var answer = [u8(0)]
  Board.receive([0x05], edit answer)
  answer[0]
}

fn write(command: [u8], data: [u8]) {
  Board.send([0x06], [])
  Board.send(command, data)
}

test "the table describes the model" {
  chip = parameters.parse(Model {}.parameter_table())
  expect (chip.capacity, chip.page_size, chip.program.typical) == (1 << 20, 256, 700)
  expect chip.erases.map(erase => Int(erase.size)) == [4096, 32_768, 65_536]
}

test "programming only clears bits, and an erase sets them again" {
  for byte in [u8(0x0f), 0x3c] {
    write([0x02, 0, 0x10, 1], [byte])
    expect status() == 1
    Board.pause(700)
  }

  expect Board.memory[0x1001] == 0x0c
  write([0x20, 0, 0x10, 0], [])
  Board.pause(45_000)
  expect status() == 0 and Board.memory[0x1001] == 0xff
}

test "an erase that's always suspended too soon never finishes" {
  run = each(99, 100)
  write([0x20, 0, 0, 0], [])
  for _ in 0..1000 {
    Board.pause(run)
    Board.send([0x75], [])
    Board.pause(20)
    Board.send([0x7a], [])
  }

  expect status() == if run < 100 { 1 } else { 0 }
}

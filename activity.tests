import random
import ./board { BusError }
import ./fixtures { used_chip }
import ./parameters
import ./simulator { Chip, EraseCommand, Model }

with Board = used_chip()

fn chip() -> Parameters { parameters.parse(Board.parameter_table) }

// Starts a 45 ms erase of the first sector.
fn erasing() -> Activity {
  var activity = Activity.new(50)
  commands.enable_writes()
  activity.start_erase(chip(), chip().erases[0], 0)
  activity
}

test "the end of an erase is noticed within the poll interval" {
  var activity = erasing()
  activity.finish()
  expect 45_000 <= Board.now() < 45_060
  expect Board.memory[..4096].all(byte => byte == 0xff)
}

test "the end of a program is noticed sooner than that" {
  var activity = Activity.new(50)
  commands.enable_writes()
  activity.start_program(chip(), 5, [0])
  activity.finish()
  expect 700 <= Board.now() < 725 and Board.memory[5] == 0
}

test "a chip may take the longest time in its table" {
  Board.slowdown = 10
  var activity = erasing()
  expect activity.finish() succeeds
}

test "a chip that takes longer times out, and can still be waited for" {
  Board.slowdown = 11
  var activity = erasing()
  expect activity.finish() fails :timed_out
  expect Board.now() < 450_100
  Board.pause(45_000)
  expect activity.finish() succeeds
}

test "each wait for a chip that never finishes lasts for its longest time" {
  Board.slowdown = 1000
  var activity = erasing()
  for waits in 1..=3 {
    expect activity.finish() fails :timed_out
    expect waits * 450_000 < Board.now() < waits * 450_100
  }
}

test "a write-protected chip is noticed before it's written to" {
  Board.is_write_protected = true
  expect erasing() fails :write_protected
}

// Makes an urgent read from the second sector, and returns how long it took.
fn Activity.time_read(edit self, size: Size) -> Int {
  var out = List.filled(size, u8(0))
  start = Board.now()
  @read_urgently(chip(), 4096, edit out)
  expect out == Board.memory[4096..4096 + size]
  Board.now() - start
}

fn is_first_sector_blank() -> Bool { Board.memory[..4096].all(byte => byte == 0xff) }

fn Activity.read_until_erased(edit self, size: Size) {
  while not is_first_sector_blank() { _ = @time_read(size) }
}

test "a read suspends an erase, which goes on by itself afterward" {
  var activity = erasing()
  _ = activity.poll()
  Board.pause(1000)
  expect activity.time_read(16) < 30 and Board.suspensions == 1
  Board.pause(44_000)
  expect is_first_sector_blank()
}

test "endless reads, large or small, leave an erase half of the time" {
  size = each(1, 256, 4096, 100_000)
  var activity = erasing()
  while not is_first_sector_blank() {
    _ = activity.time_read(size)
    expect Board.now() < 2 * 45_000 + 2 * (size * 160 / 1000 + 30)
  }

  expect Board.suspensions > 1
}

test "time that's spent suspended doesn't count toward a timeout" {
  Board.slowdown = 10
  var activity = erasing()
  activity.read_until_erased(4096)
  expect Board.now() > 800_000
}

test "endless reads don't hide a chip that's too slow" {
  Board.slowdown = 1000
  var activity = erasing()
  expect activity.read_until_erased(4096) fails :timed_out
  expect Board.now() < 910_000
}

test "a read waits for a program" {
  var activity = Activity.new(50)
  commands.enable_writes()
  activity.start_program(chip(), 5, [0])
  expect 700 <= activity.time_read(1) < 730 and Board.suspensions == 0
}

test "a read waits for an erase that can't be suspended, or is over as soon" {
  model = each(Model { can_suspend: false }, Model { suspend_latency: 45_000 })
  with Board = Chip.new(model) {
    var activity = erasing()
    expect 45_000 <= activity.time_read(1) < 45_060 and Board.suspensions == 0
  }
}

// Passes everything on. Before and after each transfer, an interrupt may hold up the processor, or
// the transfer may fail.
type UnsteadyBoard { rng: random.Rng }

fn UnsteadyBoard.stumble(edit self) {
  if @rng.chance(0.1) { Board.pause(@rng.below(1 << @rng.below(12))) }
  if @rng.chance(0.1) { fail BusError {} }
}

UnsteadyBoard is Board {
  forward now, pause

  fn send(edit self, command: [u8], data: [u8]) {
    @stumble()
    Board.send(command, data)
    @stumble()
  }

  fn receive(edit self, command: [u8], edit data: [u8]) {
    @stumble()
    Board.receive(command, edit data)
    @stumble()
  }
}

// Reads from an erasing chip that takes its longest time, until the erase is over.
fn check_unsteady_reads(seed: u64) {
  var rng = random.new(seed)
  model = Model {
    capacity: 8192,
    margin: 1,
    suspend_latency: u16(rng.below(300)),
    min_run: u16(rng.below(300)),
    erases: [EraseCommand { opcode: 0x20, size: 4096, micros: u32(rng.between(300, 5000)) }],
  }

  with Board = used_chip(model) {
    var activity = erasing(), out = [u8(0); 16]
    described = chip()
    while not is_first_sector_blank() {
      with Board = UnsteadyBoard { rng: random.new(rng.next()) } {
        activity.read_urgently(described, 4096, edit out) catch e { expect e == :bus_error }
      }
    }

    expect Board.lost_runs == 0
  }
}

test "glitches and interrupts don't make a healthy chip look slow, or cut a run short" (seed: u64) {
  check_unsteady_reads(seed)
}

// With these, time that the chip spent stopping or suspended was once counted as a run.
test "a suspension that fails on the bus and still arrives isn't timed as work" {
  check_unsteady_reads(each(15, 112, 150_000, 1_652_524_401_986_619_833))
}

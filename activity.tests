import ./fixtures { used_chip }
import ./parameters

with Board = used_chip()

fn chip() -> Parameters { parameters.parse(Board.parameter_table) }

// Starts a 45 ms erase of the first sector.
fn erasing() -> Activity {
  var activity = Activity.new(50)
  commands.enable_writes()
  activity.start_erase(chip(), chip().erases[0], 0)
  activity
}

test "the end of an erase is noticed within the poll interval" {
  var activity = erasing()
  activity.finish()
  expect 45_000 <= Board.now() < 45_060
  expect Board.memory[..4096].all(byte => byte == 0xff)
}

test "the end of a program is noticed sooner than that" {
  var activity = Activity.new(50)
  commands.enable_writes()
  activity.start_program(chip(), 5, [0])
  activity.finish()
  expect 700 <= Board.now() < 725 and Board.memory[5] == 0
}

test "a chip may take the longest time in its table" {
  Board.slowdown = 10
  var activity = erasing()
  expect activity.finish() succeeds
}

test "a chip that takes longer times out, and can still be waited for" {
  Board.slowdown = 11
  var activity = erasing()
  expect activity.finish() fails :timed_out
  expect Board.now() < 450_100
  Board.pause(45_000)
  expect activity.finish() succeeds
}

test "a write-protected chip is noticed before it's written to" {
  Board.is_write_protected = true
  expect erasing() fails :write_protected
}

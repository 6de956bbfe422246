import flash
import random
import flash/board { Board }
import flash/simulator { Chip, EraseCommand, Glitch, Model, WornByte }
import ./faulty_boards { misreading_bus, stuck_bus }
import ./worlds { any_address, any_chip, any_update }

with Board = Chip.new(Model { capacity: 1 << 16 })

test "a probe finds no chip on a stuck bus" {
  with Board = stuck_bus(0xff) { expect flash.probe() fails :no_answer }
  with Board = stuck_bus(0x04) { expect flash.probe() fails :no_answer }
  with Board = stuck_bus(0) { expect flash.probe() fails :bad_table(:no_signature) }
}

test "a wipe doesn't succeed on a bus that has stuck since the probe" {
  var driver = flash.probe()
  driver.update(0, "secret")
  byte: u8 = each(0, 0xff)
  with Board = stuck_bus(byte) { expect driver.update(0, [byte; 6]) fails :no_answer }
}

test "whenever the bus sticks, a call only succeeds if its bytes are on the chip" (seed: u64) {
  var rng = random.new(seed)
  with Board = any_chip(edit rng) {
    var driver = flash.probe(), update = any_update(edit rng, Board.memory)

    // The bytes that a stuck bus could be taken for are the ones that it reads as.
    byte: u8 = if rng.chance(0.5) { 0 } else { 0xff }
    if rng.chance(0.5) { update.data.fill(byte) } else { Board.memory.fill(byte) }
    expected = update.applied_to(Board.memory)

    var bus = stuck_bus(byte, after: rng.below(1 << rng.below(9)))
    is_done = with Board = edit bus {
      {
        driver.update(update.address, update.data)
        true
      } catch _ {
        driver.recover() catch _ {}
        false
      }
    }

    expect not is_done or Board.memory == expected
    expect driver.needs_recovery() or update.applied_to(Board.memory) == expected
  }
}

test "neighbors that are all zeros aren't taken to be back, on a bus that's stuck at zero" {
  erases: List<EraseCommand> = [EraseCommand { opcode: 0x20, size: 8, micros: 0 }]
  with Board = Chip.new(Model { capacity: 8, page_size: 4, program_micros: 0, erases }) {
    Board.memory.fill(0)
    var driver = flash.probe()
    with Board = stuck_bus(0, after: each(0..60)) {
      driver.update(0, [1]) catch _ {}
      driver.recover() catch _ {}
    }

    expect driver.needs_recovery() or Board.memory[1..].all(byte => byte == 0)
  }
}

test "a byte that won't program is reported" {
  var driver = flash.probe()
  Board.worn_byte = WornByte { address: 302, value: 0xff }
  expect driver.update(300, [1, 2, 3, 4]) fails :mismatch(302)
}

test "a byte that won't erase is reported, even in a page that isn't programmed" {
  var driver = flash.probe()
  Board.worn_byte = WornByte { address: 700, value: 0 }
  expect driver.update(0, List.filled(4096, u8(0xff))) fails :mismatch(700)
}

test "a neighbor that's misread is caught before its sector is erased" {
  var driver = flash.probe()
  driver.update(10, [0])
  with Board = misreading_bus(nth_read: 2) { expect driver.update(10, [1]) fails :mismatch(0) }
  expect Board.erased == []
}

test "a glitch is reported by the call that it hits, and a read's doesn't stop the update" (
  seed: u64,
) {
  var rng = random.new(seed)
  with Board = any_chip(edit rng) {
    var driver = flash.probe()
    update = any_update(edit rng, Board.memory)
    expected = update.applied_to(Board.memory)
    driver.update_with_reads(update.address, update.data, (edit reader) => {
      address = min(any_address(edit rng, expected.size), expected.size - 1)
      glitch = Glitch { transfer: Board.transfers + 1 + rng.below(30), arrives: rng.chance(0.5) }
      Board.glitch = glitch
      var out = [u8(0)]
      has_failed = {
        reader.read(address, edit out)
        false
      } catch e {
        expect e == :bus_error
        true
      }

      expect has_failed == (Board.transfers >= glitch.transfer)
      expect has_failed or out[0] == expected[address]
      Board.glitch = none
    })

    expect Board.memory == expected
  }
}

test "a chip that's slower to suspend than it says fails the reads, and not the update" {
  var chip = Chip.new(Model { capacity: 1 << 16, suspend_latency: 500 }), failures = 0
  chip.parameter_table = Model { capacity: 1 << 16, suspend_latency: 20 }.parameter_table()
  chip.memory[10..13].copy_from([1, 2, 3])
  with Board = edit chip {
    var driver = flash.probe(), out = [u8(0)]
    driver.update_with_reads(11, [7], (edit reader) => {
      reader.read(9000, edit out) catch e {
        expect e == :timed_out
        failures += 1
      }
    })
  }

  expect failures > 0 and chip.memory[10..13] == [1, 7, 3]
}

test "a problem's message says where it is" {
  expect "{flash.Problem.mismatch(0x1234)}" == "the flash chip's byte at 0x001234 read back wrong"
}

import flash
import random
import flash/board { Board }
import flash/simulator { Glitch }
import ./helpers { full_chip, has_work_left }
import ./worlds { any_address, any_chip, any_update }

test "any read at any point of an update sees the chip as the update will leave it" (seed: u64) {
  var rng = random.new(seed)
  with Board = any_chip(edit rng) {
    var driver = flash.probe()
    update = any_update(edit rng, Board.memory)
    expected = update.applied_to(Board.memory)
    driver.update_with_reads(update.address, update.data, (edit reader) => {
      for _ in 0..rng.below(3) {
        (a, b) = (any_address(edit rng, expected.size), any_address(edit rng, expected.size))
        var out = List.filled((a - b).abs(), u8(0x55))
        expect reader.read(min(a, b), edit out) succeeds
        expect out == expected[min(a, b)..max(a, b)]
        expect not Board.is_held_up()
      }
    })

    expect Board.memory == expected and Board.lost_runs == 0
  }
}

test "a power cut at any point could only harm the sectors that the range touches" (seed: u64) {
  var rng = random.new(seed)
  with Board = any_chip(edit rng) {
    var driver = flash.probe()
    before = copy Board.memory
    update = any_update(edit rng, before)
    sector = before.size / 32
    (start, end) =
      (update.address / sector * sector, (update.address + update.data.size).round_up(sector))
    driver.update_with_reads(update.address, update.data, _ => {
      expect Board.memory[..start] == before[..start] and Board.memory[end..] == before[end..]
    })
  }
}

test "an erase finishes under reads outside the chip, even after a read that failed" {
  with Board = full_chip() {
    var driver = flash.probe(), out = [u8(0); 4]
    expect driver.update_with_reads(0x1000, [0xa5; 16], (edit reader) => {
      if Board.erased.is_empty() or Board.suspensions > 0 { return }

      // The status is read, the suspension arrives, and the next transfer fails.
      Board.pause(1000)
      Board.glitch = Glitch { transfer: Board.transfers + 3, arrives: false }
      expect reader.read(0x8000, edit out) fails :bus_error
      for _ in 0..100 {
        Board.pause(1000)
        expect reader.read(0xf_fffe, edit out) fails :out_of_range
      }

      expect not has_work_left()
    }) succeeds

    expect Board.suspensions == 1
  }
}

test "a read outside the chip is refused as that, even if the erase is late" {
  with Board = full_chip() {
    var driver = flash.probe(), out = [u8(0); 4]
    Board.slowdown = 20
    expect driver.update_with_reads(0x1000, [0xa5; 16], (edit reader) => {
      Board.pause(500_000)
      expect reader.read(0xf_fffe, edit out) fails :out_of_range
    }) fails :timed_out
  }
}

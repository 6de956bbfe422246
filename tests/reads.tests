import flash
import random
import flash/board { Board }
import ./worlds { any_address, any_chip, any_update }

test "any read at any point of an update sees the chip as the update will leave it" (seed: u64) {
  var rng = random.new(seed)
  with Board = any_chip(edit rng) {
    var driver = flash.probe()
    update = any_update(edit rng, Board.memory)
    expected = update.applied_to(Board.memory)
    driver.update_with_reads(update.address, update.data, (edit reader) => {
      for _ in 0..rng.below(3) {
        (a, b) = (any_address(edit rng, expected.size), any_address(edit rng, expected.size))
        var out = List.filled((a - b).abs(), u8(0x55))
        expect reader.read(min(a, b), edit out) succeeds
        expect out == expected[min(a, b)..max(a, b)]
        expect not Board.is_held_up()
      }
    })

    expect Board.memory == expected and Board.lost_runs == 0
  }
}

test "a power cut at any point could only harm the sectors that the range touches" (seed: u64) {
  var rng = random.new(seed)
  with Board = any_chip(edit rng) {
    var driver = flash.probe()
    before = copy Board.memory
    update = any_update(edit rng, before)
    sector = before.size / 32
    (start, end) =
      (update.address / sector * sector, (update.address + update.data.size).round_up(sector))
    driver.update_with_reads(update.address, update.data, _ => {
      expect Board.memory[..start] == before[..start] and Board.memory[end..] == before[end..]
    })
  }
}

import ./board { Board }
import ./fixtures { noise, used_chip }
import ./flash
import ./simulator { Glitch }

with Board = used_chip()

fn Reader.bytes_at(edit self, address: Int, size: Size) -> List<u8> {
  var out = List.filled(size, u8(0))
  @read(address, edit out) catch e { panic("a read failed: {e}") }
  out
}

test "the range and its sector are read from memory during their erase" {
  var driver = flash.probe(), expected = copy Board.memory[4096..8192], turns = 0
  data = noise(100)
  expected[904..1004].copy_from(data)
  driver.update_with_reads(5000, data, (edit reader) => {
    expect reader.bytes_at(4096, 4096) == expected
    turns += 1
  })

  expect turns > 800 and Board.suspensions == 0
}

test "a request never waits long for its bytes during an erase" {
  var driver = flash.probe(), last_answer = Board.now(), longest_gap = 0
  driver.update_with_reads(0, List.filled(65_536, u8(0xff)), (edit reader) => {
    expect reader.bytes_at(70_000, 16) == Board.memory[70_000..70_016]
    longest_gap = max(longest_gap, Board.now() - last_answer)
    last_answer = Board.now()
  })

  expect Board.suspensions > 1000 and longest_gap < 140
}

test "an erase finishes even if one turn never stops reading" {
  var driver = flash.probe()
  driver.update_with_reads(0, List.filled(4096, u8(0xff)), (edit reader) => {
    while not Board.erased.is_empty() and Board.memory[0] != 0xff {
      _ = reader.bytes_at(4096, 1024)
      expect Board.now() < 91_000
    }
  })

  expect Board.suspensions > 100
}

test "an erase finishes under endless reads from memory, even after a read that failed" {
  var driver = flash.probe(), out = [u8(0)]
  driver.update_with_reads(0, List.filled(4096, u8(0xff)), (edit reader) => {
    if Board.erased.is_empty() { return }
    if Board.suspensions == 0 {
      // The status is read, and then the suspension fails on the bus and still arrives.
      Board.pause(1000)
      Board.glitch = Glitch { transfer: Board.transfers + 2, arrives: true }
      expect reader.read(4096, edit out) fails :bus_error
    }

    while Board.memory[0] != 0xff {
      expect reader.bytes_at(0, 1) == [0xff] and Board.now() < 46_000
      Board.pause(100)
    }
  })
}

test "an update waits for a turn, so an erase doesn't start while one goes on reading" {
  var driver = flash.probe(), requests = 10_000
  driver.update_with_reads(0, List.filled(4096, u8(0xff)), (edit reader) => {
    while requests > 0 {
      _ = reader.bytes_at(4096, 1024)
      requests -= 1
      expect Board.erased == []
    }
  })

  expect requests == 0 and Board.memory[..4096].all(byte => byte == 0xff)
}

test "an update finishes under endless requests, if each turn serves only a few" {
  var driver = flash.probe()
  data = noise(4096)
  driver.update_with_reads(0, data, (edit reader) => {
    for _ in 0..4 { _ = reader.bytes_at(4096, 1024) }
    expect Board.now() < 150_000
  })

  expect Board.suspensions > 200 and Board.memory[..4096] == data
}

test "a long turn isn't taken for a timeout" {
  var driver = flash.probe()
  expect driver.update_with_reads(5000, noise(10), _ => Board.pause(60_000_000)) succeeds
}

test "a read outside the chip is refused, and the update goes on" {
  var driver = flash.probe(), out = [u8(0); 2]
  address = each(-1, (1 << 17) - 1, Int.max_value())
  driver.update_with_reads(0, [0], (edit reader) => {
    expect reader.read(address, edit out) fails :out_of_range
  })

  expect Board.memory[0] == 0
}

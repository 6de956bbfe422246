// Claims that take several calls, or a board, to state.

import ./board { Board, Micros }
import ./flash { Driver }
import ./job { Job }
import ./stopwatch { Stopwatch }
import ./transfers { Span }

// The prover assumes that an unknown provider may allocate, so this one stands in for it.
type SilentBoard {}

SilentBoard is Board {
  fn send(self, _command: [u8], _data: [u8]) {}
  fn receive(self, _command: [u8], edit _data: [u8]) {}
  fn now(self) -> Micros { 0 }
  fn pause(self, _micros: Micros) {}
}

// Once a chip has been probed, the driver itself never touches the heap.
pub fn use_every_call(edit driver: Driver, address: Int, data: [u8], edit out: [u8]) {
  claim never allocates

  with Board = SilentBoard {} {
    driver.read(address, edit out)
    driver.update(address, data)
    driver.update_with_reads(address, data, (edit reader) => {
      reader.read(address, edit out) catch _ {}
    })

    driver.open_stream(address, data.size)
    driver.write_piece(data)
    driver.write_piece_with_reads(data, (edit reader) => {
      reader.read(address, edit out) catch _ {}
    })

    _ = driver.bytes_streamed()
    driver.abandon_stream()
    driver.recover()
  }
}

// The job that an update lends to a reader has in memory all that's being erased or programmed.
// On the update itself, these rules would make the proofs about the bus far slower.
pub fn update_for_readers(edit driver: Driver, address: Int, data: [u8]) {
  claim before Job.erase(lent, _, kind, block) {
    Span { start: block, end: block + kind.size }.is_inside(lent.held())
  }

  claim before Job.program(lent, _, start, bytes) {
    bytes.size == 0 or Span { start, end: start + bytes.size }.is_inside(lent.held())
  }

  driver.update_with_reads(address, data, _ => {})
}

// A piece's job does too, apart from bytes that haven't been given, which a reader is refused.
pub fn piece_for_readers(edit driver: Driver, piece: [u8]) {
  claim before Job.erase(lent, _, kind, block) {
    (held, not_given) = (lent.held(), lent.role.not_given())
    held.start <= block
      and (block + kind.size <= held.end
        or (not_given.start == held.end and block + kind.size <= not_given.end))
  }

  claim before Job.program(lent, _, start, bytes) {
    bytes.size == 0 or Span { start, end: start + bytes.size }.is_inside(lent.held())
  }

  driver.write_piece_with_reads(piece, _ => {})
}

// The real time, of which the board's clock only shows the whole microseconds.
pub type Nanos = Int where 0 <= it < 1 << 62

// Returns the nanoseconds that a stopwatch counts toward a timeout for one run, or none if it won't
// let the run end yet.
pub fn count_one_run(edit watch: Stopwatch, start: Nanos, stop: Nanos) -> Int? {
  // It never counts more than has really passed, so a healthy chip can't look slow. And it always
  // counts something, so endless suspensions can't hide a slow one.
  claim if result is some(counted) { 0 < counted <= stop - start }

  watch.cancel_run()
  watch.resume(start / 1000)
  earlier = watch.elapsed(start / 1000)
  if not watch.try_suspend(stop / 1000) { return none }
  (watch.elapsed(stop / 1000) - earlier) * 1000
}

// A driver for serial flash chips that describe themselves.

pub module

import ./activity { Activity }
import ./board { Board, Micros }
import ./commands
import ./parameters
import ./job { Job }
import ./patches { Patch }
import ./problem
import ./ranges { check_range }
import ./reader
import ./transfers {
  Span, block_erased_by, erases_for_a_reason, is_signal, sectors_of, stays_in_page, stays_inside,
}
import ./witness { Witness }
import ./workspace { Stream, Workspace, fit_to_memory }

pub type Reader = reader.Reader
pub type Problem = problem.Problem
pub type Flaw = parameters.Flaw
pub type Parameters = parameters.Parameters
pub type BlockSize = parameters.BlockSize
pub type Erase = parameters.Erase
pub type Suspend = parameters.Suspend
pub type Timing = parameters.Timing

pub data Options {
  // The longest pause, in microseconds, between two looks at a busy chip.
  poll_interval: Micros = 50,
  // How long `probe` waits for work that began before a reset. The chip can't be asked how long
  // that may take until it has finished.
  startup_wait: Micros = 300_000_000,
  // The most bytes that `probe` may allocate. An erase that's too large to plan in them is left
  // unused, and isn't listed in `driver.chip`.
  max_memory: Size = 1 << 20,
}

// It's unique because a copy wouldn't know what the original had told the chip to do.
pub unique type Driver {
  pub readonly chip: Parameters,
  activity: Activity,
  workspace: Workspace,
  stream: Stream,
}
  claim @workspace.suits(@chip)
  claim @workspace.can_hold_back(@chip, @stream)
  // Between an open stream's calls, the driver has no neighbors.
  claim if @stream.is_open() { not @workspace.needs_recovery() }
  // Nor has the chip any work left, unless it's from an update that failed.
  claim every pub method except [update, update_with_reads] {
    was_at_work = old @stream.is_open() and not (old @activity).is_idle()
    if @stream.is_open() and not was_at_work { @activity.is_idle() }
  }

// What's known of any one byte. That's its value on the chip, unless the driver has the only copy.
spec fn Driver.witness(self) -> Witness { @workspace.view(@activity.witness) }

spec fn Driver.held_back(self) -> [u8] { @workspace.held_back(@chip, @stream) }

// What a read should give for that byte, which differs only if a stream is holding it back.
spec fn Driver.witness_for_reads(self) -> Witness {
  @witness()
    .after_writing(Span { start: @stream.written, end: @stream.given })
    .after_reading(@stream.written, @held_back())
}

// Asks the chip to describe itself, and returns a driver for it.
pub fn probe(options: Options = Options {}) -> Driver fails Problem uses board.Board {
  // A chip with a sound table is only refused if not even its smallest erase fits.
  claim if last read_parameters returned listed {
    least = listed.sector_size + 16
    if least <= options.max_memory { succeeds } else { fails Problem.needs_memory(least) }
  }

  // The driver has just the table's erases whose plans fit, and takes no more than it's allowed.
  claim if succeeds {
    last read_parameters returned listed
      and result.chip.erases == listed.erases.filter(erase => {
        listed.sector_size + erase.size / listed.sector_size * 16 <= options.max_memory
      })
  }

  claim if succeeds { result.workspace.memory() <= options.max_memory }

  finish_earlier_work(options)
  table_size = read_table_size()

  // The bus is only now seen to work. If it was stuck, it may have hidden a suspended erase.
  finish_earlier_work(options)
  chip = fit_to_memory(read_parameters(table_size), options.max_memory)
  workspace = Workspace.new(chip)
  Driver {
    chip,
    activity: Activity.new(options.poll_interval),
    workspace,
    stream: Stream.new(0, 0),
  }
}

// Fills `out` with the bytes from `address` on. In an open stream's range, those are the bytes that
// it has been given, and a read of any others is refused.
pub fn Driver.read(edit self, address: Int, edit out: [u8]) fails Problem uses board.Board {
  // It gives each byte's value, even if the driver has the only copy, and changes none.
  claim @witness().keeps((old self).witness())
  claim if succeeds and @witness().byte is not :unknown { @witness_for_reads().shows(address, out) }
  claim before Board.send(command, sent) { is_signal(command, sent) }
  claim if succeeds { @activity.is_idle() }

  // It never reads a byte that a stream hasn't been given, and the stream goes on.
  claim if any at in address..address + out.size { @stream.given <= at < @stream.end } { fails }
  claim @stream == old @stream and @held_back() == (old self).held_back()

  check_range(@chip, address, out.size)
  @stream.check_given(address, out.size)
  @activity.finish()
  if not out.is_empty() { @activity.read(@chip, address, edit out) }
  @workspace.overlay_neighbors(address, edit out)
  @workspace.overlay_held_back(@chip, @stream, address, edit out)
}

// Makes the chip hold `data` from `address` on, and leaves every other byte as it was. While a
// stream is open, it's refused if it takes in a byte of that range, or needs a bit set.
pub fn Driver.update(edit self, address: Int, data: [u8]) fails Problem uses board.Board {
  claim @witness().keeps_outside((old self).witness(), address, address + data.size)
  claim if succeeds { not @needs_recovery() and @witness().shows(address, data) }
  claim never uses Board.send except [Driver.update_with_reads]

  @update_with_reads(address, data, _ => {})
}

// Updates as `update` does, and keeps calling `on_turn`, which can make urgent reads. That has to
// handle its own failures, since an update that stopped halfway would leave neighbors erased.
// The update goes no further until a turn returns, so limit the reads that one turn makes.
pub fn Driver.update_with_reads(edit self, address: Int, data: [u8], on_turn: fn(edit Reader))
    fails Problem uses board.Board {
  // Every byte outside the range keeps its value, even if the update fails.
  claim @witness().keeps_outside((old self).witness(), address, address + data.size)

  // If it succeeds, those values are all on the chip, and so is the data.
  claim if succeeds { not @needs_recovery() and @witness().shows(address, data) }

  // No command that could change a byte gets past the witness.
  claim never uses Board.send except [
    Activity.start_program,
    Activity.start_erase,
    commands.signal,
    on_turn,
  ]

  // No program command crosses a page boundary.
  claim before Board.send(command, sent) { stays_in_page(old @chip, command, sent) } except [
    on_turn,
  ]

  // No program or erase lands outside the sectors that the range touches, even in a recovery.
  spec touched = sectors_of(old @chip, address, data.size)
  claim before Board.send(command, sent) {
    stays_inside(old @chip, command, sent, touched)
  } except [on_turn]

  claim if @needs_recovery() and not (old self).needs_recovery() {
    @workspace.block_at_risk().is_inside(touched)
  }

  // A block is only erased once a byte of the range, inside that block, was read and lacked a bit.
  claim before Board.send(command, sent) {
    erases_for_a_reason(old @chip, command, sent, address, data)
  } except [on_turn]

  // It can't disturb an open stream.
  claim @stream == old @stream and @held_back() == (old self).held_back()
  spec is_in_stream = old @stream.is_open()
    and any at in address..address + data.size { old @stream.start <= at < old @stream.end }

  claim if is_in_stream { fails and identical(self, old self) }
  claim if old @stream.is_open() {
    @witness().keeps((old self).witness()) or not @stream.start <= @witness().address < @stream.end
  }

  // While one is open, it never erases, and programs nothing if any of its bytes needs a bit set.
  claim before Board.send(command, sent) {
    not old @stream.is_open() or block_erased_by(old @chip, command, sent) is none
  } except [on_turn]

  claim if old @stream.is_open() and (old self).witness().lacks_bit(address, data) {
    @witness().byte is :misread or (fails and Activity.start_program never called)
  }

  claim if succeeds { @activity.is_idle() }

  check_range(@chip, address, data.size)
  if @needs_recovery() { fail Problem.needs_recovery }
  @stream.check_apart(address, data.size)
  @activity.finish()
  if @has_open_stream() {
    @workspace.update_beside(edit @activity, @chip, @stream, address, data, on_turn)
  } else {
    @workspace.run(edit @activity, Job.new(@chip, Patch { address, bytes: data }), on_turn)
  }
}

// Opens a stream for the `size` bytes from `address` on, which are then given to `write_piece` in
// order. It closes once the last of them is written and verified.
pub fn Driver.open_stream(edit self, address: Int, size: Int) fails Problem uses board.Board {
  claim before Board.send(command, sent) { is_signal(command, sent) }
  claim @witness() == (old self).witness()
  claim if old @stream.is_open() { fails and identical(self, old self) }
  claim if fails { @stream == old @stream }
  claim if succeeds { @activity.is_idle() }
  claim if succeeds {
    @stream.start == @stream.given == address and @stream.end == address + size
  }

  range_size = Size.of(size) else fail Problem.out_of_range
  check_range(@chip, address, range_size)
  if @needs_recovery() { fail Problem.needs_recovery }
  if @has_open_stream() { fail Problem.second_stream }

  // Work that a failure left running would change bytes outside the range.
  @activity.finish()
  @stream = Stream.new(address, range_size)
}

// Takes the stream's next bytes. It writes and verifies each sector whose part of the range they
// complete, and holds back the rest. A failure on the chip or the bus closes the stream, unless it
// comes while waiting for a failed update's program. Then none of the piece has been taken.
pub fn Driver.write_piece(edit self, piece: [u8]) fails Problem uses board.Board {
  claim never uses Board.send except [Driver.write_piece_with_reads]

  @write_piece_with_reads(piece, _ => {})
}

// Takes a piece as `write_piece` does, with turns for urgent reads as in `update_with_reads`.
pub fn Driver.write_piece_with_reads(edit self, piece: [u8], on_turn: fn(edit Reader)) fails Problem
    uses board.Board {
  spec rest = (old @stream).rest()
  spec bytes = (old self).held_back() + piece

  // However it ends, the bytes that were counted and those outside the range keep their values.
  claim @witness().keeps_outside((old self).witness(), rest.start, rest.end)

  // The count only moves past bytes that were given and are right. Any others are held back.
  claim @stream.start == old @stream.start and 0 <= @stream.written - rest.start <= bytes.size
  claim @witness().shows(rest.start, bytes[..@stream.written - rest.start])
  claim if succeeds {
    @held_back() == bytes[@stream.written - rest.start..]
      and @stream.end == rest.end
      and not @needs_recovery()
  }

  // A piece that doesn't belong changes nothing. Any other failure closes the stream, unless a
  // failed update had left work running, and the wait for that fails.
  claim if not old @stream.is_open() or bytes.size > rest.end - rest.start {
    fails and identical(self, old self)
  } else {
    succeeds or not @has_open_stream() or Activity.finish failed _
  }

  claim if Activity.finish failed _ {
    fails
      and not (old @activity).is_idle()
      and @stream == old @stream
      and @held_back() == (old self).held_back()
      and @witness() == (old self).witness()
  }

  // Its commands keep the same rules as an update's.
  claim never uses Board.send except [
    Activity.start_program,
    Activity.start_erase,
    commands.signal,
    on_turn,
  ]

  spec touched = sectors_of(old @chip, rest.start, rest.end - rest.start)
  claim before Board.send(command, sent) { stays_in_page(old @chip, command, sent) } except [
    on_turn,
  ]

  claim before Board.send(command, sent) {
    stays_inside(old @chip, command, sent, touched)
  } except [on_turn]

  claim before Board.send(command, sent) {
    erases_for_a_reason(old @chip, command, sent, rest.start, bytes)
  } except [on_turn]

  claim if @needs_recovery() and not (old self).needs_recovery() {
    @workspace.block_at_risk().is_inside(touched)
  }

  if not @has_open_stream() { fail Problem.no_stream }
  if piece.size > @stream.end - @stream.given { fail Problem.out_of_range }

  // A failed update may have left a program running. That mustn't cost the stream, so it's waited
  // for before any of the piece is taken.
  if not @activity.is_idle() and @stream.would_write(@chip, piece.size) { @activity.finish() }
  @workspace.write_piece(edit @activity, @chip, edit @stream, piece, on_turn)
}

pub fn Driver.has_open_stream(self) -> Bool { @stream.is_open() }

// Returns how many bytes from the start of the latest stream are written and verified, even if it
// has closed. A new stream for the rest carries on from there.
pub fn Driver.bytes_streamed(self) -> Int { @stream.written - @stream.start }

// Closes any open stream, and drops the bytes that it holds back.
pub fn Driver.abandon_stream(edit self) uses nothing {
  claim not @has_open_stream() and @bytes_streamed() == (old self).bytes_streamed()
  claim @witness() == (old self).witness()

  @stream.close()
}

// Returns whether an update or a piece failed while the driver had the only copy of some neighbors.
// Reads still give their values, but updates and streams are refused until `recover` or
// `abandon_recovery`.
pub fn Driver.needs_recovery(self) -> Bool { @workspace.needs_recovery() }

// Waits for any work that a failed update left running, and puts back any neighbors that it left
// erased. It can be tried again if it fails.
pub fn Driver.recover(edit self) fails Problem uses board.Board {
  claim @witness().keeps((old self).witness()) and (fails or not @needs_recovery())
  claim if succeeds { @activity.is_idle() }
  claim @stream == old @stream and @held_back() == (old self).held_back()
  claim never uses Board.send except [Activity.start_program, Activity.start_erase, commands.signal]

  claim before Board.send(command, sent) { stays_in_page(old @chip, command, sent) }
  claim before Board.send(command, sent) {
    stays_inside(old @chip, command, sent, (old @workspace).block_at_risk())
  }

  // The block is only erased again once a neighbor was read and lacked a bit.
  claim before Board.send(command, sent) {
    (old @workspace).erases_for_a_neighbor(old @chip, command, sent)
  }

  @activity.finish()
  @workspace.recover(edit @activity, @chip)
}

// Gives those neighbors up for lost, so that a worn-out block doesn't stop all other updates.
pub fn Driver.abandon_recovery(edit self) { @workspace.abandon_recovery() }

// The processor may have been reset while the chip was busy, or had an erase suspended.
fn finish_earlier_work(options: Options) {
  start = Board.now()
  loop {
    waited = Board.now() - start
    match commands.status() {
      :ready => return
      :suspended => commands.resume()
      :busy => {}
    }

    if waited > options.startup_wait { fail Problem.timed_out }
    Board.pause(options.poll_interval)
  }
}

fn read_table_size() -> Size {
  var header = [u8(0); parameters.header_size]
  commands.read_table(edit header)
  parameters.table_size(header) catch flaw { fail Problem.bad_table(flaw) }
}

fn read_parameters(table_size: Size) -> Parameters {
  var bytes = List.filled(table_size, u8(0))
  commands.read_table(edit bytes)
  parameters.parse(bytes) catch flaw { fail Problem.bad_table(flaw) }
}

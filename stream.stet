// Writes a range whose bytes arrive in pieces. They're gathered in the scratch memory a sector at a
// time, so what's sent to the chip can't depend on where the pieces end.

part of workspace

// The latest stream. Its bytes are on the chip up to `written`, and held back from there up to
// `given`. Closing it cuts the range short at `written`.
pub type Stream {
  pub readonly start: Int,
  pub readonly written: Int,
  pub readonly given: Int,
  pub readonly end: Int,
}
  claim 0 <= @start <= @written <= @given <= @end <= 1 << 32

pub fn Stream.new(address: Int, size: Size) -> Stream {
  proved require 0 <= address <= (1 << 32) - size

  Stream { start: address, written: address, given: address, end: address + size }
}

pub fn Stream.is_open(self) -> Bool { @written < @end }

pub fn Stream.close(edit self) { (@given, @end) = (@written, @written) }

// Returns the part of the range that isn't counted yet.
pub spec fn Stream.rest(self) -> Span { Span { start: @written, end: @end } }

// Returns where the range ends in the sector that's being gathered.
fn Stream.part_end(self, chip: Parameters) -> Int {
  next_boundary(@written, chip.sector_size, @end)
}

// Returns whether this many more bytes would complete that sector.
pub fn Stream.would_write(self, chip: Parameters, size: Size) -> Bool {
  size >= @part_end(chip) - @given
}

// Returns how many neighbors that sector has. Its new bytes come after that many in the scratch
// memory, which leaves just enough room to save them.
fn Stream.neighbors(self, chip: Parameters) -> Int {
  chip.sector_size - (@part_end(chip) - @written)
}

// Returns the bytes of that sector that have been given so far, and where the stream ends.
fn Stream.backlog(self, chip: Parameters, scratch: [u8]) -> Backlog {
  from scratch

  held_back = scratch[@neighbors(chip)..][..@given - @written]
  Backlog { unwritten: Patch { address: @written, bytes: held_back }, end: @end }
}

// Returns the job of writing that sector's `data`. `later` is the rest of the current piece.
fn Stream.job(self, chip: Parameters, data: [u8], later: [u8]) -> Job {
  sector = Patch { address: @written, bytes: data }
  rest = Backlog { unwritten: Patch { address: sector.end(), bytes: later }, end: @end }
  Job.new(chip, sector, :in_stream(rest))
}

// Refuses a read that takes in a byte of the range that hasn't been given.
pub fn Stream.check_given(self, address: Int, size: Size) {
  if overlaps(address, size, @given, @end) { fail Problem.not_given }
}

// Refuses an update that takes in a byte of an open stream's range, counted or not.
pub fn Stream.check_apart(self, address: Int, size: Size) {
  if @is_open() and overlaps(address, size, @start, @end) { fail Problem.update_in_stream }
}

// Corrects bytes that were read from `address` on, if any are ones that the stream holds back.
pub fn Workspace.overlay_held_back(
  self,
  chip: Parameters,
  stream: Stream,
  address: Int,
  edit out: [u8],
) {
  if stream.is_open() {
    stream.backlog(chip, @scratch).unwritten.overlay(address, edit out)
  }
}

// Returns the bytes that the stream holds back.
pub spec fn Workspace.held_back(self, chip: Parameters, stream: Stream) -> [u8] {
  at = stream.neighbors(chip)
  @scratch.slice(at, at + stream.given - stream.written) else []
}

// Says that those are less than a sector's part of the range, and fit in the scratch memory.
pub spec fn Workspace.can_hold_back(self, chip: Parameters, stream: Stream) -> Bool {
  @scratch.size == chip.sector_size
    and (stream.written == stream.end or stream.given < stream.part_end(chip))
}

// Makes an update outside an open stream's range. It can't erase, since the scratch memory has no
// room for neighbors, so it checks all of its bytes before it programs any.
pub fn Workspace.update_beside(
  self,
  edit activity: Activity,
  chip: Parameters,
  stream: Stream,
  address: Int,
  data: [u8],
  on_turn: fn(edit Reader),
) {
  proved require activity.is_idle()

  spec range = Span { start: address, end: address + data.size }
  claim before Board.send(command, sent) {
    stays_inside(chip, command, sent, range) and block_erased_by(chip, command, sent) is none
  } except [on_turn]

  claim activity.witness.keeps_outside(old activity.witness, range.start, range.end)
  claim if succeeds { activity.is_idle() and activity.witness.shows(address, data) }
  claim if (old activity.witness).lacks_bit(address, data) {
    activity.witness.byte is :misread or (fails and Activity.start_program never called)
  }

  backlog = stream.backlog(chip, @scratch)
  job = Job.new(chip, Patch { address, bytes: data }, :beside_stream(backlog))
  finding = survey_range(edit activity, job, address, job.end(), on_turn)
  if finding.needs_erase {
    // A stuck bus can seem to need a bit set, and that has to fail as any other update would.
    contact.check_chip_answers_or_try_enabling_writes()
    fail Problem.update_in_stream
  }

  write_changes(edit activity, job, address, job.end(), finding, on_turn)
  contact.check_not_left_stuck()
}

// Takes the stream's next bytes, and writes each sector that they complete.
pub fn Workspace.write_piece(
  edit self,
  edit activity: Activity,
  chip: Parameters,
  edit stream: Stream,
  piece: [u8],
  on_turn: fn(edit Reader),
) {
  proved require @can_hold_back(chip, stream) and piece.size <= stream.end - stream.given
  proved require @rewriter.at_risk is none
  proved require activity.is_idle() or not stream.would_write(chip, piece.size)

  spec first = old stream.written
  spec end = old stream.end
  spec bytes = (old self).held_back(chip, old stream) + piece
  spec sectors = sectors_of(chip, first, end - first)

  claim before Board.send(command, sent) {
    stays_inside(chip, command, sent, sectors)
      and erases_for_a_reason(chip, command, sent, first, bytes)
  } except [on_turn]

  claim @can_hold_back(chip, stream) and stream.start == old stream.start
  claim first <= stream.written <= first + bytes.size
  claim @rewriter.at_risk is none
    or (fails and @suits(chip) and @block_at_risk().is_inside(sectors))
  claim @view(activity.witness).keeps_outside(old activity.witness, first, end)
  claim @view(activity.witness).shows(first, bytes[..stream.written - first])
  claim if fails { stream.written == stream.end }
  claim if succeeds {
    (activity.is_idle() or not (old activity).is_idle())
      and stream.end == end
      and stream.given == first + bytes.size
      and @held_back(chip, stream) == bytes[stream.written - first..]
  }

  var taken = 0
  while taken < piece.size {
    invariant 0 <= taken <= piece.size and stream.given == old stream.given + taken
    invariant stream.start == old stream.start and first <= stream.written and stream.end == end
    invariant @can_hold_back(chip, stream) and @rewriter.at_risk is none
    invariant activity.is_idle()
      or (taken == 0 and stream == old stream and not (old activity).is_idle())
    invariant @held_back(chip, stream) == bytes[stream.written - first..stream.given - first]
    invariant activity.witness.keeps_outside(old activity.witness, first, end)
    invariant activity.witness.shows(first, bytes[..stream.written - first])

    stop = stream.part_end(chip)
    size = min(stop - stream.given, piece.size - taken)
    at = stream.neighbors(chip) + stream.given - stream.written
    @scratch[at..at + size].copy_from(piece[taken..taken + size])
    taken += size
    stream.given += size
    if stream.given < stop { return }

    prove @held_back(chip, stream) == bytes[stream.written - first..stop - first]
    @write_sector(edit activity, chip, stream, piece[taken..], on_turn) catch e {
      stream.close()
      fail e
    }

    stream.written = stop
  }
}

// Writes and verifies the sector that has been gathered.
fn Workspace.write_sector(
  edit self,
  edit activity: Activity,
  chip: Parameters,
  stream: Stream,
  later: [u8],
  on_turn: fn(edit Reader),
) {
  proved require @scratch.size == chip.sector_size
  proved require stream.written < stream.given == stream.part_end(chip)
  proved require later.size <= stream.end - stream.given
  proved require activity.is_idle() and @rewriter.at_risk is none

  spec bytes = (old self).held_back(chip, stream)
  spec sectors = sectors_of(chip, stream.written, stream.end - stream.written)

  claim before Board.send(command, sent) {
    stays_inside(chip, command, sent, sectors)
      and erases_for_a_reason(chip, command, sent, stream.written, bytes)
  } except [on_turn]

  claim @scratch.size == chip.sector_size
  claim @rewriter.at_risk is none
    or (fails and @suits(chip) and @block_at_risk().is_inside(sectors))
  claim @view(activity.witness).keeps_outside(old activity.witness, stream.written, stream.end)
  claim if succeeds {
    activity.is_idle() and activity.witness.shows(stream.written, bytes)
  }

  neighbors = stream.neighbors(chip)
  job = stream.job(chip, @scratch[neighbors..], later)

  // These facts about where the sector lies make the proof several times quicker.
  proof first_sector_is_touched(chip, stream.written, stream.end)
  prove job.data == bytes and job.address + job.data.size == stream.given

  finding = survey_range(edit activity, job, job.address, job.end(), on_turn)
  if finding.needs_erase {
    // A sector that has neighbors is erased alone.
    kind = if neighbors > 0 {
      chip.erases[0]
    } else {
      guess_erase(edit activity, job, stream.end, edit @sectors, edit @plan, on_turn)
    }

    erase_and_write(
      edit @rewriter,
      edit activity,
      chip,
      stream,
      kind,
      edit @scratch[..neighbors],
      @scratch[neighbors..],
      later,
      on_turn,
    )
  } else {
    write_changes(edit activity, job, job.address, job.end(), finding, on_turn)
  }

  contact.check_not_left_stuck()
}

// Erases the block that starts with the gathered sector, and writes that sector. `room` and `data`
// are the two parts of the scratch memory, which can only be lent together as separate arguments.
fn erase_and_write(
  edit rewriter: Rewriter,
  edit activity: Activity,
  chip: Parameters,
  stream: Stream,
  kind: Erase,
  edit room: [u8],
  data: [u8],
  later: [u8],
  on_turn: fn(edit Reader),
) {
  spec sector = sector_at(chip, stream.written)
  spec block = Span { start: sector.start, end: sector.start + kind.size }
  spec end = stream.written + data.size
  proved require data.size > 0 and end <= sector.end and room.size + data.size == chip.sector_size
  proved require later.size == 0 or end == sector.end
  proved require chip.can_erase(kind, block.start) and (room.size == 0 or block == sector)
  proved require activity.is_idle() and rewriter.at_risk is none

  claim before Board.send(command, sent) {
    stays_inside(chip, command, sent, block) and erases_only(chip, command, sent, block)
  } except [on_turn]

  claim if rewriter.at_risk is not none {
    fails and rewriter.suits(chip) and rewriter.block_at_risk() == sector
  }

  claim rewriter.view(room, activity.witness).keeps_outside(
    old activity.witness,
    stream.written,
    if room.size > 0 { end } else { block.end },
  )
  claim if succeeds {
    activity.is_idle() and activity.witness.shows(stream.written, data)
  }

  job = stream.job(chip, data, later)
  start = job.address - job.address % chip.sector_size
  if not room.is_empty() {
    return rewriter.rewrite(edit activity, job, kind, start, edit room, on_turn)
  }

  // The rewriter can't serve here. It would take the block's later sectors for neighbors, and its
  // checks would add transfers even with nothing to save.
  commands.enable_writes()
  job.erase(edit activity, kind, start, on_turn)
  job.write(edit activity, start, data, on_turn)
}

// Chooses the erase for a job's sector, which needs one and has no neighbors. It supposes that each
// later sector before `end` needs one too, unless it's blank.
fn guess_erase(
  edit activity: Activity,
  job: Job,
  end: Int,
  edit sectors: [Finding],
  edit plan: [Size],
  on_turn: fn(edit Reader),
) -> Erase {
  proved require job.address >= 0 and activity.is_idle()

  claim activity.is_idle()
  claim activity.witness.keeps(old activity.witness)
  claim if succeeds {
    job.chip.can_erase(result, job.address) and job.address + result.size <= end
  }

  // Blocks nest, so nothing past the largest one that could start here affects the choice.
  (start, size) = (job.address, job.chip.sector_size)
  largest = job.chip.erases.last_where(kind => start % kind.size == 0 and start + kind.size <= end)
    else panic("any one sector can be erased")
  count = largest.size / size

  sectors[0] = Finding { needs_erase: true }
  for index in 1..count {
    is_unused = job.is_blank_at(edit activity, start + index * size, size, on_turn)
    sectors[index] = Finding { needs_erase: not is_unused }
  }

  // The block is on its own boundary, so it's planned as if it came first in one of the largest.
  survey = Survey { first: 0, sectors: sectors[..count], can_erase_all: true }
  _ = planner.choose(job.chip, survey, edit plan[..count])
  kind = job.chip.erase_of(plan[0]) else panic("a plan erases each sector that needs it")
  prove plan[0] <= count
  proof smaller_power_divides(largest.size, size)
  proof smaller_power_divides(kind.size, size)
  prove kind.size <= largest.size
  proof smaller_block_is_aligned(start, largest.size, kind.size)
  kind
}

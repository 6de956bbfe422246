// Reading in the middle of an update, or of a stream's piece.

pub module

import ./activity { Activity }
import ./commands
import ./stopwatch { Stopwatch }
import ./job { Job }
import ./parameters
import ./patches { Backlog }
import ./problem
import ./ranges { check_range }
import ./board { Board }
import ./transfers { is_signal }

pub type Flaw = parameters.Flaw

pub type Problem = problem.Problem

// An update lends this to its caller. It's unique because a read through a copy would suspend the
// chip behind the update's back.
pub unique type Reader { job: Job, activity: Activity }

// Gives the caller a turn to read.
internal fn take_turn(job: Job, edit activity: Activity, on_turn: fn(edit Reader)) {
  claim activity.witness == old activity.witness
  claim if (old activity).is_idle() { activity.is_idle() }

  var reader = Reader { job, activity }
  on_turn(edit reader)
  activity.catch_up_with(reader.activity)
}

// Fills `out` with the bytes from `address` on, as they will be once the update or the piece has
// succeeded. It refuses to read a byte of an open stream's range that hasn't been given.
pub fn Reader.read(edit self, address: Int, edit out: [u8]) fails Problem uses board.Board {
  // Whatever the job has in memory comes from there, and the chip isn't asked for it.
  spec held = (old @job).held()
  claim if succeeds {
    every at in 0..out.size {
      if held.has(address + at) { out[at] == @job.held_bytes()[address + at - held.start] }
    }
  }

  // Bytes that a stream holds back come from memory too.
  claim if succeeds and @job.role is :beside_stream(Backlog { unwritten, .. }) {
    every at in 0..out.size {
      index = address + at - unwritten.address
      if 0 <= index < unwritten.bytes.size and not held.has(address + at) {
        out[at] == unwritten.bytes[index]
      }
    }
  }

  claim before commands.read_data(_, from, asked) {
    from + asked.size <= held.start or held.end <= from
  }

  // Nor is it asked for bytes that a stream hasn't been given, which an erase may have taken in.
  spec not_given = (old @job).role.not_given()
  claim before commands.read_data(_, from, asked) {
    max(from, not_given.start) >= min(from + asked.size, not_given.end)
  }

  claim if any at in address..address + out.size { not_given.has(at) } { fails }

  // A read never programs or erases.
  claim before Board.send(command, sent) { is_signal(command, sent) }

  // The chip is only suspended with the stopwatch's leave. It isn't left that way, even if an
  // earlier read suspended it and this one is refused.
  claim before commands.suspend { last Stopwatch.try_suspend returned true }
  claim if succeeds or fails Problem.out_of_range or fails Problem.not_given {
    ((old @activity).is_idle() and not commands.suspend called)
      or (last commands.status returned status and status is not :suspended)
  }

  refusal = refusal_of(@job, address, out.size)
  has_used_chip = refusal is none and @read_around_job(address, edit out)

  // A read that failed may have left an erase suspended, and the caller may never stop reading. So
  // a read polls even if it has no other use for the chip.
  if not has_used_chip {
    _ = @activity.poll() catch :timed_out {
      // On a healthy bus the caller hears of a bad address, and the update reports a late chip.
      fail if refusal is some(:out_of_range) { Problem.out_of_range } else { Problem.timed_out }
    }
  }

  if refusal is some(problem) { fail problem }
  @job.overlay(address, edit out)
}

fn refusal_of(job: Job, address: Int, size: Size) -> Problem? {
  check_range(job.chip, address, size) catch e { return e }
  if job.backlog().awaits(address, size) { Problem.not_given } else { none }
}

// Asks the chip for the bytes on each side of those that the job holds, and returns whether there
// were any.
fn Reader.read_around_job(edit self, address: Int, edit out: [u8]) -> Bool {
  claim if succeeds and result {
    ((old @activity).is_idle() and not commands.suspend called)
      or (last commands.status returned status and status is not :suspended)
  }

  claim if succeeds and not result {
    identical(self, old self) and Activity.read_urgently never called
  }

  claim not fails Problem.out_of_range and not fails Problem.not_given

  (held_start, held_end) = @job.held_range()
  before = min(held_start - address, out.size)
  if before > 0 {
    @activity.read_urgently(@job.chip, address, edit out[..before])
  }

  after = max(held_end - address, 0)
  if after < out.size {
    @activity.read_urgently(@job.chip, address + after, edit out[after..])
  }

  before > 0 or after < out.size
}

// Starts programs and erases, and keeps track of the one that the chip may be busy with.

import ./board { Board, Micros }
import ./commands
import ./parameters { Erase, Parameters, Timing }
import ./problem { Problem }

type Work { timing: Timing, since: Micros? = none }

pub type Activity { poll_interval: Micros, work: Work? = none }

pub fn Activity.new(poll_interval: Micros) -> Activity { Activity { poll_interval } }

// Writes have to be enabled first, as they do for an erase.
pub fn Activity.start_program(edit self, chip: Parameters, address: Int, data: [u8]) {
  // This is noted before it's sent, since a transfer that fails may still have arrived.
  @work = Work { timing: chip.program }
  commands.program(chip, address, data)
}

pub fn Activity.start_erase(edit self, chip: Parameters, kind: Erase, address: Int) {
  @work = Work { timing: kind.timing }
  commands.erase(chip, kind, address)
}

// Returns whether the chip has finished. The work is timed from the first poll, so that a slow bus
// doesn't count against the chip.
pub fn Activity.poll(edit self) -> Bool {
  edit work = @work else return true

  // The clock is read first, or an interrupt after the status could make finished work look late.
  now = Board.now()
  if commands.status() is :ready {
    @work = none
    return true
  }

  since = work.since else now
  work.since = since
  if now - since > work.timing.longest { fail Problem.timed_out }
  false
}

// Waits between two polls, briefly enough to add only about 3% to the work's time.
pub fn Activity.pause(self) {
  if @work is some(work) {
    Board.pause(min(@poll_interval, Int(work.timing.typical) / 32 + 1))
  }
}

pub fn Activity.finish(edit self) {
  while not @poll() { @pause() }
}

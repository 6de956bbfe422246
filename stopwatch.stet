// Times a program or an erase, and decides when an erase may be suspended.
//
// Between two suspensions, an erase runs for the chip's minimum, so that its work counts, and for
// as long as it was last kept waiting, so that readers can't have more than half of the time.

import ./board { Micros }

pub type Stopwatch {
  // The total of the runs that have ended.
  ran: Int = 0,
  pub readonly is_running: Bool = false,
  // When it last started or stopped.
  since: Micros,
  last_pause: Int = 0,
}

// Returns a stopwatch that hasn't been started.
pub fn Stopwatch.new(now: Micros) -> Stopwatch { Stopwatch { since: now } }

// Returns how long the work has run, leaving out the time that it was suspended.
pub fn Stopwatch.elapsed(self, now: Micros) -> Int {
  @ran + if @is_running { now - @since } else { 0 }
}

// Begins a run. If one had begun already, the chip must have stopped unseen, and it isn't counted.
pub fn Stopwatch.resume(edit self, now: Micros) {
  if not @is_running { @last_pause = now - @since }
  @is_running = true
  @since = now
}

// Returns how much longer this run has to go on. It's given one more tick, as it may have begun at
// the very end of one.
pub fn Stopwatch.time_owed(self, now: Micros, min_run: u16) -> Int {
  max(Int(min_run), @last_pause) + 1 - (now - @since)
}

// Ends the run and returns true, if it has gone on for long enough.
pub fn Stopwatch.try_suspend(edit self, now: Micros, min_run: u16) -> Bool {
  if not @is_running or @time_owed(now, min_run) > 0 { return false }
  @ran += now - @since
  @is_running = false
  @since = now
  true
}

// Times a program or an erase, and decides when an erase may be suspended.
//
// Between two suspensions, an erase runs for the chip's minimum, so that its work counts, and for
// as long as it was last kept waiting, so that readers can't have more than half of the time.

import ./board { Micros }

spec data History { paused: Int }

pub type Stopwatch {
  pub readonly min_run: u16,
  // The total of the runs that have ended, by the clock, and how many there were.
  ran: Int = 0,
  pub readonly suspensions: Int = 0,
  pub readonly is_running: Bool = false,
  // When it last started or stopped.
  pub readonly since: Micros,
  last_pause: Int = 0,
  history: ProofOnly<History> = proof_only(History { paused: 0 }),
}
  // Every suspension has been paid for with progress, so an erase only has room for so many.
  claim @suspensions * (@min_run + 1) <= @ran
  // Apart from its latest pause, an erase has waited no longer than it has run.
  claim @history.paused <= @ran + if @is_running { @last_pause } else { 0 }

// Returns a stopwatch that hasn't been started.
pub fn Stopwatch.new(now: Micros, min_run: u16 = 0) -> Stopwatch {
  claim result.min_run == min_run and result.ran == 0

  Stopwatch { min_run, since: now }
}

// Returns how long the work has run, leaving out the time that it was suspended. The clock may make
// each run look nearly a tick longer than it was, and over many runs that would add up to a false
// timeout. So each one that has ended counts for a tick less.
pub fn Stopwatch.elapsed(self, now: Micros) -> Int {
  @ran - @suspensions + if @is_running { now - @since } else { 0 }
}

// Begins a run.
pub fn Stopwatch.resume(edit self, now: Micros) {
  proved require not @is_running

  claim @ran == old @ran and @is_running and @since == now
  claim @history.paused == old @history.paused + now - old @since

  @last_pause = now - @since
  @history = proof_only(History { paused: @history.paused + @last_pause })
  @is_running = true
  @since = now
}

// Takes back any run that's being timed, for a chip that turns out to have stopped unseen. The
// pause before it goes on.
pub fn Stopwatch.cancel_run(edit self) {
  claim @ran == old @ran and not @is_running

  if not @is_running { return }
  @history = proof_only(History { paused: @history.paused - @last_pause })
  @is_running = false
  @since -= @last_pause
}

// Returns how much longer this run has to go on. It's given one more tick, as it may have begun at
// the very end of one. Even a chip with no minimum gets a whole tick, or its run wouldn't count.
pub fn Stopwatch.time_owed(self, now: Micros) -> Int {
  max(max(Int(@min_run), 1), @last_pause) + 1 - (now - @since)
}

// Ends the run and returns true, if it has gone on for long enough.
pub fn Stopwatch.try_suspend(edit self, now: Micros) -> Bool {
  spec run = now - old @since

  claim result == (old @is_running and run > max(@min_run, 1) and run > old @last_pause)
  claim @ran == old @ran + if result { run } else { 0 }
  claim @suspensions == old @suspensions + Int(result)

  if not @is_running or @time_owed(now) > 0 { return false }
  @suspensions += 1
  @ran += now - @since
  @is_running = false
  @since = now
  true
}

// Starts programs and erases, keeps track of the one that the chip may be busy with, and fits reads
// in around it.

import ./board { Board, Micros }
import ./commands
import ./contact
import ./parameters { Erase, Parameters, Suspend, Timing }
import ./problem { Problem }
import ./stopwatch { Stopwatch }
import ./transfers { Span, target_of, was_read }
import ./witness { Witness }

// `suspend` is none for work that a read has to wait for.
type Work { timing: Timing, suspend: Suspend?, watch: Stopwatch }
  claim if @suspend is some(rules) { @watch.min_run == rules.min_run }

// Returns how long the chip could stay busy because it has been told to suspend.
fn Work.time_to_stop(self) -> u16 {
  if @watch.suspensions > 0 { @suspend?.latency else 0 } else { 0 }
}

pub type Activity {
  poll_interval: Micros,
  work: Work? = none,
  // Nothing that runs depends on this, so a claim holds whichever byte it starts out following.
  pub readonly witness: ProofOnly<Witness> = proof_only(Witness { address: 0, byte: :unknown }),
}
  claim every method except [start_program, start_erase, read] { @witness == old @witness }
  // Work keeps the times and the rules that it was started with.
  claim every method except [start_program, start_erase, catch_up_with] {
    if @work is some(work) {
      old @work is some(was) and work.timing == was.timing and work.suspend == was.suspend
    }
  }

pub fn Activity.new(poll_interval: Micros) -> Activity { Activity { poll_interval } }

// Says that the chip has been seen to finish all the work that it was given.
pub fn Activity.is_idle(self) -> Bool { @work is none }

// Writes have to be enabled first, as they do for an erase.
pub fn Activity.start_program(edit self, chip: Parameters, address: Int, data: [u8]) {
  proved require @is_idle()

  claim @work is some(work) and work.timing == chip.program and work.suspend is none

  spec target = Span { start: address, end: address + data.size }
  claim before Board.send(command, sent) { target_of(chip, command, sent) == target }
  claim @witness == (old @witness).after_writing(target)

  // This is noted before it's sent, since a transfer that fails may still have arrived.
  @work = Work { timing: chip.program, suspend: none, watch: Stopwatch.new(Board.now()) }
  @witness = proof_only(@witness.after_writing(target))
  commands.program(chip, address, data)
}

pub fn Activity.start_erase(edit self, chip: Parameters, kind: Erase, address: Int) {
  proved require chip.can_erase(kind, address)
  proved require @is_idle()

  // If it can be suspended at all, that's by the chip's own rules.
  claim @work is some(work)
    and work.timing == kind.timing
    and (work.suspend is none or work.suspend == chip.suspend)

  spec target = Span { start: address, end: address + kind.size }
  claim before Board.send(command, sent) { target_of(chip, command, sent) == target }
  claim @witness == (old @witness).after_writing(target)

  is_long = chip.suspend is some(rules) and kind.timing.typical > rules.latency
  suspend = if is_long { chip.suspend } else { none }
  watch = Stopwatch.new(Board.now(), suspend?.min_run else 0)
  @work = Work { timing: kind.timing, suspend, watch }
  @witness = proof_only(@witness.after_writing(target))
  commands.erase(chip, kind, address)
}

// Reads from a chip that has finished its work.
pub fn Activity.read(edit self, chip: Parameters, address: Int, edit out: [u8]) {
  proved require @is_idle()

  claim if succeeds { was_read(chip, address, out) }
  claim @witness == if succeeds { (old @witness).after_reading(address, out) } else { old @witness }

  commands.read_data(chip, address, edit out)
  @witness = proof_only(@witness.after_reading(address, out))
}

// Takes over from a copy that was lent to a reader, which can only have moved the work along.
pub fn Activity.catch_up_with(edit self, lent: Activity) {
  if @work is not none { @work = lent.work }
}

// Returns whether the chip has finished, and resumes it if it's suspended. The work is timed from
// the first poll, so that a slow bus doesn't count against the chip.
pub fn Activity.poll(edit self) -> Bool {
  // Work is only over once the chip says so.
  claim if old @work is not none and @work is none { last commands.status returned :ready }
  claim if succeeds {
    result == (@work is none) and (old @work is none or commands.status called)
  }

  // A chip that's found suspended is resumed, and its run is only timed from after that.
  claim if succeeds {
    after commands.status returned :suspended { Board.send([0x7a], []) returned _ }
  }

  claim if succeeds {
    after commands.resume returned _ {
      @work is some(work) and last Board.now returned now and work.watch.since == now
    }
  }

  // No run is timed from before this poll began.
  claim before Stopwatch.resume(_, start) { last Board.now returned now and now <= start }

  edit work = @work else return true

  // The clock is read first, or an interrupt after the status could make finished work look late.
  now = Board.now()
  match contact.confirmed_status() {
    :ready => {
      @work = none
      return true
    }
    :suspended => {
      work.watch.cancel_run()
      commands.resume()
      work.watch.resume(Board.now())
    }
    :busy => {
      if work.watch.elapsed(now) > work.timing.longest { fail Problem.timed_out }

      // After a suspension that failed, a busy chip may only be stopping, which isn't a run.
      if not work.watch.is_running { work.watch.resume(now + work.time_to_stop()) }
    }
  }

  false
}

// Waits between two polls, briefly enough to add only about 3% to the work's time.
pub fn Activity.pause(self) {
  if @work is some(work) {
    Board.pause(min(@poll_interval, Int(work.timing.typical) / 32 + 1))
  }
}

// Waits for any work that an earlier call left behind. That's given its longest time afresh, or
// work that has timed out once would never be waited for again.
pub fn Activity.finish(edit self) {
  if edit @work is some(work) { work.watch = Stopwatch.new(Board.now(), work.watch.min_run) }
  while not @poll() { @pause() }
}

// Reads as soon as the chip's work allows. The bytes mustn't be in a block that's being erased.
pub fn Activity.read_urgently(edit self, chip: Parameters, address: Int, edit out: [u8]) {
  // The chip has stopped for the read, and isn't left suspended afterward.
  claim before commands.read_data {
    old @work is none or (last commands.status returned status and status is not :busy)
  }

  claim if succeeds and old @work is not none {
    last commands.status returned status and status is not :suspended
  }

  claim if old @work is none {
    @work is none and commands.status never called and commands.suspend never called
  }

  // It's only suspended once the clock has shown that this run is longer than the minimum.
  claim before commands.suspend { last Stopwatch.try_suspend returned true }
  claim before Stopwatch.try_suspend(watch, now) {
    Board.now returned now
      and old @work is some(work)
      and work.suspend is some(rules)
      and watch.min_run == rules.min_run
  }

  @make_way()
  commands.read_data(chip, address, edit out)

  // The erase is resumed at once, since the caller may never stop reading. If the read failed, the
  // next poll resumes it.
  _ = @poll()
}

// Waits until the chip has finished or is suspended.
fn Activity.make_way(edit self) {
  loop {
    // The clock is read first, so that a run only counts up to when the chip was seen to be busy.
    now = Board.now()
    if @poll() { return }
    if edit @work is some(work) and work.suspend is some(rules) {
      if work.watch.try_suspend(now) { return suspend_within(rules.latency) }
      Board.pause(min(@poll_interval, work.watch.time_owed(now)))
    } else {
      @pause()
    }
  }
}

fn suspend_within(latency: u16) {
  commands.suspend()
  start = Board.now()
  loop {
    waited = Board.now() - start
    if commands.status() is not :busy { return }
    if waited > latency { fail Problem.timed_out }
    Board.pause(Int(latency) / 8 + 1)
  }
}

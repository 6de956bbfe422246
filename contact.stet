// How the driver guards against a loose contact. The bus may stick for a spell, in which it reads
// as all 00 or all FF and the chip hears nothing, or one bit may be misread. An update, a piece or
// a recovery that meets one such fault has to fail or be right.
//
// The table's signature is neither 00 nor FF, so hearing it shows that the bus works, and one fault
// can't spoil a transfer on each side of it. So wherever a wrong answer would do lasting harm, the
// driver asks twice, with the signature in between:
// - Before it takes bytes to be right, or erases neighbors, `Job.compare`, `Job.verify` and
//   `Job.save` read them twice.
// - Before it forgets a program or an erase, `confirmed_status` reads "ready" twice.
// - Before there's a driver at all, `probe` waits twice for work from before a reset.
//
// Any other answer is believed at once. A plain `commands.status` is enough wherever the work stays
// on record, as it does in a suspension or a resumption, since a later poll puts that right. Bytes
// that seem wrong only lead to a write that's verified, or to a failure. The caller's own reads
// aren't checked.
//
// That leaves two gaps, which `check_write_arrived` and `check_not_left_stuck` close.

import ./commands { Status }
import ./parameters
import ./problem { Problem }

// Asks for the signature. The chip mustn't be busy.
pub fn check_chip_answers() {
  var found = [u8(0); parameters.signature.size]
  commands.read_table(edit found)
  if found[..] != parameters.signature.bytes { fail Problem.no_answer }
}

// If the chip doesn't answer, this tries to enable writes, only so as to fail as a write would.
// That's with `write_protected` on a bus that's stuck at 0.
pub fn check_chip_answers_or_try_enabling_writes() {
  check_chip_answers() catch :no_answer {
    commands.enable_writes()
    fail Problem.no_answer
  }
}

// A bus that's stuck at 0 reads as a chip that's ready, so that's only believed if the chip then
// answers. A suspended chip answers too, so the status is read again on the bus that has come back.
pub fn confirmed_status() -> Status {
  first = commands.status()
  if first is not :ready { return first }
  check_chip_answers()
  commands.status()
}

// A spell can swallow a program or an erase, and a recovery would then count it as tried, and take
// its bytes to be worn. Each uses up the enabling of writes, so if that's still there once the chip
// is ready, the command never reached it.
pub fn check_write_arrived() {
  if commands.are_writes_enabled() { fail Problem.no_answer }
}

// The bus can stick after the last signature, and the second read may still seem right. No byte is
// wrong then, since the first read was sound, but the call has to report the bus. So this comes
// before an update succeeds, a stream counts a sector, or the saved neighbors are given up. It's
// also all that an empty update asks of the chip.
pub fn check_not_left_stuck() { check_chip_answers() }

// Finds out what a job's bytes need, by comparing them with the chip's, and writes those that need
// no erase.

import ./activity { Activity }
import ./board { Board }
import ./job { Job, is_blank, is_done, needs_erase }
import ./planner { Finding }
import ./ranges { next_boundary }
import ./reader { Reader }
import ./transfers { Span, block_erased_by, stays_inside }
import ./witness { Witness }

// Says that of the first `count` sectors from `base` on, any that's marked for an erase has a bit
// to set, and any that isn't marked as changed has the job's data already.
pub spec fn are_marked_rightly(
  job: Job,
  base: Int,
  sectors: [Finding],
  count: Int,
  witness: Witness,
) -> Bool {
  every index in 0..min(count, sectors.size) {
    start = base + index * job.chip.sector_size
    end = start + job.chip.sector_size
    (not sectors[index].needs_erase or needs_erase(job, start, end))
      and (sectors[index].is_changed or is_done(job, witness, start, end))
  }
}

// Surveys each of the job's sectors from `base` on, for the planner.
pub fn survey_sectors(
  edit activity: Activity,
  job: Job,
  base: Int,
  edit sectors: [Finding],
  on_turn: fn(edit Reader),
) {
  proved require activity.is_idle()

  claim activity.is_idle()
  claim if succeeds {
    are_marked_rightly(job, base, sectors, sectors.size, activity.witness)
  }

  claim activity.witness.keeps(old activity.witness)

  size = job.chip.sector_size
  for index in 0..sectors.size {
    invariant are_marked_rightly(job, base, sectors, index, activity.witness)

    address = base + index * size
    sectors[index] = survey_range(
      edit activity,
      job,
      max(address, job.address),
      min(address + size, job.end()),
      on_turn,
    )
  }

  // Neighbors only have to be programmed again after an erase, so otherwise they aren't read.
  if not sectors.any(sector => sector.needs_erase) { return }
  if not sectors[0].needs_erase {
    sectors[0].extra_programs += used_pages(edit activity, job, base, job.address, on_turn)
  }

  last = sectors.size - 1
  if not sectors[last].needs_erase {
    sectors[last].extra_programs += used_pages(
      edit activity,
      job,
      job.end(),
      base + sectors.size * size,
      on_turn,
    )
  }
}

// Looks at the job's bytes between two addresses, and stops at the first that needs a bit set.
pub fn survey_range(
  edit activity: Activity,
  job: Job,
  start: Int,
  end: Int,
  on_turn: fn(edit Reader),
) -> Finding {
  proved require activity.is_idle()

  claim activity.is_idle()
  claim if succeeds and result.needs_erase { needs_erase(job, start, end) }
  claim if succeeds and not result.is_changed { is_done(job, activity.witness, start, end) }
  claim activity.witness.keeps(old activity.witness)

  // It misses no bit that needs setting.
  spec is_lacking = start <= old activity.witness.address < end
    and (old activity.witness).lacks_bit(job.address, job.data)

  claim if is_lacking and succeeds { result.needs_erase or activity.witness.byte is :misread }

  var finding = Finding {}, at = start
  while at < end {
    invariant start <= at and not finding.needs_erase

    stop = next_boundary(at, job.chip.page_size, end)
    wanted = job.data_in(at, stop)
    match job.compare(edit activity, at, wanted, on_turn) {
      :set_bits => return Finding { needs_erase: true, is_changed: true }
      :clear_bits => finding.is_changed = true
      :nothing => if not is_blank(wanted) { finding.extra_programs += 1 }
    }

    at = stop
  }

  finding
}

// Counts the pages that aren't blank between two addresses.
fn used_pages(
  edit activity: Activity,
  job: Job,
  start: Int,
  end: Int,
  on_turn: fn(edit Reader),
) -> u32 {
  proved require activity.is_idle()

  claim activity.is_idle()
  claim activity.witness.keeps(old activity.witness)

  var count: u32 = 0, at = start
  while at < end {
    stop = next_boundary(at, job.chip.page_size, end)
    if not job.is_blank_at(edit activity, at, stop - at, on_turn) { count += 1 }
    at = stop
  }

  count
}

// Writes the job's bytes between two addresses, where a survey found that no bit needs setting.
pub fn write_changes(
  edit activity: Activity,
  job: Job,
  start: Int,
  end: Int,
  finding: Finding,
  on_turn: fn(edit Reader),
) {
  proved require activity.is_idle()

  claim fails or activity.is_idle()
  claim before Board.send(command, sent) {
    stays_inside(job.chip, command, sent, Span { start, end })
      and block_erased_by(job.chip, command, sent) is none
  } except [on_turn]

  claim activity.witness.keeps_outside(old activity.witness, start, end)
  claim if not finding.is_changed { activity.witness == old activity.witness }
  claim if succeeds and finding.is_changed { is_done(job, activity.witness, start, end) }

  if not finding.is_changed { return }

  // The survey counted an extra program for each page that's right and isn't blank. So with none,
  // every page that isn't to be blank differs, and needn't be compared again. The count may take in
  // neighbors' pages too, but that only costs a comparison.
  may_match = finding.extra_programs > 0
  job.write(edit activity, start, job.data_in(start, end), on_turn, may_match)
}

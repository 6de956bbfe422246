// The driver's memory, and how a chip's erases are fitted to it. The two parts that work in that
// memory carry out updates and streams.

part updater, stream, proofs/updater

import ./activity { Activity }
import ./board { Board }
import ./commands
import ./contact
import ./job { Job, is_done, needs_erase }
import ./parameters { Erase, Parameters }
import ./patches { Backlog, Patch }
import ./planner { Finding, Survey }
import ./problem { Problem }
import ./ranges { next_boundary, overlaps }
import ./reader { Reader }
import ./rewriter { Rewriter }
import ./survey { are_marked_rightly, survey_range, survey_sectors, write_changes }
import ./transfers {
  Span, block_erased_by, erases_for_a_reason, erases_only, sectors_of, stays_inside,
}
import ./witness { Witness }

// The size of a Finding and of an item of the plan.
const notes_per_sector = 16

// All the memory that an update needs. `scratch` is the size of a sector, and the other lists have
// an item for each sector of the largest block.
pub type Workspace {
  scratch: List<u8>,
  sectors: List<Finding>,
  plan: List<Size>,
  rewriter: Rewriter,
}

// Returns the bytes in its lists. A Finding and an item of the plan take 8 each.
pub spec fn Workspace.memory(self) -> Int { @scratch.size + 8 * @sectors.size + 8 * @plan.size }

// These four are the rewriter's terms, for this scratch memory.
pub spec fn Workspace.suits(self, chip: Parameters) -> Bool { @rewriter.suits(chip) }
pub spec fn Workspace.block_at_risk(self) -> Span { @rewriter.block_at_risk() }

pub spec fn Workspace.erases_for_a_neighbor(
  self,
  chip: Parameters,
  command: [u8],
  sent: [u8],
) -> Bool {
  @rewriter.erases_for_a_neighbor(chip, @scratch, command, sent)
}

pub spec fn Workspace.view(self, witness: Witness) -> Witness { @rewriter.view(@scratch, witness) }

// Leaves out any erase that would make the chip's workspace larger than `max_memory`.
pub fn fit_to_memory(take chip: Parameters, max_memory: Size) -> Parameters {
  least = chip.sector_size + notes_per_sector
  if least > max_memory { fail Problem.needs_memory(least) }
  chip.with_erases_up_to((max_memory - chip.sector_size) / notes_per_sector)
}

pub fn Workspace.new(chip: Parameters) -> Workspace {
  count = chip.largest_block() / chip.sector_size
  Workspace {
    scratch: List.filled(chip.sector_size, 0),
    sectors: List.filled(count, Finding {}),
    plan: List.filled(count, 0),
    rewriter: Rewriter.new(),
  }
}

pub fn Workspace.needs_recovery(self) -> Bool { @rewriter.at_risk is not none }

pub fn Workspace.recover(edit self, edit activity: Activity, chip: Parameters) {
  proved require @suits(chip) and activity.is_idle()

  @rewriter.recover(edit activity, chip, @scratch)
}

pub fn Workspace.abandon_recovery(edit self) { @rewriter.abandon_recovery() }

pub fn Workspace.overlay_neighbors(self, address: Int, edit out: [u8]) {
  @rewriter.overlay_neighbors(@scratch, address, edit out)
}

// Finishing with the parts that are already there, which the searches miss because they always add
// a piece. `look` in finishes.stet says when these win. They're checked before they're offered.
import ./footing { Footing }
import ./goal { Goal }
import ./job { Job }
import ./limits { Ratio }
import ./parts { Piece }
import ./proposals { can_keep, most_taken_off }
import ./search { propose }

// Her parts where they stand, with whatever drops make them a finished ramp.
pub fn regraded(job: Job, ratio: Ratio, footing: Footing) -> List<List<Piece>> {
  reset = finished(Goal { job, kept: 0, ratio, footing })
  if not footing.moves_earth() { return reset }

  // A pad can also come up to meet her own drops, and more parts may still save some digging.
  keeping_all = Goal { job, kept: job.pieces.size, ratio, footing }
  as_built = finished(keeping_all)
  ramps = if as_built == reset { reset } else { as_built + reset }
  if ramps.is_empty() or not can_keep(job, job.pieces.size, footing) { return ramps }
  ramps + propose(keeping_all).ramps
}

// Her parts with new drops after the kept ones, if that finishes the ramp.
fn finished(goal: Goal) -> List<List<Piece>> {
  if goal.attempt(goal.job.pieces) is :finished(pieces) { [pieces] } else { [] }
}

// Her ramp as it is, if it meets the ground and so only has a pad to spare. Otherwise, the ramps
// that are left as its last pieces come off one by one. That's never done just to lay a pad.
pub fn trimmed(job: Job, footing: Footing) -> List<List<Piece>> {
  if footing.moves_earth() { return [] }

  whole = footing.review(job, job.pieces)
  if whole.is_finished() and whole.layout.drop_remaining() == 0 { return [job.pieces] }

  size = job.pieces.size
  List.filled_by(min(most_taken_off, size), i => job.pieces[..size - 1 - i])
}

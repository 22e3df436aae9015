// Finishing with the parts that are already there, which the searches miss because they always add
// a piece. `look` in finishes.stet says when these win. They're checked before they're offered.
import ./footing { Footing }
import ./grading { graded }
import ./job { Job }
import ./limits { Ratio }
import ./pad_ending { graded_to_pad }
import ./parts { Piece }
import ./proposals { can_keep, most_taken_off }
import ./search { propose }

// Her parts where they stand, with whatever drops make them a finished ramp.
pub fn regraded(job: Job, ratio: Ratio, footing: Footing) -> List<List<Piece>> {
  all = job.pieces.size
  match footing {
    :ground => finished(job, :ground, [graded(job, job.pieces, 0, ratio)])
    :pad => {
      // A pad can come up to meet her own drops, so those are tried too.
      ramps = finished(job, :pad, [all, 0].map(kept => graded_to_pad(job, job.pieces, kept, ratio)))
      if ramps.is_empty() or not can_keep(job, all, :pad) { return ramps }

      // More parts may still save some digging.
      ramps + propose(job, all, ratio, footing: :pad).ramps
    }
  }
}

fn finished(job: Job, footing: Footing, ramps: [List<Piece>?]) -> List<List<Piece>> {
  var found = List<List<Piece>>()
  for ramp in ramps {
    pieces = ramp else continue
    if footing.review(job, pieces).is_finished() and not found.has(pieces) { found.push(pieces) }
  }

  found
}

// Her ramp as it is, if it ends on the ground and so only has a pad to spare, and otherwise with
// each few pieces off its end. Pieces are never taken off just to lay a pad.
pub fn trimmed(job: Job, footing: Footing) -> List<List<Piece>> {
  if footing == :pad { return [] }

  whole = footing.review(job, job.pieces)
  if whole.is_finished() and whole.layout.drop_remaining() == 0 { return [job.pieces] }

  size = job.pieces.size
  List.filled_by(min(most_taken_off, size), i => job.pieces[..size - 1 - i])
}

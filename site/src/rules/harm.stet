// What would hurt the tenant or the fitters, said without the words of the checks. No offered
// finish does any of it.
import ./finishes { Finish, find_finishes }
import ./job { Job }
import ./layout { lay_out }
import ./limits { Limits, Ratio }
import ./parts { Piece, total_drop }
import ./promises { is_flight, obeys_slope_limits }
import ./stock { part_for }

pub proof fn does_no_harm(job: Job, ratio: Ratio, finish: Finish, index: Int) {
  require find_finishes(job, ratio).has(finish) and 0 <= index < finish.pieces.size

  spec (survey, piece) = (job.survey, finish.pieces[index])
  spec end = lay_out(survey, finish.pieces).end.at

  // She never meets a slope that's steeper than the council allows anywhere, or one at the door.
  claim any band in job.limits.bands { piece.drop() * band.ratio <= piece.length() }
  claim finish.pieces[0].drop() == 0

  // She never has to turn on a landing that's narrower than the turning circle.
  claim if piece.turn() != :straight { piece.width() >= job.limits.turning_circle }

  // There's no step left at the bottom.
  claim total_drop(finish.pieces) == survey.threshold() - survey.ground.level_at(end)

  // The fitters are never sent for a part that the depot has none of.
  claim job.stock.count(part_for(piece)) > 0

  if piece.is_section() {
    section_is_allowed(finish.pieces, job.limits, index, index, index + 1)
  }
}

// Widens a run of sections until it's a whole flight, which the limits then speak of.
proof fn section_is_allowed(pieces: [Piece], limits: Limits, index: Int, from: Int, to: Int) {
  require obeys_slope_limits(pieces, limits) and 0 <= from <= index < to <= pieces.size
  require every i in from..to { pieces[i].is_section() }
  claim any band in limits.bands { pieces[index].drop() * band.ratio <= pieces[index].length() }
  decreases pieces.size - (to - from)

  if from > 0 and pieces[from - 1].is_section() {
    section_is_allowed(pieces, limits, index, from - 1, to)
  } else if to < pieces.size and pieces[to].is_section() {
    section_is_allowed(pieces, limits, index, from, to + 1)
  } else {
    // It can't be widened any more.
    prove is_flight(pieces, from, to)
  }
}

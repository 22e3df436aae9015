// A plain search, which tries every ramp a piece at a time. It shares nothing with the real one but
// the proved checks.
import ./geometry { Turn }
import ./job { Job }
import ./landings { landing_faults }
import ./layout { Layout, lay_out }
import ./parts { Landing, Piece, Section, total_length }
import ./review { review }
import ./stock { stock_faults }
import ./way { is_unobstructed }

// The shortest ramp of up to `longest` that adds to the job's pieces and passes every check.
pub fn shortest_of_all(job: Job, ratio: Int, longest: Int) -> List<Piece>? {
  var best: List<Piece>? = none
  try_each_piece(job, ratio, job.pieces, longest, edit best)
  best
}

fn try_each_piece(job: Job, ratio: Int, before: [Piece], longest: Int, edit best: List<Piece>?) {
  for piece in every_piece {
    pieces = before + [piece]
    to_spare =
      (if best is some(rival) { total_length(rival) - 1 } else { longest }) - total_length(pieces)
    if to_spare < 0 { continue }

    layout = lay_out(job.survey, pieces)
    if is_hopeless(job, ratio, pieces, layout, to_spare) { continue }
    if sloped(job, ratio, pieces, layout.drop_remaining()) is some(ramp)
        and review(job, ramp).is_finished() {
      best = ramp
    } else {
      try_each_piece(job, ratio, pieces, longest, edit best)
    }
  }
}

pub const every_piece: List<Piece> = Section.all.map(section => Piece.section(section, 0))
  + Landing.all.flat_map(landing => Turn.all.map(turn => Piece.landing(landing, turn)))

// No more pieces, and no choice of drops, could put these right.
fn is_hopeless(job: Job, ratio: Int, pieces: [Piece], layout: Layout, to_spare: Int) -> Bool {
  last = pieces.size - 1
  sloping = total_length(pieces[job.pieces.size..].filter(piece => piece.is_section())) + to_spare
  job.survey.ground.levels.all(level => level < layout.deck - sloping / ratio)
    or not is_unobstructed(job.survey, layout.placed[..last], layout.placed[last].area())
    or not landing_faults(pieces, job.survey.door, job.survey.shift, job.limits).is_empty()
    or not stock_faults(pieces, [], job.stock).is_empty()
}

// Drops as late as it can, which keeps the deck as far out of the ground as any drops could.
fn sloped(job: Job, ratio: Int, pieces: [Piece], to_lose: Int) -> List<Piece>? {
  if to_lose < 0 { return none }

  var ramp: List<Piece> = pieces
  var left = to_lose
  for index in reverse job.pieces.size..ramp.size {
    if not ramp[index].is_section() { continue }

    flight = flight_around(ramp, index)
    bands = job.limits.bands.filter(band => total_length(flight) <= band.longest)
    steepest = max(ratio, try bands.map(band => band.ratio).min())
    allowed = job.limits.flight_drop - flight.sum(piece => piece.drop())
    drop = max(0, min(left, min(allowed, ramp[index].length() / steepest)))
    ramp[index] = ramp[index].with_drop(drop)
    left -= drop
  }

  if left == 0 { ramp } else { none }
}

fn flight_around(pieces: [Piece], index: Int) -> List<Piece> {
  var from = index, to = index
  while from > 0 and pieces[from - 1].is_section() { from -= 1 }
  while to < pieces.size and pieces[to].is_section() { to += 1 }
  pieces[from..to]
}

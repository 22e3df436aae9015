// Chooses each section's drop, in whole millimetres.
import ./job { Job }
import ./layout { lay_out }
import ./levels { Levels }
import ./limits { Limits, Ratio }
import ./parts { Drop, Piece, Section, total_drop, total_length }
import ./slopes { flight_from }

// An even slope is the easiest ride, but dropping late keeps the deck higher over a hump.
pub type Spread = even | late

// Splits `total` in proportion to the capacities. What rounding takes from one share is carried to
// the next, so not a millimetre is lost.
pub fn share_out(total: Int, capacities: [Drop]) -> List<Drop> {
  require 0 <= total <= capacities.sum()
  claim result.sum() == total
  claim result.size == capacities.size
  claim every i in 0..result.size { result[i] <= capacities[i] }

  whole = capacities.sum()
  if total == whole { return capacities }

  var shares = List<Drop>(), carry = 0
  for i, capacity in capacities {
    invariant 0 <= carry < whole and shares.sum() * whole + carry == total * capacities[..i].sum()

    due = total * capacity + carry
    shares.push(due / whole)
    carry = due % whole
  }

  shares
}

// Fills the last capacity first.
fn share_out_late(total: Int, capacities: [Drop]) -> List<Drop> {
  List.filled_by(capacities.size, i => (total - capacities[i + 1..].sum()).clamp(0, capacities[i]))
}

// The most that each piece after the first `kept` may drop, if none is to be steeper than 1 in
// `ratio` or than the limits allow.
fn capacities(pieces: [Piece], kept: Size, limits: Limits, ratio: Ratio) -> List<Drop> {
  var most = List<Drop>.filled(pieces.size, 0)
  for index in 0..pieces.size {
    flight = flight_from(pieces, index) else continue
    steepest = limits.steepest_for(total_length(pieces[flight.from..flight.to])) else continue
    first = min(max(flight.from, kept), flight.to)
    by_slope: List<Drop> =
      pieces[first..flight.to].map(piece => piece.length() / max(steepest, ratio))
    allowed = max(0, limits.flight_drop - total_drop(pieces[flight.from..first]))
    for i, drop in share_out(min(allowed, by_slope.sum()), by_slope) { most[first + i] = drop }
  }

  most
}

// The levels at which the ramp can end, if its first `kept` pieces are left alone.
pub fn foot_levels(job: Job, pieces: [Piece], kept: Size, ratio: Ratio) -> Levels {
  require kept <= pieces.size

  high = job.survey.threshold() - total_drop(pieces[..kept])
  Levels { low: high - capacities(pieces, kept, job.limits, ratio).sum(), high }
}

// Leaves the first `kept` pieces alone, and slopes the rest so that the ramp just meets the ground,
// or the pad if there is one. Returns none if they can't drop that far, or would have to climb.
pub fn graded(
  job: Job,
  pieces: [Piece],
  kept: Size,
  ratio: Ratio,
  spread: Spread = :even,
) -> List<Piece>? {
  require kept <= pieces.size

  layout = lay_out(job.survey, pieces, pad: job.pad())
  to_lose = layout.threshold - total_drop(pieces[..kept]) - layout.surface()
  most = capacities(pieces, kept, job.limits, ratio)
  if not (0 <= to_lose <= most.sum()) { return none }

  drops = if spread == :even { share_out(to_lose, most) } else { share_out_late(to_lose, most) }
  List.filled_by(pieces.size, i => if i < kept { pieces[i] } else { pieces[i].with_drop(drops[i]) })
}

// A section to snap on by hand. It slopes at 1 in `ratio`, or less steeply if its flight's limit
// says so or it would otherwise go into the ground or below the pad.
pub fn next_section(job: Job, section: Section, ratio: Ratio) -> Piece {
  pieces = job.pieces + [Piece.section(section, 0)]
  steepest = job.limits.steepest_for(total_length(open_flight(pieces))) else ratio
  layout = lay_out(job.survey, pieces, pad: job.pad())
  to_ground = layout.deck - max(layout.ground, layout.surface())
  :section(section, to_ground.clamp(0, section.length / max(steepest, ratio)))
}

// The sections after the last landing.
pub fn open_flight(pieces: [Piece]) -> [Piece] {
  if pieces.find_last_where(piece => not piece.is_section()) is some(last) {
    pieces[last + 1..]
  } else {
    pieces
  }
}

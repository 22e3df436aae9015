// Checks each flight against the limits on its slope, its length and its drop.
import ./fault { Fault, Flight }
import ./limits { Limits }
import ./parts { Piece, total_drop, total_length }
import ./promises { is_allowed_flight, is_flight, obeys_slope_limits }

// The flight that starts at this piece, if one does.
pub fn flight_from(pieces: [Piece], from: Size) -> Flight? {
  require from < pieces.size
  claim if result is some(flight) { flight.from == from and is_flight(pieces, from, flight.to) }
  claim every to in from + 1..=pieces.size {
    if is_flight(pieces, from, to) { result == Flight { from, to } }
  }

  if not pieces[from].is_section() or (from > 0 and pieces[from - 1].is_section()) { return none }
  var to = from + 1
  while to < pieces.size and pieces[to].is_section() { to += 1 }
  Flight { from, to }
}

pub fn slope_faults(pieces: [Piece], limits: Limits) -> List<Fault> {
  claim result.is_empty() == obeys_slope_limits(pieces, limits)

  var faults = List<Fault>()
  for from in 0..pieces.size {
    if flight_from(pieces, from) is some(flight) {
      faults.append(flight_faults(pieces, flight, limits))
    }
  }

  faults
}

fn flight_faults(pieces: [Piece], flight: Flight, limits: Limits) -> List<Fault> {
  require flight.from < flight.to <= pieces.size
  claim result.is_empty() == is_allowed_flight(pieces[flight.from..flight.to], limits)

  sections = pieces[flight.from..flight.to]
  (length, drop) = (total_length(sections), total_drop(sections))
  steepest = limits.steepest_for(length) else return [:flight_too_long(flight, length)]

  var faults = List<Fault>()
  for i, section in sections {
    invariant faults.is_empty()
      == sections[..i].all(done => done.drop() * steepest <= done.length())

    if section.drop() * steepest > section.length() {
      faults.push(:too_steep(flight.from + i, steepest))
    }
  }

  if drop > limits.flight_drop { faults.push(:flight_drops_too_far(flight, drop)) }
  faults
}

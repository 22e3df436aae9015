// Checks the landings for their length, the door's swing and room to turn.
import ./fault { Fault }
import ./limits { Limits }
import ./parts { Piece }
import ./promises { is_allowed_landing, level_length, obeys_landing_limits }
import ./survey { Door }

pub fn landing_faults(pieces: [Piece], door: Door, limits: Limits) -> List<Fault> {
  claim result.is_empty() == obeys_landing_limits(pieces, door, limits)

  var faults = List<Fault>()
  if pieces.first() is some(:section(_, _)) { faults.push(:no_top_landing) }
  for index in 0..pieces.size {
    if landing_fault(pieces, index, door, limits) is some(fault) { faults.push(fault) }
  }

  faults
}

fn landing_fault(pieces: [Piece], index: Size, door: Door, limits: Limits) -> Fault? {
  require index < pieces.size
  claim (result is none) == is_allowed_landing(pieces, door, limits, index)

  :landing(landing, turn) = pieces[index] else return none
  turns = turn != :straight

  // Landings in a line count as one, which is judged where it ends.
  if not turns and pieces.get(index + 1) is not some(:section(_, _)) { return none }

  room = min(landing.width, landing.length)
  if turns and room < limits.turning_circle { return :no_room_to_turn(index, room) }

  (length, swept) = line_of_landings(pieces, index, door)
  needed = if turns {
    max(limits.landing_length, limits.turning_circle)
  } else {
    limits.landing_length
  }

  if length < needed { return :landing_too_short(index, length) }
  if length - swept < needed { return :door_swings_over(index, length - swept, needed) }
  none
}

// The length of the line of landings that ends at `index`, and how much of it the door sweeps.
fn line_of_landings(pieces: [Piece], index: Size, door: Door) -> (Int, Int) {
  require index < pieces.size
  claim result.1 >= 0 and result.0 - result.1 == level_length(pieces, door, index)

  var first = index, length = pieces[index].length()
  while first > 0 and pieces[first - 1] is :landing(_, :straight) {
    invariant first <= index
    invariant level_length(pieces, door, index)
      == level_length(pieces, door, first) + length - pieces[first].length()

    first -= 1
    length += pieces[first].length()
  }

  (length, if first == 0 { door.reach() } else { 0 })
}

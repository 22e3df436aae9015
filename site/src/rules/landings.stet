// Checks the landings for their length, the doorway, the door's swing and room to turn.
import ./fault { Fault }
import ./limits { Limits }
import ./parts { Landing, Piece }
import ./promises {
  has_allowed_ending, is_allowed_landing, level_length, obeys_landing_limits, spans_doorway,
}
import ./survey { Door, Shift, Survey }

pub fn landing_faults(pieces: [Piece], door: Door, shift: Shift, limits: Limits) -> List<Fault> {
  claim result.is_empty() == obeys_landing_limits(pieces, door, shift, limits)

  var faults = List<Fault>()
  if pieces.first() is some(:section(_, _)) { faults.push(:no_top_landing) }
  for index in 0..pieces.size { faults.append(faults_at(pieces, index, door, shift, limits)) }

  faults
}

pub fn faults_at(
  pieces: [Piece],
  index: Size,
  door: Door,
  shift: Shift,
  limits: Limits,
) -> List<Fault> {
  require index < pieces.size
  claim result.is_empty() == is_allowed_landing(pieces, door, shift, limits, index)

  :landing(landing, turn) = pieces[index] else return []
  turns = turn != :straight
  starts_down = pieces.get(index + 1) is some(:section(_, _))

  var faults = List<Fault>()
  gap = shift.abs() - door.furthest_shift(landing.width)
  if index == 0 and gap > 0 { faults.push(:doorway_uncovered(gap)) }

  // Landings in a line count as one, which is judged where it ends.
  if not turns and not starts_down { return faults }

  (length, swept) = line_of_landings(pieces, index, door)
  if length < limits.landing_length {
    faults.push(:landing_too_short(index, length))
  } else if turns and starts_down and landing.width < limits.landing_length {
    faults.push(:landing_too_narrow(index, landing.width))
  }

  room = min(landing.width, landing.length)
  if turns and room < limits.turning_circle { faults.push(:no_room_to_turn(index, room)) }

  needed = max(limits.landing_length, if turns { limits.turning_circle } else { 0 })
  if swept > 0 and length - swept < needed {
    faults.push(:door_swings_over(index, length - swept, needed))
  }

  faults
}

// With no shift, the ramp starts at the middle of the door, and any landing spans any doorway.
pub proof fn unshifted_is_centred(survey: Survey, landing: Landing) {
  require survey.shift == 0
  claim survey.ramp_start() == survey.door.pose()
  claim spans_doorway(landing, survey.door, survey.shift)
}

// This is for a ramp that's on the ground. Until then, its last landing may still be added to.
pub fn ending_faults(pieces: [Piece], door: Door, limits: Limits) -> List<Fault> {
  claim result.is_empty() == has_allowed_ending(pieces, door, limits)

  some(:landing(landing, turn)) = pieces.last() else return []
  last = pieces.size - 1
  (length, swept) = line_of_landings(pieces, last, door)
  level = if turn == :straight { length - swept } else { landing.width }
  if level < limits.landing_length { [:last_landing_too_short(last, level)] } else { [] }
}

// The length of the line of landings that ends at `index`, and how much of it the door sweeps.
fn line_of_landings(pieces: [Piece], index: Size, door: Door) -> (Int, Int) {
  require index < pieces.size
  claim result.0 >= pieces[index].length()
  claim result.1 >= 0 and result.0 - result.1 == level_length(pieces, door, index)

  var first = index, length = pieces[index].length()
  while first > 0 and pieces[first - 1] is :landing(_, :straight) {
    invariant level_length(pieces, door, index)
      == level_length(pieces, door, first) + length - pieces[first].length()

    first -= 1
    length += pieces[first].length()
  }

  (length, if first == 0 { door.reach() } else { 0 })
}

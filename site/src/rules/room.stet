// Checks that each piece has room to stand: inside the fences, clear of everything else, and above
// the ground.
import ./fault { Fault }
import ./geometry { Point }
import ./ground { Ground }
import ./layout { Placed }
import ./places { ahead_of, excess, is_above_ground, is_in, is_shallow, is_under }
import ./promises { fits_the_yard, has_room }
import ./surface { Quarter, quarter }
import ./survey { Survey }

part proofs/room

pub fn room_faults(survey: Survey, ramp: [Placed], lip: Int) -> List<Fault> {
  claim result.is_empty() == fits_the_yard(survey, ramp, lip)

  var faults = List<Fault>()
  for index, placed in ramp {
    if room_fault(survey, ramp[..index], placed, lip) is some(fault) { faults.push(fault) }
  }

  faults
}

// The first reason why `placed` can't follow the `earlier` pieces.
pub fn room_fault(survey: Survey, earlier: [Placed], placed: Placed, lip: Int) -> Fault? {
  claim (result is none) == has_room(survey, earlier, placed, lip)

  (index, area) = (earlier.size, placed.area())
  if not survey.ground.area().contains(area) { return :outside_yard(index) }
  if survey.obstacles.find_where(obstacle => obstacle.area().overlaps(area)) is some(obstacle) {
    return :hits_obstacle(index, obstacle)
  }

  if earlier.find_where(other => other.area().overlaps(area)) is some(other) {
    return :crosses(index, other)
  }

  if survey.gate_sweep() is some(sweep) and sweep.overlaps(area) { return :blocks_gate(index) }

  depth = depth_in_ground(survey.ground, placed)
  if depth > lip { return :in_the_ground(index, depth) }

  proof nine_points_are_enough(survey.ground, placed, lip)
  none
}

// How far the ground rises above the deck. It's negative if the deck is clear of the ground.
pub fn depth_in_ground(ground: Ground, placed: Placed) -> Int {
  depths =
    ground.key_points(placed.area()).map(point => ground.level_at(point) - placed.deck_at(point))
  depths.max() else panic("an area has nine key points")
}

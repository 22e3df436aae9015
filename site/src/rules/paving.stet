// Checks a pad, and a path that's laid from it to the gate.
import ./arrival { has_room_at_foot, lip_along }
import ./fault { Fault }
import ./geometry { Point, Pose }
import ./layout { Placed }
import ./limits { Limits }
import ./parts { ramp_width }
import ./slab { Slab }
import ./survey { Survey }
import ./way { Way, gateway, is_unobstructed, swathe }

// There's a slab for each stretch of the way.
pub data LaidPath { way: Way, slabs: List<Slab> }

pub fn pad_at(foot: Pose, limits: Limits, level: Int) -> Slab {
  width = max(ramp_width, limits.turning_circle)
  Slab { entry: foot, width, run: max(width, limits.landing_length), start: level, end: level }
}

pub fn pad_faults(survey: Survey, limits: Limits, ramp: [Placed], pad: Slab) -> List<Fault> {
  if not has_room_at_foot(survey, ramp, pad.area()) { return [:no_room_at_foot] }

  (dig, fill) = pad.most_dig_and_fill(survey.ground)
  var faults = List<Fault>()
  if dig > limits.deepest_dig { faults.push(:pad_dug_too_deep(dig)) }
  if fill > limits.highest_fill { faults.push(:pad_filled_too_high(fill)) }
  faults
}

// Every path ends on the same square inside the gate, so no ramp or route can put these right.
pub fn last_square_faults(survey: Survey, limits: Limits) -> List<Fault> {
  var faults = List<Fault>()
  lip = lip_at_gate(survey, limits)
  if lip > limits.lip { faults.push(:lip_at_gate(lip)) }

  (level, side) = (survey.gate_level(), 2 * limits.path_width.ceil_div(2))
  square = Slab { entry: survey.gate_pose(), width: side, run: side, start: level, end: level }
  (dig, fill) = square.most_dig_and_fill(survey.ground)
  if dig > limits.deepest_dig { faults.push(:gate_dug_too_deep(dig)) }
  if fill > limits.highest_fill { faults.push(:gate_filled_too_high(fill)) }
  faults
}

// How far the ground at the fence misses the end of a laid path.
fn lip_at_gate(survey: Survey, limits: Limits) -> Int {
  lip_along(survey.ground, survey.gate_pose().area_ahead(0, limits.path_width), survey.gate_level())
}

pub fn is_laid_well(
  survey: Survey,
  limits: Limits,
  ramp: [Placed],
  pad: Slab,
  path: LaidPath,
) -> Bool {
  (corners, slabs) = (path.way.points, path.slabs)
  stop = gateway(survey, limits)
  last = slabs.last() else return false
  if corners.size != slabs.size + 1 or corners[0] != pad.area().centre() or corners.last() != stop {
    return false
  }

  for i, slab in slabs {
    if not is_good_stretch(survey, limits, ramp, slab, corners[i], corners[i + 1]) { return false }
  }

  slabs.all(
    slab => slab.is_flush_with(pad)
      and slabs.all(other => other == slab or slab.is_flush_with(other))
  ) and last.level_over(swathe(stop, stop, limits)) == survey.gate_level()
}

fn is_good_stretch(
  survey: Survey,
  limits: Limits,
  ramp: [Placed],
  slab: Slab,
  from: Point,
  to: Point,
) -> Bool {
  half = limits.path_width.ceil_div(2)
  slab.entry.offset(half) == from
    and slab.entry.offset(slab.length() - half) == to
    and slab.area() == swathe(from, to, limits)
    and is_unobstructed(survey, ramp, slab.area())
    and (slab.end - slab.start).abs() * limits.ground_ratio <= slab.run
    and slab.is_within(survey.ground, limits)
}

// Checks a pad, and a path that's laid from it to the gate.
import ./arrival { foot_area, has_room_at_foot, lip_along }
import ./fault { Fault }
import ./geometry { Point, Pose }
import ./ground { stays_between_key_points }
import ./layout { Placed }
import ./limits { Limits }
import ./places { is_all_worked_within, is_in_strip }
import ./promises {
  has_usable_gate, is_laid_path, is_laid_stretch, is_open, lets_the_gate_open, meets_the_street,
}
import ./slab { Slab }
import ./survey { Survey }
import ./way { Way, gateway, is_unobstructed, swathe }

const most_bends = 2

// There's a slab for each stretch of the way.
pub data LaidPath { way: Way, slabs: List<Slab> }

pub fn pad_at(foot: Pose, limits: Limits, level: Int) -> Slab {
  claim result.area() == foot_area(foot, limits) and result.start == level == result.end

  area = foot_area(foot, limits)
  (left, right) = foot.turn(:right).extent_of(area)
  Slab { entry: foot, width: right - left, run: foot.extent_of(area).1, start: level, end: level }
}

pub fn pad_faults(survey: Survey, limits: Limits, ramp: [Placed], pad: Slab) -> List<Fault> {
  claim if result.is_empty() {
    is_open(survey, ramp, pad.area())
      and lets_the_gate_open(survey, pad.area())
      and is_all_worked_within(survey.ground, pad, limits.deepest_dig, limits.highest_fill)
  }

  if not has_room_at_foot(survey, ramp, pad.area()) { return [:no_room_at_foot] }

  (dig, fill) = pad.most_dig_and_fill(survey.ground)
  var faults = List<Fault>()
  if dig > limits.deepest_dig { faults.push(:pad_dug_too_deep(dig)) }
  if fill > limits.highest_fill { faults.push(:pad_filled_too_high(fill)) }
  faults
}

// Every path ends on the same square inside the gate, so no ramp or route can put these right.
pub fn last_square_faults(survey: Survey, limits: Limits) -> List<Fault> {
  claim if result.is_empty() and has_usable_gate(survey, limits) {
    meets_the_street(survey, limits)
  }

  var faults = List<Fault>()
  lip = lip_at_gate(survey, limits)
  if lip > limits.lip { faults.push(:lip_at_gate(lip)) }

  (level, side) = (survey.gate_level(), 2 * limits.path_width.ceil_div(2))
  square = Slab { entry: survey.gate_pose(), width: side, run: side, start: level, end: level }
  (dig, fill) = square.most_dig_and_fill(survey.ground)
  if dig > limits.deepest_dig { faults.push(:gate_dug_too_deep(dig)) }
  if fill > limits.highest_fill { faults.push(:gate_filled_too_high(fill)) }
  faults
}

// How far the ground at the fence misses the end of a laid path.
fn lip_at_gate(survey: Survey, limits: Limits) -> Int {
  claim if result <= limits.lip and has_usable_gate(survey, limits) {
    meets_the_street(survey, limits)
  }

  (edge, level) = (survey.gate_pose().area_ahead(0, limits.path_width), survey.gate_level())
  lip = lip_along(survey.ground, edge, level)
  prove every point: Point {
    if has_usable_gate(survey, limits)
        and is_in_strip(survey.gate_pose(), 0, limits.path_width, point) {
      -lip <= level - survey.ground.level_at(point) <= lip
    }
  } by {
    stays_between_key_points(survey.ground, edge, point, level - lip, level + lip)
  }

  lip
}

pub fn is_laid_well(
  survey: Survey,
  limits: Limits,
  ramp: [Placed],
  pad: Slab,
  path: LaidPath,
) -> Bool {
  claim if result {
    is_laid_path(survey, limits, ramp, pad, path.way.points, path.slabs)
  }

  (corners, slabs) = (path.way.points, path.slabs)
  stop = gateway(survey, limits)
  last = slabs.last() else return false
  if corners.size != slabs.size + 1 or slabs.size > most_bends + 1 { return false }
  if corners[0] != pad.area().centre() or corners.last() != stop { return false }

  for i, slab in slabs {
    if not is_good_stretch(survey, limits, ramp, slab, corners[i], corners[i + 1]) { return false }
  }

  slabs.all(
    slab => slab.is_flush_with(pad)
      and slabs.all(other => other == slab or slab.is_flush_with(other))
  ) and last.level_over(swathe(stop, stop, limits)) == survey.gate_level()
}

fn is_good_stretch(
  survey: Survey,
  limits: Limits,
  ramp: [Placed],
  slab: Slab,
  from: Point,
  to: Point,
) -> Bool {
  claim if result { is_laid_stretch(survey, limits, ramp, slab, from, to) }

  half = limits.path_width.ceil_div(2)
  slab.entry.offset(half) == from
    and slab.entry.offset(slab.length() - half) == to
    and slab.area() == swathe(from, to, limits)
    and is_unobstructed(survey, ramp, slab.area())
    and (slab.end - slab.start).abs() * limits.ground_ratio <= slab.run
    and slab.is_within(survey.ground, limits)
}

// Checks what happens once the ramp is down: rolling off its foot, and getting to the gate.
import ./fault { Fault }
import ./geometry { Area, Point, Pose }
import ./ground { Ground, stays_between_key_points }
import ./layout { Layout, Placed }
import ./limits { Limits }
import ./parts { Landing, ramp_width, widest_landing }
import ./paving { last_square_faults }
import ./places { is_in, is_in_strip, right_of }
import ./promises {
  has_landing_at_foot, has_usable_gate, is_sound_site, meets_the_ground, meets_the_street,
  spans_doorway,
}
import ./survey { Survey }
import ./way { gateway, is_unobstructed, swathe }

part proofs/arrival

// The ground beyond the foot is the last landing, and a wheelchair has to be able to turn there.
pub fn foot_area(foot: Pose, limits: Limits) -> Area {
  spec across = max(ramp_width, limits.turning_circle)
  claim every point: Point {
    is_in(result, point) == is_in_strip(foot, max(across, limits.landing_length), across, point)
  }

  width = max(ramp_width, limits.turning_circle)
  foot.area_ahead(max(width, limits.landing_length), width)
}

// The largest gap between a level edge and the ground.
pub fn lip_along(ground: Ground, edge: Area, level: Int) -> Int {
  gaps = ground.key_points(edge).map(point => (level - ground.level_at(point)).abs())
  gaps.max() else panic("an area has nine key points")
}

pub fn foot_faults(survey: Survey, limits: Limits, layout: Layout) -> List<Fault> {
  claim result.is_empty() == has_landing_at_foot(survey, limits, layout)

  var faults = List<Fault>()
  lip = lip_along(survey.ground, layout.end.area_ahead(0, ramp_width), layout.deck)
  proof key_points_decide(survey.ground, layout, limits.lip)
  if lip > limits.lip { faults.push(:lip_at_foot(lip)) }

  area = foot_area(layout.end, limits)
  if not has_room_at_foot(survey, layout.placed, area) {
    faults.push(:no_room_at_foot)
  } else if not survey.ground.is_gentle(area, limits.ground_ratio) {
    faults.push(:steep_at_foot)
  }

  faults
}

pub fn has_room_at_foot(survey: Survey, ramp: [Placed], area: Area) -> Bool {
  is_swept = survey.gate_sweep() is some(sweep) and sweep.overlaps(area)
  not is_swept and is_unobstructed(survey, ramp, area)
}

// What's wrong with the site itself or the shift, which no ramp could put right.
pub fn site_faults(survey: Survey, limits: Limits, has_pad: Bool) -> List<Fault> {
  claim if result.is_empty() { has_usable_gate(survey, limits) }
  claim if result.is_empty() and has_pad { meets_the_street(survey, limits) }
  claim if not has_pad { result.is_empty() == is_sound_site(survey, limits) }

  (yard, door, gate) = (survey.ground.area(), survey.door, survey.gate)
  var faults = List<Fault>()
  if not yard.contains(door.pose().area_ahead(0, door.width)) { faults.push(:door_off_wall) }

  furthest = door.furthest_shift(widest_landing)
  if survey.shift.abs() > furthest { faults.push(:shifted_too_far(furthest)) }

  stop = gateway(survey, limits)
  standing = swathe(stop, stop, limits)
  if not yard.contains(survey.gate_pose().area_ahead(0, gate.width)) {
    faults.push(:gate_off_fence)
  } else if gate.width < limits.path_width {
    faults.push(:gate_too_narrow)
  } else if not is_unobstructed(survey, [], standing) {
    faults.push(:gate_obstructed)
  } else if has_pad {
    faults.append(last_square_faults(survey, limits))
  } else if not survey.ground.is_gentle(standing, limits.ground_ratio) {
    faults.push(:steep_at_gate)
  }

  faults
}

// A shift is only ruled out if no landing would do.
pub proof fn widest_shifts_furthest(survey: Survey, landing: Landing) {
  require spans_doorway(landing, survey.door, survey.shift)
  claim survey.shift.abs() <= survey.door.furthest_shift(widest_landing)
}

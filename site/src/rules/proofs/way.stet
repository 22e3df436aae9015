// Why a run of ways can be ruled out together.
part of way

spec fn is_clear_at(
  survey: Survey,
  limits: Limits,
  ramp: [Placed],
  from: Point,
  axis: Axis,
  at: Int,
) -> Bool {
  to = gateway(survey, limits)
  match axis {
    :x => is_clear_way(survey, limits, ramp, from, [
      from,
      Point { ..from, x: at },
      Point { ..to, x: at },
      to,
    ])
    :y => is_clear_way(survey, limits, ramp, from, [
      from,
      Point { ..from, y: at },
      Point { ..to, y: at },
      to,
    ])
  }
}

// A clear way stays in the yard.
proof fn one_is_enough(
  survey: Survey,
  limits: Limits,
  ramp: [Placed],
  from: Point,
  axis: Axis,
  at: Int,
) {
  require is_clear_at(survey, limits, ramp, from, axis, at)

  spec bend = if axis == :x { Point { ..from, x: at } } else { Point { ..from, y: at } }

  require swathe(from, bend, limits) returns _

  claim has_clear_way(survey, limits, ramp, from)

  prove 0 <= at <= if axis == :x { survey.ground.width } else { survey.ground.depth }
}

// A way between two others covers whatever they share.
proof fn is_ruled_out(
  survey: Survey,
  limits: Limits,
  ramp: [Placed],
  from: Point,
  to: Point,
  axis: Axis,
  start: Int,
  end: Int,
  at: Int,
  corner: Size,
  shared: Area,
) {
  require to == gateway(survey, limits)
    and 1 <= corner < 4
    and min(start, end) <= at <= max(start, end)
  require is_part_of(way_through(from, to, axis, start).stretch(corner, limits), shared)
  require is_part_of(way_through(from, to, axis, end).stretch(corner, limits), shared)
  require not (is_open(survey, ramp, shared)
    and is_nowhere_steep(survey.ground, shared, limits.ground_ratio))
  claim not is_clear_at(survey, limits, ramp, from, axis, at)

  spec stretch = way_through(from, to, axis, at).stretch(corner, limits)
  part_is_good(survey, limits, ramp, stretch, shared)
}

spec fn is_part_of(whole: Area, part: Area) -> Bool {
  whole.left <= part.left <= part.right <= whole.right
    and whole.near <= part.near <= part.far <= whole.far
}

// Any part of open, gentle ground is open and gentle.
proof fn part_is_good(survey: Survey, limits: Limits, ramp: [Placed], whole: Area, part: Area) {
  require is_part_of(whole, part)
  claim if is_open(survey, ramp, whole) { is_open(survey, ramp, part) }
  claim if is_nowhere_steep(survey.ground, whole, limits.ground_ratio) {
    is_nowhere_steep(survey.ground, part, limits.ground_ratio)
  }
}

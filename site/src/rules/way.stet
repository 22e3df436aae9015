// The way over the ground from the foot of the ramp to the gate.
import ./geometry { Area, Point }
import ./layout { Placed }
import ./limits { Limits }
import ./places { along_from_gate, in_from_gate, is_beside, is_in }
import ./promises { has_clear_way, is_clear_way, is_open }
import ./surface { is_nowhere_steep, quarter }
import ./survey { Survey }

part proofs/way

// The corners of a path's centre line. Each stretch runs along the house or away from it.
pub data Way { points: List<Point> }

pub fn Way.length(self) -> Int {
  var length = 0
  for i in 1..@points.size {
    length += (@points[i].x - @points[i - 1].x).abs() + (@points[i].y - @points[i - 1].y).abs()
  }

  length
}

// The ground that a wheelchair covers between two corners of a path.
pub fn swathe(from: Point, to: Point, limits: Limits) -> Area {
  claim every point: Point {
    is_in(result, point) == is_beside(from, to, limits.path_width, point)
  }

  Area.between(from, to).grown(limits.path_width.ceil_div(2))
}

// Where a wheelchair stands, just inside the gate.
pub fn gateway(survey: Survey, limits: Limits) -> Point {
  claim along_from_gate(survey, result) == 0
  claim 0 <= 2 * in_from_gate(survey, result) - limits.path_width <= 1

  survey.gate_pose().offset(limits.path_width.ceil_div(2))
}

pub fn is_unobstructed(survey: Survey, ramp: [Placed], area: Area) -> Bool {
  survey.ground.area().contains(area)
    and not survey.obstacles.any(obstacle => obstacle.area().overlaps(area))
    and not ramp.any(placed => placed.area().overlaps(area))
}

// Finds a short way with no more than two bends. One that's in line with an end, or runs beside
// something, is easier to follow than one that skirts a steep patch.
pub fn find_way(survey: Survey, limits: Limits, ramp: [Placed], from: Point) -> Way? {
  claim if result is some(way) { is_clear_way(survey, limits, ramp, from, way.points) }
  claim (result is not none) == has_clear_way(survey, limits, ramp, from)

  to = gateway(survey, limits)
  shortest = try shortest_way(survey, limits, ramp, from)
  ways_to_try(survey, limits, ramp, from, to).first_where(way => {
    way.points.first() == from
      and way.points.last() == to
      and is_passable(survey, limits, ramp, way)
  }) else shortest
}

// Steep ground can end anywhere, so this looks from the start toward each side of the yard.
fn shortest_way(survey: Survey, limits: Limits, ramp: [Placed], from: Point) -> Way? {
  claim if result is some(way) { is_clear_way(survey, limits, ramp, from, way.points) }
  claim (result is not none) == has_clear_way(survey, limits, ramp, from)

  left = first_clear(survey, limits, ramp, from, :x, from.x, 0)
  right = first_clear(survey, limits, ramp, from, :x, from.x, survey.ground.width)
  near = first_clear(survey, limits, ramp, from, :y, from.y, 0)
  far = first_clear(survey, limits, ramp, from, :y, from.y, survey.ground.depth)
  shorter(shorter(left, right), shorter(near, far))
}

fn shorter(take first: Way?, take second: Way?) -> Way? {
  way = first else return second
  if second is some(other) and other.length() < way.length() { other } else { way }
}

type Axis = x | y

// A way with two bends is fixed by where its middle stretch runs.
fn way_through(from: Point, to: Point, axis: Axis, at: Int) -> Way {
  match axis {
    :x => Way { points: [from, Point { ..from, x: at }, Point { ..to, x: at }, to] }
    :y => Way { points: [from, Point { ..from, y: at }, Point { ..to, y: at }, to] }
  }
}

// The first way that's clear, as its middle stretch moves from `start` to `end` a millimetre at a
// time. Each of those covers whatever ground the two outer ones share, so if that's no good, none
// needs to be tried.
fn first_clear(
  survey: Survey,
  limits: Limits,
  ramp: [Placed],
  from: Point,
  axis: Axis,
  start: Int,
  end: Int,
) -> Way? {
  claim if result is some(way) {
    is_clear_way(survey, limits, ramp, from, way.points)
      and has_clear_way(survey, limits, ramp, from)
  } else {
    every at in min(start, end)..=max(start, end) {
      not is_clear_at(survey, limits, ramp, from, axis, at)
    }
  }

  to = gateway(survey, limits)
  (first, last) = (way_through(from, to, axis, start), way_through(from, to, axis, end))
  if start == end {
    if not is_passable(survey, limits, ramp, first) { return none }
    proof one_is_enough(survey, limits, ramp, from, axis, start)
    return first
  }

  for corner in 1..4 {
    shared = first.stretch(corner, limits).shared_with(last.stretch(corner, limits)) else continue
    if not is_good_ground(survey, limits, ramp, shared) {
      prove every at in min(start, end)..=max(start, end) {
        not is_clear_at(survey, limits, ramp, from, axis, at)
      } by {
        is_ruled_out(survey, limits, ramp, from, to, axis, start, end, at, corner, shared)
      }

      return none
    }
  }

  middle = start + (end - start) / 2
  next = if start < end { middle + 1 } else { middle - 1 }
  first_clear(survey, limits, ramp, from, axis, start, middle)
    else first_clear(survey, limits, ramp, from, axis, next, end)
}

// The ground that's covered on the way to this corner.
pub fn Way.stretch(self, corner: Size, limits: Limits) -> Area {
  swathe(@points[corner - 1], @points[corner], limits)
}

fn is_passable(survey: Survey, limits: Limits, ramp: [Placed], way: Way) -> Bool {
  for i in 1..way.points.size {
    if not is_good_ground(survey, limits, ramp, way.stretch(i, limits)) { return false }
  }

  true
}

fn is_good_ground(survey: Survey, limits: Limits, ramp: [Placed], area: Area) -> Bool {
  claim if area.left <= area.right and area.near <= area.far {
    result
      == (is_open(survey, ramp, area)
        and is_nowhere_steep(survey.ground, area, limits.ground_ratio))
  }

  is_unobstructed(survey, ramp, area) and survey.ground.is_gentle(area, limits.ground_ratio)
}

// The ways whose middle stretch is in line with an end, close beside something that may be in the
// way, or through one of the `more` points. The shortest come first.
pub fn ways_to_try(
  survey: Survey,
  limits: Limits,
  ramp: [Placed],
  from: Point,
  to: Point,
  more: [Point] = [],
) -> List<Way> {
  // The ground's slope changes at the lines of pegs that cross in the middle of the yard. A way
  // just beside one of those stays off a steep quarter on its other side.
  middle = survey.ground.area().centre()
  edges = ramp.map(placed => placed.area())
    + survey.obstacles.map(obstacle => obstacle.area())
    + [Area.between(middle, middle)]

  var xs = Set.of([from.x, to.x]), ys = Set.of([from.y, to.y])
  for edge in edges {
    beside = edge.grown(limits.path_width.ceil_div(2))
    for x in [beside.left, beside.right] { xs.add(x) }
    for y in [beside.near, beside.far] { ys.add(y) }
  }

  for point in more {
    xs.add(point.x)
    ys.add(point.y)
  }

  var ways = List<Way>()
  for x in xs { ways.push(way_through(from, to, :x, x)) }
  for y in ys { ways.push(way_through(from, to, :y, y)) }
  ways.sorted_by(way => way.length())
}

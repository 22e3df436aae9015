// The way over the ground from the foot of the ramp to the gate.
import ./geometry { Area, Point }
import ./layout { Placed }
import ./limits { Limits }
import ./places { along_from_gate, in_from_gate, is_beside, is_in }
import ./promises { has_clear_way, is_clear_way }
import ./survey { Survey }

// The corners of a path's centre line. Each stretch runs along the house or away from it.
pub data Way { points: List<Point> }

pub fn Way.length(self) -> Int {
  var length = 0
  for i in 1..@points.size {
    length += (@points[i].x - @points[i - 1].x).abs() + (@points[i].y - @points[i - 1].y).abs()
  }

  length
}

// The ground that a wheelchair covers between two corners of a path.
pub fn swathe(from: Point, to: Point, limits: Limits) -> Area {
  claim result.right - result.left >= (to.x - from.x).abs() + limits.path_width
  claim result.far - result.near >= (to.y - from.y).abs() + limits.path_width
  claim every point: Point {
    is_in(result, point) == is_beside(from, to, limits.path_width, point)
  }

  Area.between(from, to).grown(limits.path_width.ceil_div(2))
}

// Where a wheelchair stands, just inside the gate.
pub fn gateway(survey: Survey, limits: Limits) -> Point {
  claim along_from_gate(survey, result) == 0
  claim 0 <= 2 * in_from_gate(survey, result) - limits.path_width <= 1

  survey.gate_pose().offset(limits.path_width.ceil_div(2))
}

pub fn is_unobstructed(survey: Survey, ramp: [Placed], area: Area) -> Bool {
  survey.ground.area().contains(area)
    and not survey.obstacles.any(obstacle => obstacle.area().overlaps(area))
    and not ramp.any(placed => placed.area().overlaps(area))
}

// Finds a short way with no more than two bends.
pub fn find_way(survey: Survey, limits: Limits, ramp: [Placed], from: Point) -> Way? {
  claim if result is some(way) { is_clear_way(survey, limits, ramp, from, way.points) }
  claim (result is not none) == has_clear_way(survey, limits, ramp, from)

  to = gateway(survey, limits)
  ways_to_try(survey, limits, ramp, from, to).first_where(way => {
    way.points.first() == from
      and way.points.last() == to
      and is_passable(survey, limits, ramp, way)
  })
}

fn is_passable(survey: Survey, limits: Limits, ramp: [Placed], way: Way) -> Bool {
  for i in 1..way.points.size {
    (from, to) = (way.points[i - 1], way.points[i])
    area = swathe(from, to, limits)
    if not is_unobstructed(survey, ramp, area) { return false }
    if not survey.ground.is_gentle(area, limits.ground_ratio) { return false }
  }

  true
}

// A way with two bends is fixed by where its middle stretch runs. That's only worth trying in line
// with an end, or close beside something that may be in the way, unless there are `more` points to
// run it through. The shortest come first.
pub fn ways_to_try(
  survey: Survey,
  limits: Limits,
  ramp: [Placed],
  from: Point,
  to: Point,
  more: [Point] = [],
) -> List<Way> {
  middle = survey.ground.area().centre()
  edges = ramp.map(placed => placed.area())
    + survey.obstacles.map(obstacle => obstacle.area())
    + [Area.between(middle, middle)]

  var xs = Set.of([from.x, to.x]), ys = Set.of([from.y, to.y])
  for edge in edges {
    beside = edge.grown(limits.path_width.ceil_div(2))
    for x in [beside.left, beside.right] { xs.add(x) }
    for y in [beside.near, beside.far] { ys.add(y) }
  }

  for point in more {
    xs.add(point.x)
    ys.add(point.y)
  }

  var ways = List<Way>()
  for x in xs {
    ways.push(Way { points: [from, Point { ..from, x }, Point { ..to, x }, to] })
  }

  for y in ys {
    ways.push(Way { points: [from, Point { ..from, y }, Point { ..to, y }, to] })
  }

  ways.sorted_by(way => way.length())
}

// Chooses the route of the path that's laid from a pad to the gate.
import ./earth { Earth }
import ./geometry { Area, Point }
import ./layout { Placed }
import ./levels { Levels, common }
import ./limits { Limits }
import ./paving { LaidPath, is_laid_well }
import ./promises { is_laid_path }
import ./route { Allowance, Route }
import ./slab { Slab }
import ./survey { Survey }
import ./way { Way, gateway, is_unobstructed, ways_to_try }

// A path may have to go out of its way, to gain length or to follow the ground. So its middle
// stretch is tried this far apart, all over the yard.
const spacing = 100

// No dig or fill is this deep.
const unlimited = 20_000

// Why there's no path. The later ones come nearer to having one.
pub type Hitch = room | steepness | dig_and_fill | dig | fill

// Finds the shortest, and of those the one with the fewest bends, and then the least earth to move.
pub fn find_path(survey: Survey, limits: Limits, ramp: [Placed], pad: Slab) -> LaidPath? {
  claim if result is some(path) {
    is_laid_path(survey, limits, ramp, pad, path.way.points, path.slabs)
  }

  shortest_paths(survey, limits, ramp, pad)
    .sorted_by(path => Earth.under(survey.ground, [pad] + path.slabs).moved())
    .first_where(path => is_laid_well(survey, limits, ramp, pad, path))
}

fn shortest_paths(survey: Survey, limits: Limits, ramp: [Placed], pad: Slab) -> List<LaidPath> {
  var paths = List<LaidPath>()
  for way in ways_from(survey, limits, ramp, pad.area()) {
    if paths.first() is some(first) and rank(first.way) < rank(way) { break }
    route = open_route(survey, limits, ramp, pad.area(), way) else continue
    if route.laid(survey, Allowance.of(limits), pad.start) is some(path) { paths.push(path) }
  }

  paths
}

// What stands in the way of the route that comes nearest.
pub fn why_no_path(survey: Survey, limits: Limits, ramp: [Placed], pad: Slab) -> Hitch {
  allowance = Allowance.of(limits)
  hitches = ways_from(survey, limits, ramp, pad.area()).map(way => {
    route = open_route(survey, limits, ramp, pad.area(), way) else return Hitch.room
    if route.most_fall() < (pad.start - survey.gate_level()).abs() { return :steepness }
    if route.laid(survey, Allowance { ..allowance, fill: unlimited }, pad.start) is not none {
      return :fill
    }

    if route.laid(survey, Allowance { ..allowance, dig: unlimited }, pad.start) is not none {
      return :dig
    }

    :dig_and_fill
  })

  hitches.max_by(hitch => Int(hitch)) else panic("there's always a way to try")
}

// The `wanted` levels at which this pad could have a path. There's a range for each route that adds
// to those before it, from the shortest, up to so many ranges.
pub fn pad_levels(
  survey: Survey,
  limits: Limits,
  ramp: [Placed],
  pad: Area,
  wanted: Levels,
  up_to: Int = Int.max_value(),
) -> List<Levels> {
  needed = least_length(survey, limits, wanted)
  var found = List<Levels>()
  for way in ways_from(survey, limits, ramp, pad) {
    if way.length() < needed { continue }
    route = open_route(survey, limits, ramp, pad, way) else continue
    if route.most_fall() * limits.ground_ratio < needed { continue }

    choices = route.choices(survey, Allowance.of(limits)) else continue
    levels = common(wanted, choices[0]) else continue
    if not found.any(earlier => common(earlier, levels) == levels) { found.push(levels) }
    if levels == wanted or found.size == up_to { break }
  }

  found
}

// A quick test of whether even a path that goes round by a fence could be gentle enough.
pub fn is_in_reach(survey: Survey, limits: Limits, pad: Area, wanted: Levels) -> Bool {
  between = Area.between(pad.centre(), gateway(survey, limits))
  to_fence = max(
    max(between.left, survey.ground.width - between.right),
    max(between.near, survey.ground.depth - between.far),
  )

  between.right - between.left + between.far - between.near + 2 * to_fence
    >= least_length(survey, limits, wanted)
}

fn least_length(survey: Survey, limits: Limits, wanted: Levels) -> Int {
  gate = survey.gate_level()
  (wanted.nearest(gate) - gate).abs() * limits.ground_ratio
}

fn open_route(survey: Survey, limits: Limits, ramp: [Placed], pad: Area, way: Way) -> Route? {
  for i in 1..way.points.size {
    if not is_unobstructed(survey, ramp, way.stretch(i, limits)) { return none }
  }

  Route.along(way, pad, limits)
}

fn rank(way: Way) -> (Int, Int) { (way.length(), way.points.size) }

fn ways_from(survey: Survey, limits: Limits, ramp: [Placed], pad: Area) -> List<Way> {
  inside = survey.ground.area().grown(-limits.path_width.ceil_div(2))
  lines = List.filled_by(max(inside.right, inside.far) / spacing, i => {
    Point {
      x: min(inside.left + i * spacing, inside.right),
      y: min(inside.near + i * spacing, inside.far),
    }
  })

  ways = ways_to_try(survey, limits, ramp, pad.centre(), gateway(survey, limits), more: lines)
  var distinct = List<Way>()
  for way in ways.map(it => straightened(it)) {
    if way.points.size == 4 or not distinct.has(way) { distinct.push(way) }
  }

  distinct.sorted_by(way => rank(way))
}

// Leaves out the corners where it doesn't turn, which would cost the path a level square.
fn straightened(way: Way) -> Way {
  var points = List<Point>()
  for point in way.points {
    if points.size >= 2 {
      (a, b) = (points[points.size - 2], points[points.size - 1])
      if a.x == b.x == point.x or a.y == b.y == point.y { _ = points.pop() }
    }

    points.push(point)
  }

  Way { points }
}

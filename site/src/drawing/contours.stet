// Shades the ground by its level. Each contour has a shape that covers all the ground below it, so
// that when they're drawn see-through, one over another, lower ground comes out darker.
import ../rules/geometry { Point }
import ../rules/ground { Ground }

// The yard is cut into this many cells each way. It's even, so that the pegs are on the cuts.
const cells = 12
const most_contours = 10

// A point in space, whose `z` is its level.
pub data Spot { x: F64, y: F64, z: F64 }

pub fn Spot.of(point: Point, level: Int) -> Spot {
  Spot { x: F64(point.x), y: F64(point.y), z: F64(level) }
}

// The spot that's this share of the way to another.
pub fn Spot.toward(self, to: Spot, share: F64) -> Spot {
  Spot { x: @x + (to.x - @x) * share, y: @y + (to.y - @y) * share, z: @z + (to.z - @z) * share }
}

pub data Contour { key level: Int, patches: List<List<Spot>> }

// The difference in level from one contour to the next.
pub fn interval(ground: Ground) -> Int {
  (lowest, highest) = extremes(ground)
  [10, 20, 50, 100, 200, 500].first_where(step => highest - lowest <= step * most_contours)
    else 1000
}

pub fn extremes(ground: Ground) -> (Int, Int) {
  levels = ground.levels.sorted()
  (levels[0], levels[8])
}

pub fn contours(ground: Ground) -> List<Contour> {
  (lowest, highest) = extremes(ground)
  step = interval(ground)
  squares = List.filled_by(cells * cells, i => cell(ground, i % cells, i / cells))
  var found = List<Contour>()
  for count in lowest.floor_div(step) + 1..highest.ceil_div(step) {
    patches = squares.map(square => part_below(square, F64(count * step)))
    found.push(Contour { level: count * step, patches: patches.filter(patch => patch.size > 2) })
  }

  found
}

fn cell(ground: Ground, column: Int, row: Int) -> List<Spot> {
  [(0, 0), (1, 0), (1, 1), (0, 1)].map(((right, up)) => {
    point = Point {
      x: ground.width * (column + right) / cells,
      y: ground.depth * (row + up) / cells,
    }

    Spot.of(point, ground.level_at(point))
  })
}

// Cuts off whatever part of a shape is above the level.
pub fn part_below(corners: [Spot], level: F64) -> List<Spot> {
  var kept = List<Spot>()
  for i, from in corners {
    to = corners[(i + 1) % corners.size]
    if from.z < level { kept.push(from) }
    if (from.z < level) != (to.z < level) {
      kept.push(from.toward(to, (level - from.z) / (to.z - from.z)))
    }
  }

  kept
}

test "level ground has no contours" {
  expect contours(Ground { width: 6000, depth: 6000, levels: [50; 9] }) == []
}

test "each contour covers just the ground that's below it" {
  ground = Ground { width: 6000, depth: 6000, levels: [0, 0, 0, -30, -30, -30, -60, -60, -60] }
  found = contours(ground)
  expect found.map(contour => contour.level) == [-50, -40, -30, -20, -10]

  ys = found[3].patches.flat_map(patch => patch.map(spot => spot.y.round()))
  expect ys.all(y => 2000.0 <= y <= 6000.0) and ys.has(2000.0) and ys.has(6000.0)
}

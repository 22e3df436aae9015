// The shape of the yard. The surveyor takes a level at nine pegs, which stand at the corners,
// halfway along each side and in the middle. Between the pegs, the ground is taken to change
// evenly.
import ./geometry { Area, Point }
import ./limits { Ratio }
import ./places { is_in }
import ./surface { Quarter, is_fine_level_at, is_level_at, is_nowhere_steep, quarter }

part proofs/ground

pub type Span = Int where 2000 <= it <= 30_000, "Enter from 2000 to 30000 mm."
pub type Level = Int where -5000 <= it <= 5000, "Enter from -5000 to 5000 mm."

// The levels are in three rows from the house to the street, and each row runs from left to right.
// They may be measured from any datum, and a larger one is higher.
pub data Ground { width: Span, depth: Span, levels: [Level; 9] }

pub fn Ground.area(self) -> Area {
  claim every point: Point {
    is_in(result, point) == (0 <= point.x <= @width and 0 <= point.y <= @depth)
  }

  Area { left: 0, near: 0, right: @width, far: @depth }
}

pub fn Ground.peg(self, index: Int) -> Point {
  Point { x: @width * (index % 3) / 2, y: @depth * (index / 3) / 2 }
}

type Half = Int where 0 <= it <= 1
type Gap = Int where 0 <= it <= 15_000

// Which half of a side a position is in, and its distances from the pegs before and after it.
data Between { half: Half, before: Gap, after: Gap }

fn Between.span(self) -> Int { @before + @after }

// A blend of the values at the two pegs, multiplied by the span so that nothing is rounded.
fn Between.blend(self, first: Int, second: Int) -> Int { first * @after + second * @before }

fn locate(position: Int, side: Span) -> Between {
  (at, middle) = (position.clamp(0, side), side / 2)
  if at <= middle {
    Between { half: 0, before: at, after: middle - at }
  } else {
    Between { half: 1, before: at - middle, after: side - at }
  }
}

// The level to the nearest millimetre. Beyond a fence, it's the level at that fence.
pub fn Ground.level_at(self, point: Point) -> Int {
  claim is_level_at(self, point.x, point.y, result)

  (x, y) = (locate(point.x, @width), locate(point.y, @depth))
  level = level_among(x, y, @corners(x.half, y.half))
  if 0 <= point.x <= @width and 0 <= point.y <= @depth {
    proof rounds(quarter(self, x.half, y.half), point.x, point.y, x, y, @corners(x.half, y.half))
    proof quarters_agree(self, x.half, y.half, point.x, point.y, level)
  }

  level
}

// The level in units of which a millimetre has so many `parts`, rounded down.
pub fn Ground.fine_level_at(self, point: Point, parts: Int) -> Int {
  claim is_fine_level_at(self, point.x, point.y, parts, result)

  (x, y) = (locate(point.x, @width), locate(point.y, @depth))
  corners = @corners(x.half, y.half)
  total = y.blend(x.blend(corners[0], corners[1]), x.blend(corners[2], corners[3]))
  level = (total * parts).floor_div(x.span() * y.span())
  if 0 <= point.x <= @width and 0 <= point.y <= @depth {
    proof floors(quarter(self, x.half, y.half), point, x, y, corners, parts, level)
    proof quarters_agree_finely(self, x.half, y.half, point.x, point.y, parts, level)
  }

  level
}

// The levels around a quarter of the yard: the near pair of pegs, and then the far pair.
fn Ground.corners(self, column: Half, row: Half) -> [Level; 4] {
  first = row * 3 + column
  [@levels[first], @levels[first + 1], @levels[first + 3], @levels[first + 4]]
}

fn level_among(x: Between, y: Between, corners: [Level; 4]) -> Int {
  proved require x.span() > 0 and y.span() > 0
  spec lowest = min(min(corners[0], corners[1]), min(corners[2], corners[3]))
  spec highest = max(max(corners[0], corners[1]), max(corners[2], corners[3]))
  claim lowest <= result <= highest
  claim if x.before == 0 and y.before == 0 { result == corners[0] }
  claim if x.after == 0 and y.before == 0 { result == corners[1] }
  claim if x.before == 0 and y.after == 0 { result == corners[2] }
  claim if x.after == 0 and y.after == 0 { result == corners[3] }

  (near, far) = (x.blend(corners[0], corners[1]), x.blend(corners[2], corners[3]))
  (total, weight) = (y.blend(near, far), x.span() * y.span())
  prove lowest * weight <= total <= highest * weight
  (2 * total + weight).floor_div(2 * weight)
}

// Nine points of an area: its corners, and where the lines between the pegs cross it. The ground
// only bends along those lines, so it comes closest to a flat deck at one of these.
pub fn Ground.key_points(self, area: Area) -> List<Point> {
  xs = [area.left, min(max(@width / 2, area.left), area.right), area.right]
  ys = [area.near, min(max(@depth / 2, area.near), area.far), area.far]
  List.filled_by(9, i => Point { x: xs[i % 3], y: ys[i / 3] })
}

// Whether an area is nowhere steeper than 1 in `ratio`, down its line of fall. The slope jumps at a
// line of pegs, so an area that lies across one is tried on both sides of it.
pub fn Ground.is_gentle(self, area: Area, ratio: Ratio) -> Bool {
  claim if area.left <= area.right and area.near <= area.far {
    result == is_nowhere_steep(self, area, ratio)
  }

  @is_gentle_in(0, 0, area, ratio)
    and @is_gentle_in(1, 0, area, ratio)
    and @is_gentle_in(0, 1, area, ratio)
    and @is_gentle_in(1, 1, area, ratio)
}

// The part of an area that's among four pegs is steepest at one of its corners.
fn Ground.is_gentle_in(self, column: Half, row: Half, area: Area, ratio: Ratio) -> Bool {
  claim if area.left <= area.right and area.near <= area.far {
    result == quarter(self, column, row).is_gentle_over(area, ratio)
  }

  (left, right) = ends_in(column, area.left, area.right, @width) else return true
  (near, far) = ends_in(row, area.near, area.far, @depth) else return true
  corners = @corners(column, row)
  proof corners_decide(quarter(self, column, row), area, left, right, near, far, corners, ratio)
  is_gentle_among(left, near, corners, ratio)
    and is_gentle_among(right, near, corners, ratio)
    and is_gentle_among(left, far, corners, ratio)
    and is_gentle_among(right, far, corners, ratio)
}

// Both ends of the part of `from..to` that's in one half of a side, if any of it is.
fn ends_in(half: Half, from: Int, to: Int, side: Span) -> (Between, Between)? {
  (start, end) = if half == 0 { (0, side / 2) } else { (side / 2, Int(side)) }
  if to <= start or from >= end { return none }

  (first, last) = (max(from, start), min(to, end))
  (
    Between { half, before: first - start, after: end - first },
    Between { half, before: last - start, after: end - last },
  )
}

fn is_gentle_among(x: Between, y: Between, corners: [Level; 4], ratio: Ratio) -> Bool {
  (a, b, c, d) = (corners[0], corners[1], corners[2], corners[3])
  (across, out) = (y.blend(b - a, d - c) * ratio, x.blend(c - a, d - b) * ratio)
  most = x.span() * y.span()

  // Ground that's too steep in either direction alone would overflow the squares.
  across.abs() <= most and out.abs() <= most and across * across + out * out <= most * most
}

// The ground agrees with the survey at every peg.
pub proof fn passes_through_pegs(ground: Ground, index: Int) {
  require 0 <= index < 9
  claim ground.level_at(ground.peg(index)) == ground.levels[index]
}

// It invents no hill or hollow between them.
pub proof fn stays_between_pegs(ground: Ground, point: Point, lowest: Int, highest: Int) {
  require ground.levels.all(level => lowest <= level <= highest)
  claim lowest <= ground.level_at(point) <= highest
}

// No point of an area is higher than all its key points, or lower.
pub proof fn stays_between_key_points(
  ground: Ground,
  area: Area,
  point: Point,
  lowest: Int,
  highest: Int,
) {
  require is_in(area, point)
    and 0 <= area.left
    and area.right <= ground.width
    and 0 <= area.near
    and area.far <= ground.depth
  require every key in ground.key_points(area) { lowest <= ground.level_at(key) <= highest }
  claim lowest <= ground.level_at(point) <= highest

  spec column = if point.x <= ground.width / 2 { 0 } else { 1 }
  spec row = if point.y <= ground.depth / 2 { 0 } else { 1 }
  spec keys = ground.key_points(area)
  spec (near_left, near_right) = (keys[3 * row + column], keys[3 * row + column + 1])
  spec (far_left, far_right) = (keys[3 * row + column + 3], keys[3 * row + column + 4])
  spec (near, far) = (Point { ..point, y: near_left.y }, Point { ..point, y: far_left.y })
  level_is_between(ground, column, row, near_left, near, near_right)
  level_is_between(ground, column, row, far_left, far, far_right)
  level_is_between(ground, column, row, near, point, far)
}

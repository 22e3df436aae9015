// The shape of the yard. The surveyor takes a level at nine pegs, which stand at the corners,
// halfway along each side and in the middle. Between the pegs, the ground is taken to change
// evenly.
import ./geometry { Area, Point }

pub type Span = Int where 2000 <= it <= 30_000, "Enter from 2000 to 30000 mm."
pub type Level = Int where -5000 <= it <= 5000, "Enter from -5000 to 5000 mm."

// The levels are in three rows from the house to the street, and each row runs from left to right.
// They may be measured from any datum, and a larger one is higher.
pub data Ground { width: Span, depth: Span, levels: [Level; 9] }

pub fn Ground.area(self) -> Area { Area { left: 0, near: 0, right: @width, far: @depth } }

pub fn Ground.peg(self, index: Int) -> Point {
  Point { x: @width * (index % 3) / 2, y: @depth * (index / 3) / 2 }
}

// Which half of a side a position is in, and its distances from the pegs before and after it.
data Between { half: Int, before: Int, after: Int }

fn Between.span(self) -> Int { @before + @after }

// A blend of the values at the two pegs, multiplied by the span so that nothing is rounded.
fn Between.blend(self, first: Int, second: Int) -> Int { first * @after + second * @before }

fn locate(position: Int, side: Span) -> Between {
  (at, middle) = (position.clamp(0, side), side / 2)
  if at <= middle {
    Between { half: 0, before: at, after: middle - at }
  } else {
    Between { half: 1, before: at - middle, after: side - at }
  }
}

// The level to the nearest millimetre. Beyond a fence, it's the level at that fence.
pub fn Ground.level_at(self, point: Point) -> Int {
  (x, y) = (locate(point.x, @width), locate(point.y, @depth))
  first = y.half * 3 + x.half
  level_among(x, y, [@levels[first], @levels[first + 1], @levels[first + 3], @levels[first + 4]])
}

// The four corners are the near pair of pegs and then the far pair.
fn level_among(x: Between, y: Between, corners: [Level; 4]) -> Int {
  proved require x.before >= 0 and x.after >= 0 and x.span() > 0
  proved require y.before >= 0 and y.after >= 0 and y.span() > 0
  spec lowest = min(min(corners[0], corners[1]), min(corners[2], corners[3]))
  spec highest = max(max(corners[0], corners[1]), max(corners[2], corners[3]))
  claim lowest <= result <= highest
  claim if x.before == 0 and y.before == 0 { result == corners[0] }
  claim if x.after == 0 and y.before == 0 { result == corners[1] }
  claim if x.before == 0 and y.after == 0 { result == corners[2] }
  claim if x.after == 0 and y.after == 0 { result == corners[3] }

  (near, far) = (x.blend(corners[0], corners[1]), x.blend(corners[2], corners[3]))
  (total, weight) = (y.blend(near, far), x.span() * y.span())
  prove lowest * weight <= total <= highest * weight
  (2 * total + weight).floor_div(2 * weight)
}

// Nine points of an area: its corners, and where the lines between the pegs cross it. The ground
// only bends along those lines, so it comes closest to a flat deck at one of these.
pub fn Ground.key_points(self, area: Area) -> List<Point> {
  xs = [area.left, min(max(@width / 2, area.left), area.right), area.right]
  ys = [area.near, min(max(@depth / 2, area.near), area.far), area.far]
  List.filled_by(9, i => Point { x: xs[i % 3], y: ys[i / 3] })
}

// Whether an area is nowhere steeper than 1 in `ratio`, along the house or away from it. The slope
// jumps at a line of pegs, so an area that lies across one is tried on both sides of it.
pub fn Ground.is_gentle(self, area: Area, ratio: Int) -> Bool {
  for x in ends_of(area.left, area.right, @width) {
    for y in ends_of(area.near, area.far, @depth) {
      first = y.half * 3 + x.half
      (a, b, c, d) = (@levels[first], @levels[first + 1], @levels[first + 3], @levels[first + 4])
      rise = max(y.blend(b - a, d - c).abs(), x.blend(c - a, d - b).abs())
      if rise * ratio > x.span() * y.span() { return false }
    }
  }

  true
}

// Both ends of the part of `from..to` that's in each half of a side.
fn ends_of(from: Int, to: Int, side: Span) -> List<Between> {
  var ends = List<Between>()
  for half, (start, end) in [(0, side / 2), (side / 2, Int(side))] {
    if to <= start or from >= end { continue }
    for at in [max(from, start), min(to, end)] {
      ends.push(Between { half, before: at - start, after: end - at })
    }
  }

  ends
}

// The ground agrees with the survey at every peg.
pub proof fn passes_through_pegs(ground: Ground, index: Int) {
  require 0 <= index < 9
  claim ground.level_at(ground.peg(index)) == ground.levels[index]
}

// It invents no hill or hollow between them.
pub proof fn stays_between_pegs(ground: Ground, point: Point, lowest: Int, highest: Int) {
  require ground.levels.all(level => lowest <= level <= highest)
  claim lowest <= ground.level_at(point) <= highest
}

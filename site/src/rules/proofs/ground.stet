// The steps that tie the code in ground.stet to the definitions in surface.stet.
part of ground

// `x` and `y` say where the point is in this quarter.
spec fn is_located(patch: Quarter, point_x: Int, point_y: Int, x: Between, y: Between) -> Bool {
  x.before == point_x - patch.left
    and x.after == patch.right - point_x
    and y.before == point_y - patch.near
    and y.after == patch.far - point_y
}

spec fn has_corners(patch: Quarter, corners: [Level; 4]) -> Bool {
  patch.near_left == corners[0]
    and patch.near_right == corners[1]
    and patch.far_left == corners[2]
    and patch.far_right == corners[3]
}

proof fn rounds(
  patch: Quarter,
  point_x: Int,
  point_y: Int,
  x: Between,
  y: Between,
  corners: [Level; 4],
) {
  require is_located(patch, point_x, point_y, x, y) and has_corners(patch, corners)
  require patch.has(point_x, point_y) and patch.left < patch.right and patch.near < patch.far
  claim patch.rounds_to(point_x, point_y, level_among(x, y, corners))

  prove patch.size() == x.span() * y.span()
  prove patch.height(point_x, point_y)
    == y.blend(x.blend(corners[0], corners[1]), x.blend(corners[2], corners[3]))
}

// A point on a line of pegs is in two quarters, or four, and they all give it the same level.
proof fn quarters_agree(ground: Ground, column: Half, row: Half, x: Int, y: Int, level: Int) {
  require quarter(ground, column, row).has(x, y)
  require quarter(ground, column, row).rounds_to(x, y, level)
  claim is_level_at(ground, x, y, level)

  if x == ground.width / 2 {
    // There's a pair of quarters by the house, and another by the street.
    agree_side_by_side(quarter(ground, 0, 0), quarter(ground, 1, 0), x, y, level)
    agree_side_by_side(quarter(ground, 0, 1), quarter(ground, 1, 1), x, y, level)
  }

  if y == ground.depth / 2 {
    // There's a pair of quarters on the left, and another on the right.
    agree_end_to_end(quarter(ground, 0, 0), quarter(ground, 0, 1), x, y, level)
    agree_end_to_end(quarter(ground, 1, 0), quarter(ground, 1, 1), x, y, level)
  }
}

proof fn agree_side_by_side(a: Quarter, b: Quarter, x: Int, y: Int, level: Int) {
  require a.left < x < b.right
    and a.right == x
    and b.left == x
    and a.near == b.near
    and a.far == b.far
  require a.near_right == b.near_left and a.far_right == b.far_left
  claim a.rounds_to(x, y, level) == b.rounds_to(x, y, level)

  spec depth = a.far - a.near
  spec error = level * depth - a.near_right * (a.far - y) - a.far_right * (y - a.near)
  scales(a, x, y, level, a.right - a.left, error, depth)
  scales(b, x, y, level, b.right - b.left, error, depth)
}

proof fn agree_end_to_end(a: Quarter, b: Quarter, x: Int, y: Int, level: Int) {
  require a.near < y < b.far
    and a.far == y
    and b.near == y
    and a.left == b.left
    and a.right == b.right
  require a.far_left == b.near_left and a.far_right == b.near_right
  claim a.rounds_to(x, y, level) == b.rounds_to(x, y, level)

  spec width = a.right - a.left
  spec error = level * width - a.far_left * (a.right - x) - a.far_right * (x - a.left)
  scales(a, x, y, level, a.far - a.near, error, width)
  scales(b, x, y, level, b.far - b.near, error, width)
}

proof fn scales(patch: Quarter, x: Int, y: Int, level: Int, factor: Int, error: Int, side: Int) {
  require factor > 0 and patch.size() == factor * side
  require level * patch.size() - patch.height(x, y) == factor * error
  claim patch.rounds_to(x, y, level) == (-side < 2 * error <= side)
}

proof fn floors(
  patch: Quarter,
  point: Point,
  x: Between,
  y: Between,
  corners: [Level; 4],
  parts: Int,
  level: Int,
) {
  spec total = y.blend(x.blend(corners[0], corners[1]), x.blend(corners[2], corners[3]))

  require is_located(patch, point.x, point.y, x, y) and has_corners(patch, corners)
  require x.span() > 0 and y.span() > 0
  require level == (total * parts).floor_div(x.span() * y.span())

  claim patch.floors_to(point.x, point.y, parts, level)
}

proof fn quarters_agree_finely(
  ground: Ground,
  column: Half,
  row: Half,
  x: Int,
  y: Int,
  parts: Int,
  level: Int,
) {
  require quarter(ground, column, row).has(x, y)
  require quarter(ground, column, row).floors_to(x, y, parts, level)
  claim is_fine_level_at(ground, x, y, parts, level)

  if x == ground.width / 2 {
    floor_side_by_side(quarter(ground, 0, 0), quarter(ground, 1, 0), x, y, parts, level)
    floor_side_by_side(quarter(ground, 0, 1), quarter(ground, 1, 1), x, y, parts, level)
  }

  if y == ground.depth / 2 {
    floor_end_to_end(quarter(ground, 0, 0), quarter(ground, 0, 1), x, y, parts, level)
    floor_end_to_end(quarter(ground, 1, 0), quarter(ground, 1, 1), x, y, parts, level)
  }
}

proof fn floor_side_by_side(a: Quarter, b: Quarter, x: Int, y: Int, parts: Int, level: Int) {
  require a.left < x < b.right and a.right == x == b.left and a.near == b.near and a.far == b.far
  require a.near_right == b.near_left and a.far_right == b.far_left
  claim a.floors_to(x, y, parts, level) == b.floors_to(x, y, parts, level)

  spec depth = a.far - a.near
  spec error = (a.near_right * (a.far - y) + a.far_right * (y - a.near)) * parts - level * depth
  scales_finely(a, x, y, parts, level, a.right - a.left, error, depth)
  scales_finely(b, x, y, parts, level, b.right - b.left, error, depth)
}

proof fn floor_end_to_end(a: Quarter, b: Quarter, x: Int, y: Int, parts: Int, level: Int) {
  require a.near < y < b.far and a.far == y == b.near and a.left == b.left and a.right == b.right
  require a.far_left == b.near_left and a.far_right == b.near_right
  claim a.floors_to(x, y, parts, level) == b.floors_to(x, y, parts, level)

  spec width = a.right - a.left
  spec error = (a.far_left * (a.right - x) + a.far_right * (x - a.left)) * parts - level * width
  scales_finely(a, x, y, parts, level, a.far - a.near, error, width)
  scales_finely(b, x, y, parts, level, b.far - b.near, error, width)
}

proof fn scales_finely(
  patch: Quarter,
  x: Int,
  y: Int,
  parts: Int,
  level: Int,
  factor: Int,
  error: Int,
  side: Int,
) {
  require factor > 0 and patch.size() == factor * side
  require patch.height(x, y) * parts - level * patch.size() == factor * error
  claim patch.floors_to(x, y, parts, level) == (0 <= error < side)
}

proof fn corners_decide(
  patch: Quarter,
  area: Area,
  left: Between,
  right: Between,
  near: Between,
  far: Between,
  corners: [Level; 4],
  ratio: Ratio,
) {
  spec (x0, x1) = (max(area.left, patch.left), min(area.right, patch.right))
  spec (y0, y1) = (max(area.near, patch.near), min(area.far, patch.far))

  require is_located(patch, x0, y0, left, near) and is_located(patch, x1, y1, right, far)
  require has_corners(patch, corners) and patch.left < patch.right and patch.near < patch.far
  require area.left < patch.right
    and patch.left < area.right
    and area.near < patch.far
    and patch.near < area.far

  claim if area.left <= area.right and area.near <= area.far {
    patch.is_gentle_over(area, ratio)
      == (is_gentle_among(left, near, corners, ratio)
        and is_gentle_among(right, near, corners, ratio)
        and is_gentle_among(left, far, corners, ratio)
        and is_gentle_among(right, far, corners, ratio))
  }

  judges(patch, x0, y0, left, near, corners, ratio)
  judges(patch, x1, y0, right, near, corners, ratio)
  judges(patch, x0, y1, left, far, corners, ratio)
  judges(patch, x1, y1, right, far, corners, ratio)
  if patch.is_gentle_at(x0, y0, ratio)
      and patch.is_gentle_at(x1, y0, ratio)
      and patch.is_gentle_at(x0, y1, ratio)
      and patch.is_gentle_at(x1, y1, ratio) {
    prove every x in x0..=x1 {
      every y in y0..=y1 { patch.is_gentle_at(x, y, ratio) }
    } by {
      steepest_at_a_corner(patch, x0, x1, y0, y1, ratio, x, y)
    }
  }
}

proof fn judges(
  patch: Quarter,
  point_x: Int,
  point_y: Int,
  x: Between,
  y: Between,
  corners: [Level; 4],
  ratio: Ratio,
) {
  require is_located(patch, point_x, point_y, x, y) and has_corners(patch, corners)
  require patch.left < patch.right and patch.near < patch.far
  claim is_gentle_among(x, y, corners, ratio) == patch.is_gentle_at(point_x, point_y, ratio)

  rises(patch, point_x, point_y, ratio)
  prove across(patch, point_y, ratio)
    == y.blend(corners[1] - corners[0], corners[3] - corners[2]) * ratio
  prove outward(patch, point_x, ratio)
    == x.blend(corners[2] - corners[0], corners[3] - corners[1]) * ratio
  prove patch.size() == x.span() * y.span() and patch.size() > 0
  squares_grow(across(patch, point_y, ratio), patch.size())
  squares_grow(outward(patch, point_x, ratio), patch.size())
}

// The rise across changes evenly with y, and the rise outward with x, so each is largest at an end.
proof fn steepest_at_a_corner(
  patch: Quarter,
  left: Int,
  right: Int,
  near: Int,
  far: Int,
  ratio: Int,
  x: Int,
  y: Int,
) {
  require left <= x <= right and near <= y <= far
  require patch.is_gentle_at(left, near, ratio) and patch.is_gentle_at(right, near, ratio)
  require patch.is_gentle_at(left, far, ratio) and patch.is_gentle_at(right, far, ratio)
  claim patch.is_gentle_at(x, y, ratio)

  spec twist = (patch.near_left - patch.near_right - patch.far_left + patch.far_right) * ratio
  lies_between(
    across(patch, near, ratio),
    across(patch, y, ratio),
    across(patch, far, ratio),
    twist,
    y - near,
    far - y,
  )
  lies_between(
    outward(patch, left, ratio),
    outward(patch, x, ratio),
    outward(patch, right, ratio),
    twist,
    x - left,
    right - x,
  )
  rises(patch, left, near, ratio)
  rises(patch, right, near, ratio)
  rises(patch, left, far, ratio)
  rises(patch, right, far, ratio)
  rises(patch, x, y, ratio)
}

spec fn across(patch: Quarter, y: Int, ratio: Int) -> Int {
  opaque
  (
    (patch.near_right - patch.near_left) * (patch.far - y)
      + (patch.far_right - patch.far_left) * (y - patch.near)
  ) * ratio
}

spec fn outward(patch: Quarter, x: Int, ratio: Int) -> Int {
  opaque
  (
    (patch.far_left - patch.near_left) * (patch.right - x)
      + (patch.far_right - patch.near_right) * (x - patch.left)
  ) * ratio
}

spec fn square(n: Int) -> Int {
  opaque
  n * n
}

proof fn rises(patch: Quarter, x: Int, y: Int, ratio: Int) {
  claim patch.is_gentle_at(x, y, ratio)
    == (square(across(patch, y, ratio)) + square(outward(patch, x, ratio)) <= square(patch.size()))

  prove (patch.height(x + 1, y) - patch.height(x, y)) * ratio == across(patch, y, ratio)
  prove (patch.height(x, y + 1) - patch.height(x, y)) * ratio == outward(patch, x, ratio)
}

proof fn lies_between(first: Int, middle: Int, last: Int, step: Int, before: Int, after: Int) {
  require before >= 0
    and after >= 0
    and middle == first + step * before
    and last == middle + step * after
  claim square(middle) <= square(first) or square(middle) <= square(last)
}

proof fn squares_grow(a: Int, b: Int) {
  claim square(a) >= 0 and square(b) >= 0
  claim if a.abs() <= b.abs() { square(a) <= square(b) } else { square(a) > square(b) }
}

// Within a quarter, the ground changes evenly along any line that's square to the house.
proof fn changes_evenly(patch: Quarter, first: Point, middle: Point, last: Point) {
  require is_on_the_way(first, middle, last)

  spec (a, b, c) =
    (patch.height(first.x, first.y), patch.height(middle.x, middle.y), patch.height(last.x, last.y))
  claim min(a, c) <= b <= max(a, c)

  spec before = middle.x - first.x + middle.y - first.y
  spec after = last.x - middle.x + last.y - middle.y
  average_is_between(a, b, c, before, after)
}

proof fn average_is_between(a: Int, b: Int, c: Int, before: Int, after: Int) {
  require before >= 0 and after >= 0 and b * (before + after) == a * after + c * before
  claim before + after == 0 or min(a, c) <= b <= max(a, c)
}

spec fn is_on_the_way(first: Point, middle: Point, last: Point) -> Bool {
  (first.y == middle.y == last.y and first.x <= middle.x <= last.x)
    or (first.x == middle.x == last.x and first.y <= middle.y <= last.y)
}

proof fn rounding_keeps_order(
  patch: Quarter,
  low: Point,
  high: Point,
  low_level: Int,
  high_level: Int,
) {
  require patch.size() > 0
  require patch.rounds_to(low.x, low.y, low_level) and patch.rounds_to(high.x, high.y, high_level)
  claim if patch.height(low.x, low.y) <= patch.height(high.x, high.y) { low_level <= high_level }
}

proof fn level_is_between(
  ground: Ground,
  column: Half,
  row: Half,
  first: Point,
  middle: Point,
  last: Point,
) {
  spec patch = quarter(ground, column, row)

  require is_on_the_way(first, middle, last)
    and patch.has(first.x, first.y)
    and patch.has(last.x, last.y)

  spec (a, b, c) = (ground.level_at(first), ground.level_at(middle), ground.level_at(last))
  claim min(a, c) <= b <= max(a, c)

  changes_evenly(patch, first, middle, last)

  // Either end may be the higher one, so the middle is compared with each both ways round.
  rounding_keeps_order(patch, first, middle, a, b)
  rounding_keeps_order(patch, middle, first, b, a)
  rounding_keeps_order(patch, last, middle, c, b)
  rounding_keeps_order(patch, middle, last, b, c)
}

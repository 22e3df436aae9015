// Why a few points are enough. Over a flat part of a slab, and within a quarter of the yard, the
// gap between the ground and the paving changes evenly along any line that's square to the house.
// So it's at its most and its least at corners.
part of slab

spec fn is_dug_by(ground: Ground, slab: Slab, point: Point, dig: Int) -> Bool {
  opaque
  every column in 0..2 {
    every row in 0..2 {
      if quarter(ground, column, row).has(point.x, point.y) {
        is_worked_within(quarter(ground, column, row), slab, dig, -dig, point)
      }
    }
  }
}

proof fn rounds_once(ground: Ground, slab: Slab, point: Point, natural: Int, dig: Int) {
  require is_fine_level_at(ground, point.x, point.y, 2 * slab.run, natural)
  require 0
    <= natural - 2 * paved_height(slab, point) + slab.run - 2 * slab.run * dig
    < 2 * slab.run
  claim is_dug_by(ground, slab, point, dig)

  rounds_in(quarter(ground, 0, 0), slab, point, natural, dig)
  rounds_in(quarter(ground, 1, 0), slab, point, natural, dig)
  rounds_in(quarter(ground, 0, 1), slab, point, natural, dig)
  rounds_in(quarter(ground, 1, 1), slab, point, natural, dig)
}

proof fn rounds_in(patch: Quarter, slab: Slab, point: Point, natural: Int, dig: Int) {
  spec left_over = natural - 2 * paved_height(slab, point) + slab.run - 2 * slab.run * dig

  require 0 <= left_over < 2 * slab.run

  claim if patch.floors_to(point.x, point.y, 2 * slab.run, natural) {
    is_worked_within(patch, slab, dig, -dig, point)
  }

  keeps_order(0, left_over, patch.size())
}

proof fn keeps_order(less: Int, more: Int, factor: Int) {
  claim if less <= more and factor >= 0 { less * factor <= more * factor }
}

proof fn allows_more(patch: Quarter, slab: Slab, point: Point, dug: Int, dig: Int, fill: Int) {
  require patch.left < patch.right and patch.near < patch.far
  require is_worked_within(patch, slab, dug, -dug, point) and -fill <= dug <= dig
  claim is_worked_within(patch, slab, dig, fill, point)
}

spec fn passes_at_key_points(ground: Ground, slab: Slab, area: Area, dig: Int, fill: Int) -> Bool {
  every point in ground.key_points(area) { passes_at(ground, slab, point, dig, fill) }
}

spec fn passes_at(ground: Ground, slab: Slab, point: Point, dig: Int, fill: Int) -> Bool {
  slab.dig_at(ground, point) returns _ and -fill <= slab.dig_at(ground, point) <= dig
}

// The lead is stage 0, the slope is 1 and the trail is 2.
spec fn is_at_stage(slab: Slab, stage: Int, point: Point) -> Bool {
  along = ahead_of(slab.entry, point) - slab.lead
  if stage == 0 {
    along <= 0
  } else if stage == 1 {
    0 <= along <= slab.run
  } else {
    along >= slab.run
  }
}

spec fn is_all_at_stage(slab: Slab, stage: Int, area: Area) -> Bool {
  every point: Point {
    if is_in(area, point) { is_at_stage(slab, stage, point) }
  }
}

spec fn are_parts_of(slab: Slab, lead: Area, slope: Area, trail: Area) -> Bool {
  opaque
  is_all_at_stage(slab, 0, lead)
    and is_all_at_stage(slab, 1, slope)
    and is_all_at_stage(slab, 2, trail)
    and every point: Point {
      is_on(slab, point) == (is_in(lead, point) or is_in(slope, point) or is_in(trail, point))
    }
}

proof fn key_points_are_enough(
  ground: Ground,
  slab: Slab,
  lead: Area,
  slope: Area,
  trail: Area,
  dig: Int,
  fill: Int,
) {
  require are_parts_of(slab, lead, slope, trail) and is_inside_fences(ground, slab)
  require passes_at_key_points(ground, slab, lead, dig, fill)
  require passes_at_key_points(ground, slab, slope, dig, fill)
  require passes_at_key_points(ground, slab, trail, dig, fill)
  claim is_all_worked_within(ground, slab, dig, fill)

  prove every column in 0..2 {
    every row in 0..2 {
      every point: Point {
        if is_on(slab, point) and quarter(ground, column, row).has(point.x, point.y) {
          is_worked_within(quarter(ground, column, row), slab, dig, fill, point)
        }
      }
    }
  } by {
    if is_in(lead, point) {
      within_in_quarter(ground, slab, 0, lead, dig, fill, point, column, row)
    } else if is_in(slope, point) {
      within_in_quarter(ground, slab, 1, slope, dig, fill, point, column, row)
    } else {
      within_in_quarter(ground, slab, 2, trail, dig, fill, point, column, row)
    }
  }
}

proof fn within_in_quarter(
  ground: Ground,
  slab: Slab,
  stage: Int,
  area: Area,
  dig: Int,
  fill: Int,
  point: Point,
  column: Int,
  row: Int,
) {
  require 0 <= column < 2 and 0 <= row < 2

  spec patch = quarter(ground, column, row)

  require patch.has(point.x, point.y) and is_in(area, point) and is_all_at_stage(slab, stage, area)
  require every other: Point {
    if is_in(area, other) {
      0 <= other.x <= ground.width and 0 <= other.y <= ground.depth
    }
  }

  require passes_at_key_points(ground, slab, area, dig, fill)

  claim is_worked_within(patch, slab, dig, fill, point)

  prove is_in(area, Point { x: area.left, y: area.near })
    and is_in(area, Point { x: area.right, y: area.far })
  prove 0 <= area.left
    and area.right <= ground.width
    and 0 <= area.near
    and area.far <= ground.depth
  spec (left, right) = (max(area.left, patch.left), min(area.right, patch.right))
  spec (near, far) = (max(area.near, patch.near), min(area.far, patch.far))
  spec (near_left, near_right) = (Point { x: left, y: near }, Point { x: right, y: near })
  spec (far_left, far_right) = (Point { x: left, y: far }, Point { x: right, y: far })

  // The four corners of the part in this quarter are all key points.
  prove ground.key_points(area)[3 * row + column] == near_left
  prove ground.key_points(area)[3 * row + column + 1] == near_right
  prove ground.key_points(area)[3 * row + column + 3] == far_left
  prove ground.key_points(area)[3 * row + column + 4] == far_right
  measured(ground, slab, dig, fill, near_left, column, row)
  measured(ground, slab, dig, fill, near_right, column, row)
  measured(ground, slab, dig, fill, far_left, column, row)
  measured(ground, slab, dig, fill, far_right, column, row)

  spec (before, after) = (Point { ..point, y: near }, Point { ..point, y: far })
  holds_between(patch, slab, stage, dig, fill, near_left, before, near_right)
  holds_between(patch, slab, stage, dig, fill, far_left, after, far_right)
  holds_between(patch, slab, stage, dig, fill, before, point, after)
}

proof fn measured(
  ground: Ground,
  slab: Slab,
  dig: Int,
  fill: Int,
  point: Point,
  column: Int,
  row: Int,
) {
  require 0 <= column < 2 and 0 <= row < 2

  spec patch = quarter(ground, column, row)

  require patch.has(point.x, point.y) and passes_at(ground, slab, point, dig, fill)

  claim is_worked_within(patch, slab, dig, fill, point)

  allows_more(patch, slab, point, slab.dig_at(ground, point), dig, fill)
}

// `b` is this far from `a` and from `c`, on a straight line between them.
spec fn is_even(a: Int, b: Int, c: Int, before: Int, after: Int) -> Bool {
  opaque
  b * (before + after) == a * after + c * before
}

spec fn is_in_line(first: Point, middle: Point, last: Point, before: Int, after: Int) -> Bool {
  (first.y == middle.y == last.y and first.x == middle.x - before and last.x == middle.x + after)
    or (first.x == middle.x == last.x
      and first.y == middle.y - before
      and last.y == middle.y + after)
}

proof fn holds_between(
  patch: Quarter,
  slab: Slab,
  stage: Int,
  dig: Int,
  fill: Int,
  first: Point,
  middle: Point,
  last: Point,
) {
  require (first.y == middle.y == last.y and first.x <= middle.x <= last.x)
    or (first.x == middle.x == last.x and first.y <= middle.y <= last.y)
  require is_at_stage(slab, stage, first) and is_at_stage(slab, stage, last)
  require is_worked_within(patch, slab, dig, fill, first)
    and is_worked_within(patch, slab, dig, fill, last)
  claim is_worked_within(patch, slab, dig, fill, middle)

  spec before = middle.x - first.x + middle.y - first.y
  spec after = last.x - middle.x + last.y - middle.y
  if before > 0 {
    // The ground and the paving both change evenly, and so the gap between them does.
    ground_is_even(patch, first, middle, last, before, after)
    paving_is_even(slab, stage, first, middle, last, before, after)
    gap_is_even(patch, slab, first, middle, last, before, after)
    lies_between(
      overburden(patch, slab, first),
      overburden(patch, slab, middle),
      overburden(patch, slab, last),
      before,
      after,
    )
  }
}

proof fn ground_is_even(patch: Quarter, a: Point, b: Point, c: Point, before: Int, after: Int) {
  require is_in_line(a, b, c, before, after)
  claim is_even(
    patch.height(a.x, a.y),
    patch.height(b.x, b.y),
    patch.height(c.x, c.y),
    before,
    after,
  )
}

proof fn paving_is_even(
  slab: Slab,
  stage: Int,
  a: Point,
  b: Point,
  c: Point,
  before: Int,
  after: Int,
) {
  require is_in_line(a, b, c, before, after)
  require is_at_stage(slab, stage, a)
    and is_at_stage(slab, stage, b)
    and is_at_stage(slab, stage, c)
  claim is_even(paved_height(slab, a), paved_height(slab, b), paved_height(slab, c), before, after)
}

proof fn gap_is_even(
  patch: Quarter,
  slab: Slab,
  a: Point,
  b: Point,
  c: Point,
  before: Int,
  after: Int,
) {
  require is_even(
    patch.height(a.x, a.y),
    patch.height(b.x, b.y),
    patch.height(c.x, c.y),
    before,
    after,
  )
  require is_even(
    paved_height(slab, a),
    paved_height(slab, b),
    paved_height(slab, c),
    before,
    after,
  )
  claim is_even(
    overburden(patch, slab, a),
    overburden(patch, slab, b),
    overburden(patch, slab, c),
    before,
    after,
  )
}

proof fn lies_between(a: Int, b: Int, c: Int, before: Int, after: Int) {
  require before > 0 and after >= 0 and is_even(a, b, c, before, after)
  claim min(a, c) <= b <= max(a, c)
}

// Why nine points are enough. Within a quarter of the yard, the gap between the ground and a deck
// changes evenly along any line that's square to the house. So it's at its worst at a corner.
part of room

proof fn nine_points_are_enough(ground: Ground, placed: Placed, lip: Int) {
  require ground.area().contains(placed.area())
  require every peg in ground.key_points(placed.area()) { passes_at(ground, placed, lip, peg) }
  claim is_above_ground(ground, placed, lip)

  prove every column in 0..2 {
    every row in 0..2 {
      every point: Point {
        if is_under(placed, point) and quarter(ground, column, row).has(point.x, point.y) {
          is_shallow(quarter(ground, column, row), placed, lip, point)
        }
      }
    }
  } by {
    clear_in_quarter(ground, placed, lip, point, column, row)
  }
}

spec fn passes_at(ground: Ground, placed: Placed, lip: Int, point: Point) -> Bool {
  placed.deck_at(point) returns _ and ground.level_at(point) - placed.deck_at(point) <= lip
}

proof fn rounding(patch: Quarter, placed: Placed, lip: Int, point: Point, level: Int, deck: Int) {
  spec length = placed.piece.length()
  spec fall = placed.piece.drop() * ahead_of(placed.entry, point)

  require patch.size() > 0 and patch.rounds_to(point.x, point.y, level)
  require 0 <= fall - (placed.top - deck) * length < length

  claim if level - deck <= lip { is_shallow(patch, placed, lip, point) }
}

proof fn worst_at_an_end(patch: Quarter, placed: Placed, first: Point, middle: Point, last: Point) {
  require (first.y == middle.y == last.y and first.x <= middle.x <= last.x)
    or (first.x == middle.x == last.x and first.y <= middle.y <= last.y)
  claim excess(patch, placed, middle)
    <= max(excess(patch, placed, first), excess(patch, placed, last))

  spec before = middle.x - first.x + middle.y - first.y
  spec after = last.x - middle.x + last.y - middle.y
  spec (a, b, c) =
    (excess(patch, placed, first), excess(patch, placed, middle), excess(patch, placed, last))

  // The middle value is an average of the other two.
  prove b * (before + after) == a * after + c * before
}

proof fn clear_in_quarter(
  ground: Ground,
  placed: Placed,
  lip: Int,
  point: Point,
  column: Int,
  row: Int,
) {
  require 0 <= column < 2 and 0 <= row < 2

  spec patch = quarter(ground, column, row)
  spec area = placed.area()

  require patch.has(point.x, point.y) and is_in(area, point) and ground.area().contains(area)
  require every peg in ground.key_points(area) { passes_at(ground, placed, lip, peg) }

  claim is_shallow(patch, placed, lip, point)

  spec (left, right) = (max(area.left, patch.left), min(area.right, patch.right))
  spec (near, far) = (max(area.near, patch.near), min(area.far, patch.far))
  spec (near_left, near_right) = (Point { x: left, y: near }, Point { x: right, y: near })
  spec (far_left, far_right) = (Point { x: left, y: far }, Point { x: right, y: far })
  prove ground.key_points(area)[3 * row + column] == near_left
  prove ground.key_points(area)[3 * row + column + 1] == near_right
  prove ground.key_points(area)[3 * row + column + 3] == far_left
  prove ground.key_points(area)[3 * row + column + 4] == far_right
  measured(ground, placed, lip, near_left, column, row)
  measured(ground, placed, lip, near_right, column, row)
  measured(ground, placed, lip, far_left, column, row)
  measured(ground, placed, lip, far_right, column, row)
  worst_at_an_end(patch, placed, near_left, Point { ..point, y: near }, near_right)
  worst_at_an_end(patch, placed, far_left, Point { ..point, y: far }, far_right)
  worst_at_an_end(patch, placed, Point { ..point, y: near }, point, Point { ..point, y: far })
}

proof fn measured(ground: Ground, placed: Placed, lip: Int, point: Point, column: Int, row: Int) {
  require 0 <= column < 2 and 0 <= row < 2

  spec patch = quarter(ground, column, row)

  require patch.has(point.x, point.y)
    and is_under(placed, point)
    and passes_at(ground, placed, lip, point)

  claim is_shallow(patch, placed, lip, point)

  rounding(patch, placed, lip, point, ground.level_at(point), placed.deck_at(point))
}

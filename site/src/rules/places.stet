// Where things are in the yard, said a point at a time. These definitions never run, and call none
// of the code's geometry, which is proved to agree with them.
import ./geometry { Area, Point, Pose, Turn }
import ./ground { Ground }
import ./layout { Placed }
import ./slab { Slab }
import ./surface { Quarter, quarter }
import ./survey { Obstacle, Survey }

// How far a point is in front of someone.
pub spec fn ahead_of(pose: Pose, point: Point) -> Int {
  match pose.heading {
    :streetward => point.y - pose.at.y
    :houseward => pose.at.y - point.y
    :rightward => point.x - pose.at.x
    :leftward => pose.at.x - point.x
  }
}

// How far it is to their right. Facing the right fence, that's the side that the house is on.
pub spec fn right_of(pose: Pose, point: Point) -> Int {
  match pose.heading {
    :streetward => point.x - pose.at.x
    :houseward => pose.at.x - point.x
    :rightward => pose.at.y - point.y
    :leftward => point.y - pose.at.y
  }
}

// After a right turn, what was on the right is in front.
pub spec fn has_turned(before: Pose, turn: Turn, after: Pose) -> Bool {
  (was, now) = (before.heading, after.heading)
  match turn {
    :straight => now == was
    :right => (was, now) is (:streetward, :rightward)
      | (:rightward, :houseward)
      | (:houseward, :leftward)
      | (:leftward, :streetward)
    :left => (now, was) is (:streetward, :rightward)
      | (:rightward, :houseward)
      | (:houseward, :leftward)
      | (:leftward, :streetward)
  }
}

// Edges count, here and below, unless a definition says "inside".
pub spec fn is_in(area: Area, point: Point) -> Bool {
  area.left <= point.x <= area.right and area.near <= point.y <= area.far
}

// The area has the square millimetre that's to the right of this point and beyond it.
pub spec fn has_square(area: Area, point: Point) -> Bool {
  area.left <= point.x < area.right and area.near <= point.y < area.far
}

// Half of an odd width is rounded up.
pub spec fn is_in_strip(pose: Pose, length: Int, width: Int, point: Point) -> Bool {
  0 <= ahead_of(pose, point) <= length and 2 * right_of(pose, point).abs() <= width + 1
}

pub spec fn is_under(placed: Placed, point: Point) -> Bool {
  is_in_strip(placed.entry, placed.piece.length(), placed.piece.width(), point)
}

pub spec fn is_inside_piece(placed: Placed, point: Point) -> Bool {
  0 < ahead_of(placed.entry, point) < placed.piece.length()
    and 2 * right_of(placed.entry, point).abs() < placed.piece.width()
}

// How far the ground is above the deck with nothing rounded, multiplied by the quarter's size and
// the piece's length.
pub spec fn excess(patch: Quarter, placed: Placed, point: Point) -> Int {
  opaque
  length = placed.piece.length()
  deck = placed.top * length - placed.piece.drop() * ahead_of(placed.entry, point)
  patch.height(point.x, point.y) * length - deck * patch.size()
}

// The deck is less than `lip` + 1.5 mm into the ground here. That allows for levels in whole
// millimetres, which can hide half of one in the ground's and nearly one in the deck's.
pub spec fn is_shallow(patch: Quarter, placed: Placed, lip: Int, point: Point) -> Bool {
  2 * excess(patch, placed, point) < (2 * lip + 3) * patch.size() * placed.piece.length()
}

pub spec fn is_above_ground(ground: Ground, placed: Placed, lip: Int) -> Bool {
  opaque
  every column in 0..2 {
    every row in 0..2 {
      every point: Point {
        if is_under(placed, point) and quarter(ground, column, row).has(point.x, point.y) {
          is_shallow(quarter(ground, column, row), placed, lip, point)
        }
      }
    }
  }
}

pub spec fn is_on(slab: Slab, point: Point) -> Bool {
  is_in_strip(slab.entry, slab.lead + slab.run + slab.trail, slab.width, point)
}

pub spec fn is_inside_fences(ground: Ground, slab: Slab) -> Bool {
  every point: Point {
    if is_on(slab, point) {
      0 <= point.x <= ground.width and 0 <= point.y <= ground.depth
    }
  }
}

// The finished level of the paving, multiplied by its run. It's the same all across its width.
pub spec fn paved_height(slab: Slab, point: Point) -> Int {
  opaque
  along = ahead_of(slab.entry, point) - slab.lead
  if along <= 0 { return slab.start * slab.run }
  if along >= slab.run { return slab.end * slab.run }
  slab.start * (slab.run - along) + slab.end * along
}

pub spec fn is_paved_at(slab: Slab, point: Point, level: Int) -> Bool {
  opaque
  paved_height(slab, point) == level * slab.run
}

// How far the ground is above the paving with nothing rounded, multiplied by the quarter's size and
// the slab's run.
pub spec fn overburden(patch: Quarter, slab: Slab, point: Point) -> Int {
  opaque
  patch.height(point.x, point.y) * slab.run - paved_height(slab, point) * patch.size()
}

// To the nearest millimetre, the ground here is dug no more than `dig`, and filled no more than
// `fill`.
pub spec fn is_worked_within(
  patch: Quarter,
  slab: Slab,
  dig: Int,
  fill: Int,
  point: Point,
) -> Bool {
  opaque
  scale = patch.size() * slab.run
  -(2 * fill + 1) * scale <= 2 * overburden(patch, slab, point) < (2 * dig + 1) * scale
}

pub spec fn is_all_worked_within(ground: Ground, slab: Slab, dig: Int, fill: Int) -> Bool {
  opaque
  every column in 0..2 {
    every row in 0..2 {
      every point: Point {
        if is_on(slab, point) and quarter(ground, column, row).has(point.x, point.y) {
          is_worked_within(quarter(ground, column, row), slab, dig, fill, point)
        }
      }
    }
  }
}

// The point is within half of `width` of the stretch between two corners of a path.
pub spec fn is_beside(from: Point, to: Point, width: Int, point: Point) -> Bool {
  2 * max(min(from.x, to.x) - point.x, point.x - max(from.x, to.x)) <= width + 1
    and 2 * max(min(from.y, to.y) - point.y, point.y - max(from.y, to.y)) <= width + 1
}

pub spec fn is_in_yard(survey: Survey, point: Point) -> Bool {
  0 <= point.x <= survey.ground.width and 0 <= point.y <= survey.ground.depth
}

pub spec fn is_inside_obstacle(obstacle: Obstacle, point: Point) -> Bool {
  0 < point.x - obstacle.left < obstacle.width and 0 < point.y - obstacle.near < obstacle.depth
}

// How far a point is into the yard from the fence that has the gate.
pub spec fn in_from_gate(survey: Survey, point: Point) -> Int {
  match survey.gate.fence {
    :left => point.x
    :right => survey.ground.width - point.x
    :street => survey.ground.depth - point.y
  }
}

// How far it is along that fence from the middle of the gate.
pub spec fn along_from_gate(survey: Survey, point: Point) -> Int {
  (if survey.gate.fence == :street { point.x } else { point.y }) - survey.gate.centre
}

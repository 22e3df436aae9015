// Places in the yard, in whole millimetres. Stand in the doorway and look out: x runs from the left
// fence to the right one, and y runs from the house to the street.
import ./places { ahead_of, has_square, has_turned, is_in, is_in_strip, right_of }

pub data Point { x: Int, y: Int }

pub type Turn = straight | left | right

pub table Heading | dx: Int | dy: Int {
  streetward      | 0       | 1
  rightward       | 1       | 0
  houseward       | 0       | -1
  leftward        | -1      | 0
}

pub table turned(heading: Heading, turn: Turn) -> Heading {
  _           | :straight => heading
  :streetward | :left     => :leftward
  :streetward | :right    => :rightward
  :rightward  | :left     => :streetward
  :rightward  | :right    => :houseward
  :houseward  | :left     => :rightward
  :houseward  | :right    => :leftward
  :leftward   | :left     => :houseward
  :leftward   | :right    => :streetward
}

// A place, and the way that someone there is facing.
pub data Pose { at: Point, heading: Heading }

// The point that's `ahead` in front and `right` to the right. Either may be negative.
pub fn Pose.offset(self, ahead: Int, right: Int = 0) -> Point {
  claim ahead_of(self, result) == ahead and right_of(self, result) == right

  (dx, dy) = (@heading.dx, @heading.dy)
  Point { x: @at.x + ahead * dx + right * dy, y: @at.y + ahead * dy - right * dx }
}

// How far a point is in front. It's negative if the point is behind.
pub fn Pose.distance_ahead(self, point: Point) -> Int {
  claim result == ahead_of(self, point)

  (point.x - @at.x) * @heading.dx + (point.y - @at.y) * @heading.dy
}

// How far in front an area begins and ends.
pub fn Pose.extent_of(self, area: Area) -> (Int, Int) {
  a = @distance_ahead(Point { x: area.left, y: area.near })
  b = @distance_ahead(Point { x: area.right, y: area.far })
  (min(a, b), max(a, b))
}

pub fn Pose.forward(self, distance: Int) -> Pose { Pose { ..self, at: @offset(distance) } }

pub fn Pose.turn(self, turn: Turn) -> Pose { Pose { ..self, heading: turned(@heading, turn) } }

// The rectangle straight ahead, centred from side to side. An odd width is rounded up.
pub fn Pose.area_ahead(self, length: Int, width: Int) -> Area {
  claim if length >= 0 and width >= 0 {
    every point: Point {
      is_in(result, point) == is_in_strip(self, length, width, point)
    }
  }

  half = width.ceil_div(2)
  Area.between(@offset(0, right: -half), @offset(length, right: half))
}

// A rectangle that's square to the house.
pub data Area { left: Int, near: Int, right: Int, far: Int }

pub fn Area.between(a: Point, b: Point) -> Area {
  Area { left: min(a.x, b.x), near: min(a.y, b.y), right: max(a.x, b.x), far: max(a.y, b.y) }
}

pub fn Area.grown(self, by: Int) -> Area {
  Area { left: @left - by, near: @near - by, right: @right + by, far: @far + by }
}

// The smallest area that holds both.
pub fn Area.around(self, other: Area) -> Area {
  Area {
    left: min(@left, other.left),
    near: min(@near, other.near),
    right: max(@right, other.right),
    far: max(@far, other.far),
  }
}

// The points that are in both, which may be no more than an edge or a corner.
pub fn Area.shared_with(self, other: Area) -> Area? {
  claim every point: Point {
    (result is some(shared) and is_in(shared, point))
      == (is_in(self, point) and is_in(other, point))
  }

  (left, right) = (max(@left, other.left), min(@right, other.right))
  (near, far) = (max(@near, other.near), min(@far, other.far))
  if left <= right and near <= far { Area { left, near, right, far } } else { none }
}

pub fn Area.centre(self) -> Point {
  claim (2 * result.x - @left - @right).abs() <= 1 and (2 * result.y - @near - @far).abs() <= 1

  Point { x: (@left + @right) / 2, y: (@near + @far) / 2 }
}

// Two areas that only touch along an edge don't overlap.
pub fn Area.overlaps(self, other: Area) -> Bool {
  spec first = Point { x: max(@left, other.left), y: max(@near, other.near) }
  claim if @left < @right and @near < @far and other.left < other.right and other.near < other.far {
    result == any point: Point { has_square(self, point) and has_square(other, point) }
  }

  // If they share any square, they share the first.
  prove if has_square(self, first) { is_in(self, first) }
  @left < other.right and other.left < @right and @near < other.far and other.near < @far
}

pub fn Area.contains(self, other: Area) -> Bool {
  claim if other.left <= other.right and other.near <= other.far {
    result == every point: Point {
      if is_in(other, point) { is_in(self, point) }
    }
  }

  prove if other.left <= other.right and other.near <= other.far {
    is_in(other, Point { x: other.left, y: other.near })
      and is_in(other, Point { x: other.right, y: other.far })
  }

  @left <= other.left and other.right <= @right and @near <= other.near and other.far <= @far
}

test "left and right are those of someone who faces the way they're going" {
  door = Pose { at: Point { x: 3000, y: 0 }, heading: :streetward }
  expect door.offset(1000, right: 200) == Point { x: 3200, y: 1000 }
  expect door.turn(:left).offset(1000, right: 200) == Point { x: 2000, y: 200 }
  expect door.turn(:right).turn(:right).offset(1000, right: 200) == Point { x: 2800, y: -1000 }
}

test "a right turn faces what was on the right, and a left turn undoes it" (heading: Heading) {
  pose = Pose { at: Point { x: 0, y: 0 }, heading }
  expect pose.turn(:right).offset(5) == pose.offset(0, right: 5)
  expect pose.turn(:right).turn(:left) == pose
}

test "areas may touch without overlapping" {
  square = Area { left: 0, near: 0, right: 10, far: 10 }
  expect not square.overlaps(Area { ..square, left: 10, right: 20 })
  expect square.overlaps(Area { ..square, left: 9, right: 20 })
  expect square.contains(square) and not square.contains(square.grown(1))
}

// Looks down on the yard from the street, with no perspective. Its pictures are in millimetres.
import math { tau }
import ../rules/geometry { Area, Point }
import ../rules/survey { Fence }
import ./contours { Spot }

// The sine and the cosine of the angle that it looks down at.
const tilt_sine = 0.53
const tilt_cosine = 0.848

// The direction along the ground from the yard toward the camera.
pub data Camera { dx: F64, dy: F64 }

// At 0 it faces the house squarely, and a larger angle moves it toward the right fence.
pub fn Camera.at(degrees: Int) -> Camera {
  angle = F64(degrees) * tau / 360.0
  Camera { dx: angle.sin(), dy: angle.cos() }
}

pub fn Camera.x(self, spot: Spot) -> F64 { (spot.y * @dx - spot.x * @dy).round() }

pub fn Camera.y(self, spot: Spot) -> F64 {
  ((spot.x * @dx + spot.y * @dy) * tilt_sine - spot.z * tilt_cosine).round()
}

pub fn Camera.line(self, spots: [Spot]) -> Text {
  "M" + spots.map(spot => "{@x(spot)} {@y(spot)}").join("L")
}

pub fn Camera.shape(self, spots: [Spot]) -> Text { @line(spots) + "Z" }

// The two upright faces of a box that can be seen. Its corners are in the order that `corners`
// gives.
pub fn Camera.sides(self, top: [Spot], bottom: [Spot]) -> Text {
  side = if @dx > 0.0 { (1, 2) } else { (3, 0) }
  [(2, 3), side].map(((a, b)) => @shape([top[a], top[b], bottom[b], bottom[a]])).join("")
}

// The side fence that's nearer the camera.
pub fn Camera.near_fence(self) -> Fence {
  if @dx > 0.0 { :right } else { :left }
}

pub fn Camera.far_fence(self) -> Fence {
  if @dx > 0.0 { :left } else { :right }
}

pub fn Camera.view_box(self, spots: [Spot], margin: F64) -> Text {
  (left, right) = extent(spots.map(spot => @x(spot)))
  (top, bottom) = extent(spots.map(spot => @y(spot)))
  "{left - margin} {top - margin} {right - left + 2.0 * margin} {bottom - top + 2.0 * margin}"
}

fn extent(numbers: [F64]) -> (F64, F64) {
  var least = numbers[0], most = numbers[0]
  for number in numbers { (least, most) = (min(least, number), max(most, number)) }
  (least, most)
}

// They go round the area, starting along its near edge.
pub fn corners(area: Area) -> List<Point> {
  [
    Point { x: area.left, y: area.near }, Point { x: area.right, y: area.near },
    Point { x: area.right, y: area.far }, Point { x: area.left, y: area.far },
  ]
}

// The positions of the areas in an order to paint them in, so that nearer things cover further
// ones.
pub fn Camera.back_to_front(self, areas: [Area]) -> List<Size> {
  spans = areas.map(area => extent(corners(area).map(corner => @x(Spot.of(corner, 0)))))
  var waiting: List<Size> = List.filled_by(areas.size, i => i), order = List<Size>()
  while not waiting.is_empty() {
    hindmost = waiting.find_where(i => not waiting.any(other => {
      spans[other].0 < spans[i].1
        and spans[i].0 < spans[other].1
        and @is_behind(areas[other], areas[i])
    }))

    // Pieces that run into each other may have no right order.
    order.push(waiting.remove(hindmost else 0))
  }

  order
}

fn Camera.is_behind(self, area: Area, other: Area) -> Bool {
  area.far <= other.near
    or if @dx > 0.0 { area.right <= other.left } else { other.right <= area.left }
}

test "from the street, the yard's right is on the left, and higher things are further up" {
  camera = Camera.at(0)
  expect camera.line([Spot { x: 1000.0, y: 1000.0, z: 0.0 }, Spot { x: 2000.0, y: 0.0, z: 1000.0 }])
    == "M-1000 530L-2000 -848"
}

test "a short thing in front of a long one is painted after it, wherever their middles are" {
  long = Area { left: 0, near: 0, right: 9000, far: 1000 }
  short = Area { left: 0, near: 1000, right: 1000, far: 2000 }
  expect Camera.at(40).back_to_front([short, long]) == [1, 0]
}

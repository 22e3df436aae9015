// SVG paths for the plan, whose units are millimetres. The house is at the bottom, so that left and
// right are as they are from the doorway, and so every y is negated.
import ../rules/geometry { Area, Point, Pose }
import ../rules/survey { Hinge }
import ./contours { Spot }

pub fn line(points: [Point]) -> Text { "M" + points.map(point => "{point.x} {-point.y}").join("L") }

pub fn outline(area: Area) -> Text {
  "M{area.left} {-area.near}H{area.right}V{-area.far}H{area.left}Z"
}

pub fn patches(shapes: [List<Spot>]) -> Text {
  shapes
    .map(shape => "M" + shape.map(spot => "{spot.x.round()} {-spot.y.round()}").join("L") + "Z")
    .join("")
}

pub fn view_box(area: Area) -> Text {
  "{area.left} {-area.far} {area.right - area.left} {area.far - area.near}"
}

// A line across the way that `pose` faces.
pub fn across(pose: Pose, width: Int) -> Text {
  line([pose.offset(0, right: -width / 2), pose.offset(0, right: width / 2)])
}

// The quarter circle that a door or a gate sweeps, on the side that `opening` faces if it opens
// `ahead`, and otherwise behind.
pub fn sweep(opening: Pose, width: Int, hinge: Hinge, ahead: Bool) -> Text {
  side = if hinge == :left { -width / 2 } else { width / 2 }
  tip = opening.offset(if ahead { width } else { -width }, right: side)
  latch = opening.offset(0, right: -side)
  clockwise = if ahead == (hinge == :left) { 1 } else { 0 }
  line([opening.offset(0, right: side), tip])
    + "A{width} {width} 0 0 {clockwise} {latch.x} {-latch.y}"
}

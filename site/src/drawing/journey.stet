// The tenant's way home: through the gate, over the ground and up the ramp to the door.
import ../rules/review { Review }
import ../rules/survey { Survey }
import ./contours { Spot }
import ./deck { on_deck }
import ./earthworks { centre_line }
import ./scenery { on_ground }

// A wheelchair's middle stops this far from the door.
const stop_short = 550

pub data Journey { spots: List<Spot> } where spots.size >= 2

// There's only a journey once the ramp is finished.
pub fn Journey.over(survey: Survey, reviewed: Review) -> Journey? {
  if not reviewed.is_finished() { return none }

  points = [survey.gate_pose().at] + (try reviewed.way).points.reversed()
  var spots = if reviewed.paving.is_empty() {
    points.map(point => on_ground(survey.ground, point))
  } else {
    centre_line(survey, reviewed).reversed().map(point => Spot.of(point.at, point.level))
  }

  for index, placed in reverse reviewed.layout.placed {
    // On the top landing, she lines up with the door.
    (ahead, right) = if index == 0 { (stop_short, -survey.shift) } else { (0, 0) }
    (pivot, top) =
      (placed.pivot().offset(0, right: right), placed.entry.offset(ahead, right: right))
    for point in [placed.exit().at, pivot, top] { spots.push(on_deck(placed, point)) }
  }

  Journey { spots }
}

fn distance(from: Spot, to: Spot) -> F64 { (to.x - from.x).abs() + (to.y - from.y).abs() }

pub fn Journey.length(self) -> F64 {
  var length = 0.0
  for i in 1..@spots.size { length += distance(@spots[i - 1], @spots[i]) }
  length
}

// Where she is after going this far.
pub fn Journey.spot_at(self, travelled: F64) -> Spot {
  var left = max(0.0, travelled)
  for i in 1..@spots.size {
    (from, to) = (@spots[i - 1], @spots[i])
    if left < distance(from, to) { return from.toward(to, left / distance(from, to)) }
    left -= distance(from, to)
  }

  @spots[@spots.size - 1]
}

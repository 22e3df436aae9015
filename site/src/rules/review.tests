import ./geometry { Point }
import ./helpers { falling_job }
import ./survey { Obstacle }

// This ends 6.3 m from the house, where the ground has fallen by 126.
const down_326: List<Piece> = [
  :landing(:turning, :straight), :section(:s2400, 163), :section(:s2400, 163),
]

test "a ramp that meets the ground has a way to the gate" {
  found = review(falling_job(step: 200), down_326)
  expect found.is_finished() and found.layout.drop_remaining() == 0

  // It's from the middle of the foot's landing, at (4000, 7050), to (8000, 9550).
  expect found.way?.length() == 6500
}

test "a ramp that's still in the air, or hasn't been started, isn't finished" {
  found = review(falling_job(step: 216), down_326)
  expect found.faults == [] and not found.is_finished()
  expect review(falling_job(step: 215), down_326).is_finished()
  expect not review(falling_job(step: 0), []).is_finished()
}

test "a fall across the foot leaves a lip at one corner" {
  // The foot is 750 from the house, and the ground is 12 lower at its outer corner than its middle.
  pieces: List<Piece> = [:landing(:turning, :right), :section(:s2400, 115)]
  expect review(falling_job(step: 103), pieces).is_finished()
  expect review(falling_job(step: 104), pieces).faults == [:lip_at_foot(16)]
}

test "a dip under the foot leaves a lip between its corners" {
  // The ground falls 1 in 40 from each side to a line that's 300 to the right of the door.
  var job = falling_job(step: 15)
  job.survey.ground.levels = [125, 0, 125, 125, 0, 125, 125, 0, 125]
  job.survey.door.centre = 4700

  // The deck is at +23, and the ground at the foot's corners is at +23 and +8.
  expect review(job, [:landing(:rest, :straight)]).faults == [:lip_at_foot(23)]
}

test "the foot needs room to stop and turn" {
  var job = falling_job(step: 200)
  job.survey.obstacles = [Obstacle { name: "Post", left: 4700, near: 7700, width: 100, depth: 100 }]
  expect review(job, down_326).faults == [:no_room_at_foot]
}

test "the way goes round an obstacle, and there's none through a gap that's too narrow" {
  var job = falling_job(step: 200)
  job.survey.obstacles = [Obstacle { name: "Wall", left: 5000, near: 900, width: 200, depth: 9100 }]
  expect review(job, down_326).faults == [:no_way_to_gate]

  job.survey.obstacles[0] = Obstacle {
    name: "Wall",
    left: 6000,
    near: 7500,
    width: 200,
    depth: 2500,
  }

  expect review(job, down_326).way?.points.has(Point { x: 8000, y: 7050 }) == true
}

test "ground that's too steep is no place to end" {
  var job = falling_job(step: 200)
  job.limits.ground_ratio = 51
  expect review(job, down_326).faults == [:steep_at_gate, :steep_at_foot, :no_way_to_gate]
}

test "a survey that no ramp could suit says why" {
  var job = falling_job()
  job.survey.door.centre = 9600
  job.survey.gate.centre = 9600
  expect review(job, []).faults == [:door_off_wall, :gate_off_fence]

  job = falling_job()
  job.survey.gate.width = 899
  expect review(job, []).faults == [:gate_too_narrow]

  job = falling_job()
  job.survey.obstacles = [Obstacle { name: "Bin", left: 8000, near: 9300, width: 500, depth: 500 }]
  expect review(job, []).faults == [:gate_obstructed]
}

test "the way may go through a gap that's exactly the narrowest path" {
  var job = falling_job(step: 200)
  job.survey.obstacles = [
    Obstacle { name: "Wall", left: 6000, near: 0, width: 200, depth: 8000 },
    Obstacle { name: "Wall", left: 6000, near: 8900, width: 200, depth: 1100 },
  ]
  expect review(job, down_326).is_finished()
  job.survey.obstacles[1].near = 8899
  expect review(job, down_326).faults == [:no_way_to_gate]
}

test "a landing that's long enough on the way in has to be long enough for the flight that leaves it" {
  var job = falling_job(step: 100)
  job.limits.landing_length = 1800

  // The long landing is 2400 from the door, but only 1500 behind the flight on its right.
  found = review(job, [:landing(:long, :right), :section(:s1800, 133)])
  expect found.has_landed and found.faults == [:landing_too_narrow(0, 1500)]
  expect review(job, [:landing(:large, :right), :section(:s1800, 118)]).is_finished()
}

test "a landing that ends the ramp has to be long enough too" {
  var job = falling_job(step: 0)
  job.survey.ground.levels = [0; 9]
  job.survey.door.swing = :outward

  // The door sweeps all but 300 of the rest landing.
  found = review(job, [:landing(:rest, :straight)])
  expect found.has_landed and found.faults == [:last_landing_too_short(0, 300)]
  expect review(job, [:landing(:long, :straight)]).is_finished()
}

// The yards and ramps that the tests share. Some are easy to work out by hand, and many are made
// up.
import random
import ../examples
import ./answer { Searched }
import ./finish { Finish }
import ./geometry { Point, Pose, Turn }
import ./ground { Ground }
import ./job { Job }
import ./limits { Band, Limits }
import ./parts { Piece }
import ./stock { Stock, catalogue }
import ./survey { Door, Fence, Gate, Obstacle, Shift, Survey, Swing }

// It's 10 m square, and falls 1 in 50 toward the street. The door is 4 m from the left fence.
pub fn falling_yard(step: Int = 300) -> Survey {
  Survey {
    ground: Ground {
      width: 10_000,
      depth: 10_000,
      levels: [0, 0, 0, -100, -100, -100, -200, -200, -200],
    },
    door: Door { step, centre: 4000, width: 900, swing: :inward, hinge: :left },
    gate: Gate { fence: :street, centre: 8000, width: 1000, swing: :inward },
  }
}

pub fn falling_job(step: Int = 300) -> Job {
  Job { survey: falling_yard(step: step), limits: Limits.usual(), stock: Stock.usual() }
}

// The page's "A blank survey", which is level and 8 m square. The door and the gate are measured
// from the left fence.
pub fn blank_job(step: Int = 300, door: Int = 4000, gate: Int = 4000, pieces: [Piece] = []) -> Job {
  var job = Job { ..falling_job(), survey: examples.survey_of(:blank), pieces }
  (job.survey.door.step, job.survey.door.centre, job.survey.gate.centre) = (step, door, gate)
  job
}

// A blank survey of another size.
pub fn level_job(width: Int, depth: Int, step: Int, door: Int, gate: Int) -> Job {
  var job = blank_job(step: step, door: door, gate: gate)
  (job.survey.ground.width, job.survey.ground.depth) = (width, depth)
  job
}

pub fn shifted(job: Job, shift: Shift) -> Job {
  Job { ..job, survey: Survey { ..job.survey, shift } }
}

// On level ground with a step of 300, these are a finished ramp.
pub const down_300: List<Piece> = [
  :landing(:rest, :straight), :section(:s2400, 200), :section(:s1200, 100),
]

// Each has a ramp of over 17 m in stock, which takes a long search to find.
pub fn cramped_job(is_shallow: Bool) -> Job {
  var job = if is_shallow {
    level_job(8500, 6500, 700, 1500, 1000)
  } else {
    blank_job(step: 800, door: 3500, gate: 5500)
  }

  job.survey.door.swing = :outward
  job.survey.ground.levels = [0, 0, 0, -100, -100, -100, -200, -200, -200]
  job
}

pub type Twist = plain | scarce | begun | strict

// A yard that tilts and has bumps, with a drain somewhere in it.
pub fn made_up_job(seed: Int, twist: Twist) -> Job {
  var rng = random.stream(seed, Int(twist))
  var job = falling_job(step: rng.between(20, 350))
  edit survey = job.survey
  (width, depth) = (rng.between(5000, 12_000), rng.between(4000, 10_000))
  (across, out) = (rng.between(-22, 22) * width, rng.between(-36, 25) * depth)
  (survey.ground.width, survey.ground.depth) = (width, depth)
  for peg in 0..9 {
    survey.ground.levels[peg] = (across * (peg % 3) + out * (peg / 3)) / 2000 + rng.between(-25, 25)
  }

  survey.door.centre = rng.between(900, width - 900)
  survey.door.swing = Swing.all[rng.below(2)]
  survey.gate.fence = Fence.all[rng.below(3)]
  survey.gate.centre =
    rng.between(600, (if survey.gate.fence == :street { width } else { depth }) - 600)
  (left, near) = (rng.below(width), rng.between(1000, depth))
  survey.obstacles = [Obstacle { name: "Drain", left, near, width: 600, depth: 600 }]

  match twist {
    :plain => {}
    :scarce => for part in catalogue {
      if part is not :leg(_) { job.stock.counts[part] = rng.below(3) }
    }
    :begun => job.pieces = [:landing(:long, Turn.all[rng.below(3)]), :section(:s600, rng.below(51))]
    :strict => {
      job.limits.bands = [Band { ratio: 12, longest: 1200 }, Band { ratio: 15, longest: 3000 }]
      job.limits.landing_length = 1500
      job.limits.flight_drop = 150
    }
  }

  job
}

// A blank survey that falls 1 in 16.7 to the street, with groundworks allowed.
pub fn steep_job() -> Job {
  var job = Job { ..blank_job(step: 100, door: 1500, gate: 6500), groundworks: :allowed }
  job.survey.ground.levels = [0, 0, 0, -240, -240, -240, -480, -480, -480]
  job
}

// In `steep_job`, these only lack a pad at −300.
pub const down_the_slope: List<Piece> = [
  :landing(:rest, :straight), :section(:s2400, 200), :section(:s2400, 200),
]

// A made-up yard that's tilted by between 1:20 and 1:12, mostly down to its gate.
pub fn made_up_steep_job(seed: Int, twist: Twist) -> Job {
  var rng = random.stream(seed, 99)
  var job = Job { ..made_up_job(seed, twist), groundworks: :allowed }
  edit ground = job.survey.ground
  tilt = rng.between(50, 83) * if rng.below(4) == 0 { 1 } else { -1 }
  for index in 0..9 {
    peg = ground.peg(index)
    toward_gate = match job.survey.gate.fence {
      :street => peg.y
      :right => peg.x
      :left => -peg.x
    }

    ground.levels[index] = toward_gate * tilt / 1000 + rng.between(-40, 40)
  }

  (job.limits.deepest_dig, job.limits.highest_fill) = (rng.between(40, 300), rng.between(40, 300))
  job.limits.path_width = rng.between(800, 1000)
  job
}

// What the page would offer at 1:12, without Keep looking.
pub fn offers(job: Job) -> List<Finish> {
  if Searched(job, 12).answer(job, 12) is :found(finishes) { finishes } else { [] }
}

// Facing the street, 1000 from the left fence.
pub fn from_house(y: Int) -> Pose { Pose { at: Point { x: 1000, y }, heading: :streetward } }

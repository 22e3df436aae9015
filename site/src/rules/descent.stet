// How fast a ramp could come down at best, which tells the sweep what isn't worth trying.
import ./branch { Tip }
import ./goal { Goal }
import ./ground { Ground }
import ./job { Job }
import ./limits { Ratio }
import ./parts { unit }

pub type Descent {
  // The most that a flight can drop, by its number of units.
  pub readonly drops: List<Int>,
  ratio: Ratio,
  highest_foot: Int,
  ground_rise: Int,
}

pub fn Descent.toward(goal: Goal) -> Descent {
  job = goal.job
  highest_ground = job.survey.ground.levels.max() else panic("there are nine pegs")
  Descent {
    drops: flight_drops(job, goal.ratio),
    ratio: goal.ratio,
    highest_foot: highest_ground + goal.footing.most_above_ground(job.limits),
    ground_rise: most_rise_in_a_metre(job.survey.ground),
  }
}

// The length of sections that it takes to be low enough to end anywhere in the yard.
pub fn Descent.least_sloping(self, tip: Tip) -> Int { (tip.lowest - @highest_foot) * @ratio }

// The length that it takes to make up a shortfall, if the deck goes on falling at its full slope
// and the ground rises to meet it. Rounding may save it a millimetre.
pub fn Descent.least_length(self, shortfall: Int) -> Int {
  (shortfall - 1) * @ratio * 1000 / (1000 + @ground_rise * @ratio)
}

fn flight_drops(job: Job, ratio: Ratio) -> List<Int> {
  List.filled_by(job.limits.longest_flight() / unit.length + 1, units => {
    length = units * unit.length
    steepest = job.limits.steepest_for(length) else panic("some band allows this length")
    min(length / max(steepest, ratio), job.limits.flight_drop)
  })
}

// A ramp only runs along the house or away from it, so the line of fall doesn't matter here.
fn most_rise_in_a_metre(ground: Ground) -> Int {
  var most = 0
  for peg, level in ground.levels {
    across = if peg % 3 > 0 { (level - ground.levels[peg - 1]).abs() } else { 0 }
    out = if peg >= 3 { (level - ground.levels[peg - 3]).abs() } else { 0 }
    most = max(most, (across * 1000).ceil_div(ground.width / 2))
    most = max(most, (out * 1000).ceil_div(ground.depth / 2))
  }

  most
}

import ./helpers { falling_job }
import ./job { Job }
import ./limits { Ratio }
import ./stock { Stock }

fn shortest(job: Job, ratio: Ratio = 12) -> List<Piece>? {
  propose(Goal { job, kept: job.pieces.size, ratio }).ramps.min_by(pieces => total_length(pieces))
}

test "a low step takes one short flight along the house" {
  // Straight out, the ground falls away, and to the left, the foot would be too near the fence.
  expect shortest(falling_job(step: 130)) == [:landing(:turning, :right), :section(:s1800, 145)]
}

test "a gentler slope takes a longer flight" {
  expect total_length(shortest(falling_job(step: 130), ratio: 20) else []) == 1500 + 3000
}

test "a flight that has been begun is carried on" {
  begun: List<Piece> = [:landing(:turning, :right), :section(:s1200, 100)]
  expect shortest(Job { ..falling_job(step: 130), pieces: begun }) == begun + [:section(:s600, 45)]
}

test "a flight is made up from whatever sections there are" {
  var job = falling_job(step: 130)
  job.stock.counts[:section(:s1800)] = 0
  job.stock.counts[:section(:s1200)] = 0
  expect shortest(job)?.map(piece => piece.length()) == [1500, 600, 600, 600]
}

test "a high step takes several flights" {
  pieces = shortest(falling_job(step: 900)) else panic("there's room for a ramp")
  expect pieces.count(piece => not piece.is_section()) >= 3
}

test "an empty depot has nothing to offer" {
  expect shortest(Job { ..falling_job(), stock: Stock { counts: Map() } }) is none
}

import random
import ./finishes { find_finishes }
import ./helpers { level_job, made_up_job }
import ./job { Job }
import ./parts { Piece }
import ./review { review }
import ./survey { Gate, Obstacle }

test "a way is found between two steep patches, with or without a drain in a far corner" {
  var job = level_job(7000, 11_000, 100, 2000, 2000)
  job.survey.ground.levels = [-120, 0, 30, -290, -140, -110, -330, -370, -260]
  if each(true, false) {
    job.survey.obstacles = [
      Obstacle { name: "Drain", left: 6800, near: 9000, width: 100, depth: 100 },
    ]
  }

  found = review(job, [:landing(:turning, :right), :section(:s2400, 54)])
  expect found.faults == [] and found.is_finished()

  // It's from (5900, 750) to (2000, 10550), and is no longer than a way with one bend would be.
  expect found.way?.length() == 13_700
}

test "a yard whose only way is near the street is neither refused nor dug" {
  var job = Job { ..level_job(5000, 7000, 300, 3000, 6000), groundworks: each(:off, :allowed) }
  job.survey.gate.fence = :left
  job.survey.ground.levels = [-200, 0, -10, -160, -10, 70, -180, -100, -20]
  (left, right) = (Piece.landing(:turning, :left), Piece.landing(:turning, :right))
  by_hand: List<Piece> = [
    left,
    :section(:s600, 46),
    right,
    :section(:s1200, 93),
    right,
    :section(:s1800, 139),
  ]
  expect review(job, by_hand).faults == [] and review(job, by_hand).is_finished()

  finishes = find_finishes(job, 12)
  expect finishes.any(finish => finish.length() <= 8100)
    and finishes.all(finish => finish.pad is none)
}

// Walks the middle stretch across the yard both ways, and gives the length of the shortest.
fn shortest_by_walking(job: Job, from: Point) -> Int? {
  (ground, to) = (job.survey.ground, gateway(job.survey, job.limits))
  var ways = List<Way>()
  for x in 0..=ground.width by 20 {
    ways.push(Way { points: [from, Point { ..from, x }, Point { ..to, x }, to] })
  }

  for y in 0..=ground.depth by 20 {
    ways.push(Way { points: [from, Point { ..from, y }, Point { ..to, y }, to] })
  }

  ways.filter(way => is_passable(job.survey, job.limits, [], way)).map(way => way.length()).min()
}

test "on lumpy ground, a way is found wherever walking the yard finds one" {
  set_time_limit(2m)
  var compared = 0
  for seed in 0..1500 {
    var rng = random.new(seed), job = made_up_job(seed, :plain)
    for peg in 0..9 { job.survey.ground.levels[peg] += rng.between(-120, 120) }
    from = Point { x: rng.below(job.survey.ground.width), y: rng.below(job.survey.ground.depth) }
    ends = [from, gateway(job.survey, job.limits)]
    if not ends.all(end => is_passable(job.survey, job.limits, [], Way { points: [end, end] })) {
      continue
    }

    walked = shortest_by_walking(job, from) else continue
    compared += 1
    expect (seed, find_way(job.survey, job.limits, [], from) is none) == (seed, false)
    expect shortest_way(job.survey, job.limits, [], from) is some(way) and way.length() <= walked
  }

  expect compared >= 100
}

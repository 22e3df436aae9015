import random
import ./by_hand { built_by_hand }
import ./exhaustive { shortest_of_all }
import ./finishes { find_finishes }
import ./grading { graded }
import ./helpers { Twist, falling_job, level_job, made_up_job, shifted }
import ./survey { Door, Gate, Obstacle, Survey }
import ./ground { Ground }

fn shortest_offer(job: Job, ratio: Ratio = 12) -> Int? {
  find_finishes(job, ratio)
    .filter(finish => finish.kept == job.pieces.size)
    .map(finish => finish.length())
    .min()
}

fn from_the_door(job: Job) -> Goal { Goal { job, kept: 0, ratio: 12 } }

test "a larger top landing is used if it makes the ramp shorter" {
  survey = Survey {
    ground: Ground {
      width: 10_088,
      depth: 5651,
      levels: [11, 95, 218, -95, 23, 126, -171, -86, 26],
    },
    door: Door { step: 388, centre: 6748, width: 900, swing: :inward, hinge: :left },
    gate: Gate { fence: :right, centre: 1056, width: 1080, swing: :inward },
    obstacles: [Obstacle { name: "Drain", left: 8992, near: 2681, width: 600, depth: 600 }],
  }

  job = Job { ..falling_job(), survey }
  right = Piece.landing(:turning, :right)
  by_hand: List<Piece> = [
    :landing(:turning, :straight),
    :section(:s2400, 199),
    right,
    right,
    :section(:s2400, 198),
  ]
  expect review(job, by_hand).is_finished()
  expect shortest_offer(job) == 9300
  expect shortest_of_all(job, 12, 9299) is none
}

test "the drop is left until late if an even slope would run into a rise" {
  survey = Survey {
    ground: Ground {
      width: 8238,
      depth: 7872,
      levels: [14, -70, -162, -114, -205, -272, -246, -293, -362],
    },
    door: Door { step: 259, centre: 6841, width: 900, swing: :outward, hinge: :left },
    gate: Gate { fence: :right, centre: 3896, width: 1000, swing: :inward },
    obstacles: [Obstacle { name: "Drain", left: 3219, near: 2385, width: 600, depth: 600 }],
  }

  job = Job { ..falling_job(), survey }
  pieces = shortest_under(from_the_door(job), 8101).best else panic("there's a ramp of 8.1 m")
  expect pieces.map(piece => piece.drop()) == [0, 132, 50, 0, 100]
  even = graded(job, pieces, 0, 12) else panic("the same parts drop as far")
  expect review(job, even).faults.any(fault => fault is :in_the_ground(_, _))
}

test "a cramped yard is offered a ramp, though it takes a long sweep to find one" {
  survey = Survey {
    ground: Ground {
      width: 5785,
      depth: 5962,
      levels: [-10, -7, 8, -85, -115, -131, -192, -175, -224],
    },
    door: Door { step: 216, centre: 2393, width: 900, swing: :outward, hinge: :left },
    gate: Gate { fence: :left, centre: 1036, width: 1000, swing: :inward },
  }

  job = Job { ..falling_job(), survey }
  pieces =
    shortest_under(from_the_door(job), 20_000, work: 5_000_000).best else panic("there's a ramp")
  expect review(job, pieces).is_finished()
  expect shortest_offer(job) == total_length(pieces)
}

test "the sweep gives up once its work is spent" {
  expect shortest_under(from_the_door(falling_job()), 20_000).best is not none
  expect shortest_under(from_the_door(falling_job()), 20_000, work: 10).best is none
}

// The length of the ramp that it finds, and how many stretches of work that took.
fn swept_in_stretches(job: Job, work: Int) -> (Int?, Int) {
  var bookmark = Bookmark { kept: job.pieces.size }, stretches = 0
  loop {
    swept = sweep_from(bookmark, job, 12, Int.max_value(), work)
    stretches += 1
    if swept.best is some(pieces) { return (total_length(pieces), stretches) }
    bookmark = swept.stopped_at else return (none, stretches)
  }
}

test "a sweep that's stopped after every step misses nothing" {
  set_time_limit(2m)
  twist = each(Twist.all)
  var compared = 0
  for seed in 0..50 {
    built = built_by_hand(seed, twist) else continue
    if total_length(built.ramp) > 8400 { continue }

    // It offers the first ramp that it comes to, which may not be the shortest of that pass.
    compared += 1
    shortest = swept_in_stretches(built.job, Int.max_value()).0 else panic("there's a ramp")
    expect swept_in_stretches(built.job, 1).0 is some(length)
      and shortest <= length < shortest + 900
  }

  expect compared >= 5
}

test "a sweep that's stopped after every step still comes to an end" {
  job = level_job(4500, 4500, 500, 2000, 2000)
  expect swept_in_stretches(job, Int.max_value()) == (none, 1)
  expect swept_in_stretches(job, 1) is (none, stretches) and stretches > 100
}

test "a sweep ends at once if there are no legs for a top landing" {
  var job = falling_job(step: 900)
  job.stock.counts[:leg(:tall)] = 3
  expect swept_in_stretches(job, 100) == (none, 1)
}

// Beyond about this length, the plain search is too slow for a test, and the sweep may give up.
const longest_compared = 8400

test "the shortest offer is as short as any ramp that passes the checks" {
  set_time_limit(5m)
  twist = each(Twist.all)
  var with_a_ramp = 0
  for seed in 0..60 {
    job = made_up_job(seed, twist)
    ratio = if seed % 4 == 0 { 15 } else { 12 }

    // These get a reset of their legs or a fresh start, and so nothing is added to them.
    start = review(job, job.pieces)
    if start.faults.any(fault => not fault.is_about_the_ending()) { continue }
    if graded(job, job.pieces, 0, ratio) is some(reset) and review(job, reset).is_finished() {
      continue
    }

    expected = shortest_of_all(job, ratio, longest_compared).map(pieces => total_length(pieces))
    offered = shortest_offer(job, ratio: ratio)
    if expected is not none {
      with_a_ramp += 1
      expect (seed, offered) == (seed, expected)
    } else {
      expect offered is not some(length) or length > longest_compared
    }

    // The other search would hide most of the sweep's mistakes, so it's compared alone too.
    swept = shortest_under(Goal { job, kept: job.pieces.size, ratio }, longest_compared + 1).best
    expect (seed, swept.map(pieces => total_length(pieces))) == (seed, expected)
  }

  expect with_a_ramp >= 10
}

test "with any shift, offers span the doorway, and the shortest is as short as any ramp" {
  set_time_limit(5m)
  var with_a_ramp = 0
  for seed in 0..80 {
    var rng = random.new(seed)
    job = shifted(
      made_up_job(seed, if seed % 3 == 0 { :scarce } else { :plain }),
      rng.between(-500, 500),
    )
    found = find_finishes(job, 12)
    for finish in found {
      top = review(job, finish.pieces).layout.placed[0].area()
      expect top.left <= job.survey.door.centre - 450 and job.survey.door.centre + 450 <= top.right
    }

    expected = shortest_of_all(job, 12, longest_compared).map(pieces => total_length(pieces))
    offered =
      found.map(finish => finish.length()).filter(length => length <= longest_compared).min()
    expect (seed, offered) == (seed, expected)
    if expected is not none { with_a_ramp += 1 }
  }

  expect with_a_ramp >= 15
}

// The sweep agrees with the plain search, and with no limit on its work it can go further.
test "a job that's offered nothing has no ramp of up to 12 m" {
  set_time_limit(5m)
  higher_by = each(0, 250)
  var refused = 0
  for seed in 0..150 {
    var job = made_up_job(seed, :plain)
    job.survey.door.step += higher_by
    if not review(job, []).faults.is_empty() or shortest_offer(job) is not none { continue }

    refused += 1
    expect (seed, shortest_under(from_the_door(job), 12_001, work: Int.max_value()).best)
      == (seed, none)
  }

  expect refused >= 5
}

import random
import ./answer { Searched }
import ./finishes { find_finishes }
import ./ground { Ground }
import ./helpers { Twist, blank_job, falling_job, level_job, made_up_job, shifted, steep_job }
import ./legs { LegSize }
import ./stock { catalogue, needed }
import ./survey { Door, Gate, Obstacle, Survey }

fn with_order(job: Job, order: [Shortage]) -> Job {
  var more = copy job
  for shortage in order {
    more.stock.counts[shortage.part] = job.stock.count(shortage.part) + shortage.count
  }

  more
}

test "a long ramp that was only short of legs is offered once they've come" {
  survey = Survey {
    ground: Ground {
      width: 10_035,
      depth: 8321,
      levels: [-17, 105, 168, -128, 2, 44, -216, -118, -36],
    },
    door: Door { step: 899, centre: 1534, width: 900, swing: :inward, hinge: :left },
    gate: Gate { fence: :left, centre: 6219, width: 1000, swing: :inward },
    obstacles: [Obstacle { name: "Drain", left: 4347, near: 4245, width: 896, depth: 800 }],
  }

  var job = Job { ..falling_job(), survey }
  for (size, count) in [(LegSize.stub, 10), (:short, 10), (:medium, 6), (:tall, 8)] {
    job.stock.counts[:leg(size)] = count
  }

  order = parts_to_order(job, 12)
  expect order == [Shortage { part: :leg(:short), count: 2 }]
  expect not find_finishes(with_order(job, order), 12).is_empty()
}

fn is_just_enough(job: Job, order: [Shortage]) -> Bool {
  stocked = with_order(job, order)
  not find_finishes(stocked, 12).is_empty() and order.all(shortage => {
    fewer = with_order(stocked, [Shortage { ..shortage, count: -1 }])
    shortage.count > 0 and find_finishes(fewer, 12).is_empty()
  })
}

fn short_of_a_landing() -> Job {
  var job = level_job(4500, 8500, 500, 2500, 2500)
  job.stock.counts[:landing(:turning)] = 2
  job
}

test "a small yard that's a landing short gets an order" {
  job = short_of_a_landing()
  expect find_finishes(job, 12) == []
  order = parts_to_order(job, 12)
  expect order != [] and is_just_enough(job, order)
}

test "a small yard that's short of legs gets an order" {
  var job = level_job(7000, 5000, 500, 3500, 1500)
  expect find_finishes(job, 12).any(finish => finish.length() == 13_800)

  job.stock.counts[:leg(:medium)] = 12
  expect find_finishes(job, 12) == []
  order = parts_to_order(job, 12)
  expect order != [] and is_just_enough(job, order)
}

test "an order for everything is pared to the one landing that's needed" {
  job = short_of_a_landing()
  order = pared(job, 12, top_up(job))
  expect order.map(shortage => shortage.count) == [1] and is_just_enough(job, order)
}

// These yards are cramped, so their ramps take the search longest to find.
test "if a full depot would get a finish at once, there's a finish or an order" {
  set_time_limit(5m)
  var orders = 0
  for seed in 0..40 {
    var rng = random.new(seed)
    (width, depth) = (rng.between(4000, 7000), rng.between(5000, 8000))
    (door, gate) = (rng.between(1000, width - 1000), rng.between(1000, width - 1000))
    var full = level_job(width, depth, rng.between(400, 600), door, gate)
    for part in catalogue { full.stock.counts[part] = 999 }
    finish = find_finishes(full, 12).first() else continue

    // It has the usual stock, but for one part that this finish has too many of.
    var job = Job { ..full, stock: falling_job().stock }
    legs = review(full, finish.pieces).legs
    used = catalogue.filter(part => needed(part, finish.pieces, legs) > 0)
    scarce = used[rng.below(used.size)]
    job.stock.counts[scarce] = needed(scarce, finish.pieces, legs) / 2
    if not find_finishes(job, 12).is_empty() { continue }

    orders += 1
    expect (seed, is_just_enough(job, parts_to_order(job, 12))) == (seed, true)
  }

  expect orders >= 5
}

test "whatever the depot lacks, there's a finish once the order has come" {
  set_time_limit(3m)
  only_lacks_legs = each(true, false)
  var orders = 0
  for seed in 0..40 {
    var job = made_up_job(seed, :plain)

    // The search is at its least sure with a long ramp.
    job.survey.door.step += 800
    for part in catalogue {
      if part is :leg(_) or not only_lacks_legs { job.stock.counts[part] = seed % 3 }
    }

    order = parts_to_order(job, 12)
    if order.is_empty() { continue }
    orders += 1
    expect (seed, find_finishes(with_order(job, order), 12).is_empty()) == (seed, false)
  }

  expect orders >= 10
}

test "with any one item taken off an order, nothing is offered" {
  set_time_limit(5m)
  twist = each(Twist.all)
  var orders = 0
  for seed in 0..16 {
    var rng = random.new(seed), job = made_up_job(seed, twist)
    for part in catalogue {
      if rng.below(3) > 0 {
        job.stock.counts[part] = rng.below(if part is :leg(_) { 5 } else { 2 })
      }
    }

    if not find_finishes(job, 12).is_empty() { continue }
    order = parts_to_order(job, 12)
    if order.is_empty() { continue }

    orders += 1
    expect (seed, is_just_enough(job, order)) == (seed, true)
  }

  expect orders >= 5
}

test "an order has the landing that the shift needs" {
  var job = shifted(blank_job(), -450)
  job.stock.counts[:landing(:large)] = 0
  expect parts_to_order(job, 12) == [Shortage { part: :landing(:large), count: 1 }]
}

test "a shift that no landing could span ends the search, with nothing to order" {
  job = Job { ..shifted(blank_job(), each(-451, 600)), groundworks: each(:off, :allowed) }
  expect review(job, []).faults == [:shifted_too_far(450)]
  expect Searched(job, 12).answer(job, 12) == :nothing([])
}

test "an order is for a finish with a pad, if that needs fewer parts or is the only kind" {
  (is_steep, sections) = each((true, 1), (false, 0))
  var job = if is_steep { steep_job() } else { level_job(2000, 8000, 300, 1000, 1000) }
  job.groundworks = :allowed
  for part in catalogue {
    if part is not :leg(_) { job.stock.counts[part] = 0 }
  }

  job.stock.counts[:landing(:rest)] = 1
  job.stock.counts[:section(:s2400)] = sections
  job.limits.highest_fill = 150
  expect Searched(job, 12).answer(job, 12)
    == :nothing([Shortage { part: :section(:s2400), count: 1 }])
}

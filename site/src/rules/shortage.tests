import ./ground { Ground }
import ./helpers { falling_job }
import ./legs { LegSize }
import ./survey { Door, Gate, Obstacle, Survey }

fn restocked(job: Job, order: [Shortage]) -> Job {
  var more = copy job
  for shortage in order {
    more.stock.counts[shortage.part] = job.stock.count(shortage.part) + shortage.count
  }

  more
}

test "a long ramp that was only short of legs is offered once they've come" {
  survey = Survey {
    ground: Ground {
      width: 10_035,
      depth: 8321,
      levels: [-17, 105, 168, -128, 2, 44, -216, -118, -36],
    },
    door: Door { step: 899, centre: 1534, width: 900, swing: :inward, hinge: :left },
    gate: Gate { fence: :left, centre: 6219, width: 1000, swing: :inward },
    obstacles: [Obstacle { name: "Drain", left: 4347, near: 4245, width: 896, depth: 800 }],
  }

  var job = Job { ..falling_job(), survey }
  for (size, count) in [(LegSize.stub, 10), (:short, 10), (:medium, 6), (:tall, 8)] {
    job.stock.counts[:leg(size)] = count
  }

  order = parts_to_order(job, 12)
  expect order == [Shortage { part: :leg(:short), count: 2 }]
  expect not find_finishes(restocked(job, order), 12).is_empty()
}

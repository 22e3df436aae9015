import ./helpers { falling_job, from_house, level_job }
import ./survey { Obstacle }

test "a path is refused if it's out by a millimetre in any way" {
  var job = level_job(2000, 8000, 300, 1000, 1000)
  job.limits.highest_fill = 100
  pad = pad_at(from_house(3600), job.limits, 100)
  way = Way { points: [from_house(4350).at, from_house(7550).at] }
  var slab = Slab {
    entry: from_house(3900),
    width: 900,
    lead: 1200,
    run: 2000,
    trail: 900,
    start: 100,
    end: 0,
  }

  expect is_laid_well(job.survey, job.limits, [], pad, LaidPath { way, slabs: [slab] })

  match each(0..9) {
    0 => slab.start = 99
    1 => slab.end = 1
    2 => (slab.lead, slab.run) = (1199, 2001)
    3 => (slab.trail, slab.run) = (899, 2001)
    4 => (slab.trail, slab.run) = (901, 1999)
    5 => slab.trail = 899
    6 => slab.width = 898
    7 => job.limits.highest_fill = 99
    else => job.survey.obstacles = [
      Obstacle { name: "Post", left: 1449, near: 6000, width: 100, depth: 100 },
    ]
  }

  expect not is_laid_well(job.survey, job.limits, [], pad, LaidPath { way, slabs: [slab] })
}

test "the lip at the gate is taken along the fence, across the path and no further" {
  var job = falling_job()
  job.survey.gate.width = 3000
  expect lip_at_gate(job.survey, job.limits) == 0
  job.survey.gate.fence = :right
  expect lip_at_gate(job.survey, job.limits) == 9
}

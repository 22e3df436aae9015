import ./geometry { Pose }
import ./helpers { blank_job, level_job, steep_job }
import ./job { Job }
import ./paving { pad_at }
import ./survey { Obstacle }

fn pad_in(job: Job, x: Int, y: Int, level: Int) -> Slab {
  pad_at(Pose { at: Point { x, y }, heading: :streetward }, job.limits, level)
}

// The place and the level of each corner after the pad's middle.
fn corners(job: Job, pad: Slab) -> List<(Int, Int, Int)> {
  path = find_path(job.survey, job.limits, [], pad) else return []
  List.filled_by(
    path.slabs.size,
    i => (path.way.points[i + 1].x, path.way.points[i + 1].y, path.slabs[i].end),
  )
}

fn hitch(job: Job, pad: Slab) -> Hitch? {
  if corners(job, pad).is_empty() { why_no_path(job.survey, job.limits, [], pad) } else { none }
}

test "of two routes that are as short, the path takes the one that moves less earth" {
  job = steep_job()
  expect corners(job, pad_in(job, 1500, 6000, -300)) == [(6500, 6750, -480), (6500, 7550, -480)]
}

test "a path goes out of its way if the straight one is too steep" {
  job = blank_job(door: 1000, gate: 1000)
  expect corners(job, pad_in(job, 1000, 3600, 100)) == [(1000, 7550, 0)]

  // It falls 42 in 850, 115 in 2300, and could fall 57 in the last 1150.
  expect corners(job, pad_in(job, 1000, 3600, 210))
    == [(3050, 4350, 168), (3050, 7550, 53), (1000, 7550, 0)]
}

test "a path can't gain length by doubling back over itself" {
  job = level_job(2000, 8000, 300, 1000, 1000)
  expect hitch(job, pad_in(job, 1000, 3600, 101)) == :steepness
}

test "a path stays level where it runs against the pad's edge" {
  var job = level_job(2650, 8000, 300, 1000, 2200)
  job.survey.obstacles = [Obstacle { name: "Bed", left: 0, near: 5100, width: 1750, depth: 2900 }]
  expect corners(job, pad_in(job, 1000, 3600, 100)) == [(2200, 4350, 100), (2200, 7550, 0)]
  job.survey.obstacles.push(Obstacle { name: "Shed", left: 0, near: 0, width: 2650, depth: 3600 })
  expect hitch(job, pad_in(job, 1000, 3600, 101)) == :steepness
}

test "a pad that covers the last square has to be at the gate's level" {
  var job = level_job(2000, 8000, 300, 1000, 1000)
  (job.limits.turning_circle, job.limits.path_width) = (1200, 1200)
  expect corners(job, pad_in(job, 1000, 6800, 0)) == [(1000, 7400, 0)]
  expect hitch(job, pad_in(job, 1000, 6800, 1)) == :steepness
}

test "with no path, the reason is the limit that stands in its way" {
  var job = level_job(2000, 8000, 200, 1000, 1000)
  job.survey.ground.levels = [0, 0, 0, 240, 240, 240, 0, 0, 0]

  // It's filled by 52 where it starts, and crosses the crest at +121.
  pad = pad_in(job, 1000, 1500, 160)
  for (dig, fill, expected) in [
    (119, 52, none),
    (118, 52, some(Hitch.dig)),
    (119, 51, :fill),
    (118, 51, :dig_and_fill),
  ] {
    (job.limits.deepest_dig, job.limits.highest_fill) = (dig, fill)
    expect hitch(job, pad) == expected
  }

  job.survey.obstacles = [Obstacle { name: "Bin", left: 899, near: 5000, width: 202, depth: 200 }]
  expect hitch(job, pad) == :room
}

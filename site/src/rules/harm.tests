// These tests walk over finishes in made-up yards with a tape and a level of their own. A proof is
// only as good as the definitions that it uses, and they would notice a slip in one of those.
import ./exhaustive { every_piece }
import ./finishes { find_finishes }
import ./geometry { Pose }
import ./helpers { Twist, falling_job, made_up_steep_job }
import ./review { review }
import ./shortlist { shortlist }
import ./survey { Fence, Obstacle, Swing }

type Small = Int where 0 <= it <= 20

data Yard {
  size: Small,
  step: Small,
  door: Small,
  swing: Swing,
  gate: Fence,
  humps: [Small; 9],
  drain: (Small, Small),
}

fn job_for(yard: Yard) -> Job {
  var job = falling_job(step: 100 + yard.step * 25)
  job.survey.ground.width = 7001 + yard.size * 150
  job.survey.ground.depth = 9000 - yard.size * 100
  for i, hump in yard.humps { job.survey.ground.levels[i] += hump * 9 }
  job.survey.door.centre = 1000 + yard.door * 250
  job.survey.door.swing = yard.swing
  job.survey.gate.fence = yard.gate
  job.survey.gate.centre = 6000
  job.survey.obstacles = [
    Obstacle {
      name: "Drain",
      left: yard.drain.0 * 300,
      near: 1600 + yard.drain.1 * 200,
      width: 500,
      depth: 500,
    },
  ]
  job
}

// Each peg counts for less the further away it is, and for nothing at the next peg.
fn level(job: Job, x: Int, y: Int) -> F64 {
  ground = job.survey.ground
  var total = 0.0
  for i, peg_level in ground.levels {
    total += F64(peg_level) * weight(x, ground.width, i % 3) * weight(y, ground.depth, i / 3)
  }

  total
}

// The middle peg stands on a whole millimetre, so the halves of an odd side aren't quite equal.
fn weight(at: Int, side: Int, peg: Int) -> F64 {
  middle = side / 2
  pegs_along = 1.0 + F64(at - middle) / F64(if at < middle { middle } else { side - middle })
  max(0.0, 1.0 - (pegs_along - F64(peg)).abs())
}

fn points_inside(area: Area) -> List<Point> {
  var points = List<Point>()
  for x in area.left + 50..area.right by 200 {
    for y in area.near + 50..area.far by 200 { points.push(Point { x, y }) }
  }

  points
}

fn is_inside(point: Point, area: Area) -> Bool {
  area.left < point.x < area.right and area.near < point.y < area.far
}

test "a finish stays above the ground, covers nothing twice and ends on the ground" (yard: Yard) {
  set_time_limit(2m)
  job = job_for(yard)
  for finish in find_finishes(job, 12) {
    layout = lay_out(job.survey, finish.pieces)
    threshold = level(job, job.survey.door.centre, 0) + F64(job.survey.door.step)
    ground = level(job, layout.end.at.x, layout.end.at.y)
    expect (threshold - F64(total_drop(finish.pieces)) - ground).abs() <= 1.1

    taken = layout.placed.map(placed => placed.area()) + [job.survey.obstacles[0].area()]
    for placed in layout.placed {
      for point in points_inside(placed.area()) {
        expect is_inside(point, job.survey.ground.area())
        expect taken.count(area => is_inside(point, area)) == 1
        expect level(job, point.x, point.y) <= F64(placed.deck_at(point) + job.limits.lip) + 1.5
      }
    }
  }
}

test "ground is gentle just when it's nowhere steep down its line of fall" (
  yard: Yard,
  left: Small,
  near: Small,
  ratio: Small,
) {
  compare_steepness(yard, left, near, ratio)
}

test "steep ground doesn't count against an area that only touches it, in a yard of odd width" {
  humps: [Small; 9] = [0, 6, 0, 17, 4, 0, 0, 0, 0]
  yard = Yard { size: 0, step: 0, door: 0, swing: :outward, gate: :left, humps, drain: (0, 0) }
  compare_steepness(yard, 15, 0, 18)
}

fn compare_steepness(yard: Yard, left: Small, near: Small, ratio: Small) {
  job = job_for(yard)
  area = Area {
    left: 2000 + left * 100,
    near: 2000 + near * 100,
    right: 3500 + left * 100,
    far: 3500 + near * 100,
  }

  var steepest = 0.0
  for x in area.left..=area.right by 25 {
    for y in area.near..=area.far by 25 {
      (beside, behind) =
        (if x == area.right { x - 1 } else { x + 1 }, if y == area.far { y - 1 } else { y + 1 })
      here = level(job, x, y)
      (across, out) = (level(job, beside, y) - here, level(job, x, behind) - here)
      steepest = max(steepest, (across * across + out * out).sqrt())
    }
  }

  // The samples are 25 apart, so they can't settle ground that's within a hair of the limit.
  share_of_limit = steepest * F64(15 + ratio)
  if (share_of_limit - 1.0).abs() > 0.02 {
    expect job.survey.ground.is_gentle(area, 15 + ratio) == (share_of_limit < 1.0)
  }
}

test "the made-up yards have finishes to walk over" {
  for n in 0..=4 {
    humps: [Small; 9] = [n, 0, 2 * n, 3, 9, n, 0, 12, 4]
    yard = Yard {
      size: 5 * n,
      step: 4 * n,
      door: 20 - 3 * n,
      swing: :outward,
      gate: :left,
      humps,
      drain: (n, 10),
    }

    expect not find_finishes(job_for(yard), 12).is_empty()
  }
}

// Runs a tape ahead of `start`, or behind it if `direction` is −1.
fn is_level_for_a_landing(job: Job, ramp: [Placed], start: Pose, direction: Int) -> Bool {
  door = job.survey.door
  swept = door.pose().area_ahead(if door.swing == :outward { door.width } else { 0 }, door.width)
  for distance in 50..job.limits.landing_length by 100 {
    point = start.offset(direction * distance)
    is_on_a_landing =
      ramp.any(placed => not placed.piece.is_section() and is_inside(point, placed.area().grown(1)))
    if not is_on_a_landing or is_inside(point, swept) { return false }
  }

  true
}

test "wherever she comes on to a finished ramp's landings, there's level deck to stop on" {
  set_time_limit(2m)

  // With no step and no fall, any pieces end on the ground.
  var job = falling_job(step: 0)
  job.survey.ground.levels = [0; 9]
  job.survey.door.swing = each(Swing.all)
  job.limits.landing_length = each(1200, 1500, 1800, 2400)
  clear_of_door = job.survey.door.pose().forward(job.survey.door.reach())
  choices = every_piece.filter(piece => piece is :landing(_, _) | :section(:s600, _))
  var ramps: List<List<Piece>> = [[]], finished = 0
  for _ in 0..3 {
    ramps = ramps.flat_map(before => choices.map(piece => before + [piece]))
    for pieces in ramps {
      found = review(job, pieces)
      if not found.is_finished() { continue }

      finished += 1
      ramp = found.layout.placed
      expect is_level_for_a_landing(job, ramp, clear_of_door, 1)
      for index, placed in ramp {
        if placed.piece.is_section() { continue }
        if index > 0 and pieces[index - 1].is_section() {
          expect is_level_for_a_landing(job, ramp, placed.entry, 1)
        }

        if pieces.get(index + 1) is not some(:landing(_, _)) {
          expect is_level_for_a_landing(job, ramp, placed.exit(), -1)
        }
      }
    }
  }

  expect finished >= 10
}

// Paving is measured in squares of this size.
const pace = 20

fn slab_under(paving: [Slab], point: Point) -> Slab? {
  paving.first_where(slab => slab.area().contains(Area.between(point, point)))
}

test "paving has no step or steep place, and takes the earth that its card says" {
  set_time_limit(5m)
  twist = each(Twist.all)
  var walked = 0
  for seed in 0..16 {
    job = made_up_steep_job(seed, twist)
    finish = shortlist(find_finishes(job, 12)).first() else continue
    if finish.pad is none { continue }

    walked += 1
    (ground, earth) = (job.survey.ground, finish.earth)
    var paved = 0, dug = 0, filled = 0
    for x in pace / 2..ground.width by pace {
      for y in pace / 2..ground.depth by pace {
        here = Point { x, y }
        level = slab_under(finish.paving, here)?.level_at(here) else continue
        for next in [Point { x: x + pace, y }, Point { x, y: y + pace }] {
          // At 1:20, a pace falls by a millimetre.
          onward = slab_under(finish.paving, next)?.level_at(next) else continue
          expect (onward - level).abs() <= 1
        }

        // Both levels are rounded, which can add a millimetre.
        depth = ground.level_at(here) - level
        expect -earth.highest_fill - 1 <= depth <= earth.deepest_dig + 1
        paved += pace * pace
        dug += max(0, depth) * pace * pace
        filled += max(0, -depth) * pace * pace
      }
    }

    // The squares can misjudge a path's width by a pace, which is a fortieth of the narrowest.
    expect (paved - earth.paved).abs() <= paved / 40
    expect (dug - earth.dug).abs() + (filled - earth.filled).abs() <= earth.moved() / 40
  }

  expect walked >= 2
}

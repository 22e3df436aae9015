// Walks over the paving of finishes in made-up yards, and measures it a small square at a time.
import ./finishes { find_finishes }
import ./geometry { Area, Point }
import ./helpers { Twist, made_up_steep_job }
import ./shortlist { shortlist }
import ./slab { Slab }

const pace = 20

fn slab_under(paving: [Slab], point: Point) -> Slab? {
  paving.first_where(slab => slab.area().contains(Area.between(point, point)))
}

test "paving has no step or steep place, and takes the earth that its card says" {
  set_time_limit(5m)
  twist = each(Twist.all)
  var walked = 0
  for seed in 0..16 {
    job = made_up_steep_job(seed, twist)
    finish = shortlist(find_finishes(job, 12)).first() else continue
    if finish.pad is none { continue }

    walked += 1
    (ground, earth) = (job.survey.ground, finish.earth)
    var paved = 0, dug = 0, filled = 0
    for x in pace / 2..ground.width by pace {
      for y in pace / 2..ground.depth by pace {
        here = Point { x, y }
        level = slab_under(finish.paving, here)?.level_at(here) else continue
        for next in [Point { x: x + pace, y }, Point { x, y: y + pace }] {
          // At 1:20, a pace falls by a millimetre.
          onward = slab_under(finish.paving, next)?.level_at(next) else continue
          expect (onward - level).abs() <= 1
        }

        // Both levels are rounded, which can add a millimetre.
        depth = ground.level_at(here) - level
        expect -earth.highest_fill - 1 <= depth <= earth.deepest_dig + 1
        paved += pace * pace
        dug += max(0, depth) * pace * pace
        filled += max(0, -depth) * pace * pace
      }
    }

    // The squares can misjudge a path's width by a pace, which is a fortieth of the narrowest.
    expect (paved - earth.paved).abs() <= paved / 40
    expect (dug - earth.dug).abs() + (filled - earth.filled).abs() <= earth.moved() / 40
  }

  expect walked >= 2
}

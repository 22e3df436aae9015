// Finishes that end on a pad.
import random
import ./answer { Searched }
import ./earth { Earth }
import ./exhaustive { every_piece }
import ./finishes { find_finishes, first_look, further_look }
import ./helpers {
  Twist, blank_job, down_the_slope, level_job, made_up_job, made_up_steep_job, offers, steep_job,
}
import ./job { Job }
import ./layout { lay_out }
import ./review { review }
import ./shortage { Shortage }
import ./stock { catalogue, needed }
import ./sweep { Bookmark }

test "a yard that tilts both ways is only finished by a pad, and least earth comes first" {
  var job = blank_job(step: 200)
  job.survey.ground.levels = [0, -112, -224, -112, -224, -336, -224, -336, -448]
  expect offers(job) == []

  job.groundworks = :allowed
  expect offers(job)[0].earth.moved() == find_finishes(job, 12).map(it => it.earth.moved()).min()

  by_hand = review(job.with_pad(-12), [:landing(:turning, :left), :section(:s1200, 100)])
  expect by_hand.is_finished()
  expect by_hand.way?.points.map(it => (it.x, it.y)) == [(1300, 750), (1300, 7550), (4000, 7550)]
}

test "where there's a finish without digging, the switch and a pad change no offer" {
  var compared = 0
  for seed in 0..12 {
    job = made_up_job(seed, Twist.all[seed % 4])
    without = offers(job)
    if without.is_empty() { continue }

    compared += 1
    expect offers(Job { ..job, groundworks: :allowed }) == without
      and offers(job.with_pad(70)) == without
  }

  expect compared >= 5
}

test "pieces that only lack a pad are kept, and more are offered if they'd save digging" {
  job = Job { ..steep_job(), pieces: down_the_slope, groundworks: each(:allowed, :pad(-360)) }
  found = offers(job)
  expect found.all(finish => finish.kept == 3) and found[0].pieces.size > 3
  expect found.any(finish => finish.pieces == job.pieces and finish.pad == -300)
}

test "an order is for a finish with a pad, if that needs fewer parts or is the only kind" {
  (is_steep, sections) = each((true, 1), (false, 0))
  var job = if is_steep { steep_job() } else { level_job(2000, 8000, 300, 1000, 1000) }
  job.groundworks = :allowed
  for part in catalogue {
    if part is not :leg(_) { job.stock.counts[part] = 0 }
  }

  job.stock.counts[:landing(:rest)] = 1
  job.stock.counts[:section(:s2400)] = sections
  job.limits.highest_fill = 150
  expect Searched(job, 12).answer(job, 12)
    == :nothing([Shortage { part: :section(:s2400), count: 1 }])
}

test "a long look for a ramp on the ground doesn't hold up the look for one on a pad" {
  job = Job { ..blank_job(step: 1100), groundworks: :allowed }
  start = [Bookmark { kept: 0 }, Bookmark { kept: 0, footing: :pad }]
  after = further_look(job, 12, start).bookmarks
  expect after.map(it => it.footing) == [:ground, :pad] and after.all(it => it.done > 0)
}

// Pieces and drops are drawn at random, with a pad wherever they end. If that's a finished job,
// this is the same job with no ramp, and with no part, no dig and no fill to spare.
fn with_one_way_out(seed: Int) -> Job? {
  var rng = random.new(seed), job = made_up_steep_job(seed, :plain)
  (job.limits.deepest_dig, job.limits.highest_fill) = (600, 600)
  for _ in 0..60 {
    ramp = List.filled_by(rng.between(2, 6), i => {
      piece =
        every_piece[if i > 0 and rng.below(3) > 0 { rng.below(4) } else { rng.between(4, 15) }]
      piece.with_drop(piece.length() / rng.between(12, 16))
    })

    layout = lay_out(job.survey, ramp)
    if layout.placed.any(placed => not job.survey.ground.area().contains(placed.area())) {
      continue
    }

    reviewed = review(job.with_pad(layout.deck), ramp)
    if not reviewed.is_finished() { continue }

    earth = Earth.under(job.survey.ground, reviewed.paving)
    (job.limits.deepest_dig, job.limits.highest_fill) = (earth.deepest_dig, earth.highest_fill)
    for part in catalogue { job.stock.counts[part] = needed(part, ramp, reviewed.legs) }
    return job
  }

  none
}

test "a yard with a pad that was laid by hand is never refused for good" {
  set_time_limit(5m)
  var compared = 0
  for seed in 0..300 {
    job = with_one_way_out(seed) else continue
    compared += 1
    var outcome = first_look(job, 12)
    while outcome.finishes.is_empty() and not outcome.bookmarks.is_empty() {
      outcome = further_look(job, 12, outcome.bookmarks)
    }

    expect (seed, outcome.finishes.is_empty()) == (seed, false)
  }

  expect compared >= 50
}

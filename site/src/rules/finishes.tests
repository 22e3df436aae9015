import random
import ./exhaustive { every_piece }
import ./helpers {
  Twist, blank_job, down_300, down_the_slope, falling_job, level_job, made_up_job, offers, shifted,
  steep_job,
}
import ./parts { Piece }
import ./review { review }
import ./stock { catalogue }
import ./survey { DoorWidth, Swing }

const top = Piece.landing(:turning, :right)

test "every finish carries on from the pieces that are there" {
  job = Job { ..falling_job(), pieces: [top, :section(:s1200, 100)] }
  finishes = find_finishes(job, 12)
  expect finishes.size > 1
  expect finishes.all(finish => finish.kept == 2 and finish.pieces[..2] == job.pieces)
}

test "if the parts are long enough already, only their legs are reset" {
  job = Job { ..falling_job(step: 130), pieces: [top, :section(:s2400, 60)] }
  [finish] = find_finishes(job, 12) else panic("there should be one finish")
  expect finish.pieces == [top, :section(:s2400, 145)] and finish.only_regrades(job.pieces)
}

test "a piece that breaks a limit is taken off" {
  job = Job { ..falling_job(), pieces: [top, :section(:s1200, 100), :section(:s600, 90)] }
  finishes = find_finishes(job, 12)
  expect not finishes.is_empty() and finishes.all(finish => finish.kept == 2)
}

test "a dead end is backed out of" {
  // This stops 250 short of the left fence, where nothing more will fit.
  job = Job {
    ..falling_job(step: 400),
    pieces: [:landing(:turning, :left), :section(:s2400, 200), :section(:s600, 50)],
  }

  finishes = find_finishes(job, 12)
  expect not finishes.is_empty() and finishes.all(finish => finish.kept == 1)
}

test "a finished ramp with up to three more pieces either keeps them, or just loses some" {
  set_time_limit(2m)
  spare = each(1..=3)
  var trimmed = 0
  for seed in 0..60 {
    var rng = random.stream(seed, spare), job = made_up_job(seed, Twist.all[seed % 4])
    ramp = find_finishes(job, 12).first()?.pieces else continue
    extras =
      List.filled_by(spare, _ => every_piece[rng.below(every_piece.size)].with_drop(rng.below(60)))
    job.pieces = ramp + extras
    job.groundworks = if seed % 3 == 0 { :pad(0) } else { :off }

    finishes = find_finishes(job, [12, 15, 25][rng.below(3)])
    if finishes.any(it => it.kept == job.pieces.size or it.only_regrades(job.pieces)) { continue }
    trimmed += 1
    expect (seed, finishes.any(finish => finish.pieces == ramp)) == (seed, true)
    expect finishes.all(finish => finish.kept == finish.pieces.size and finish.pad is none)
  }

  expect trimmed >= 15
}

test "a refit that keeps her pieces doesn't hide a shorter finish that takes one off" {
  var job = level_job(8000, 9000, 400, 4000, 4000)
  job.pieces = [:landing(:rest, :straight), :section(:s1200, 40)]
  job.stock.counts[:leg(:short)] = 0
  finishes = find_finishes(job, 12)
  shortest = [1, 2].map(kept => finishes.filter(it => it.kept == kept).map(it => it.length()).min())
  expect shortest == [6000, 8700]
}

test "nothing is offered where no ramp would help" {
  var job = falling_job()
  job.survey.gate.width = 800
  expect find_finishes(job, 12) == []
}

test "nothing is offered on ground that's only too steep on the diagonal" {
  // It's 1:41 along the house and 1:20 away from it, but 1:18 down its line of fall.
  var job = blank_job(step: 150)
  job.survey.ground.levels = [0, -96, -192, -200, -296, -392, -400, -496, -592]
  expect find_finishes(job, 12) == []
  expect review(job, []).faults == [:steep_at_gate]

  job.limits.ground_ratio = 18
  expect not find_finishes(job, 12).is_empty()
}

// The proofs would still hold if nothing were ever offered, so that's tested.
test "an open yard always has a finish, at the slope that was asked for" (
  step: u8,
  swing: Swing,
  is_gentle: Bool,
) {
  var job = falling_job(step: Int(step) * 2)
  job.survey.door.swing = swing
  ratio = if is_gentle { 15 } else { 12 }
  finishes = find_finishes(job, ratio)
  expect not finishes.is_empty()
  expect finishes.all(finish => finish.pieces.all(piece => piece.drop() * ratio <= piece.length()))
}

test "a high step is offered a finish when a wide door opens out and landings have to be long" {
  var job = falling_job(step: 800)
  job.limits.landing_length = 1500
  job.survey.door.swing = :outward
  job.survey.door.width = 1000
  expect not find_finishes(job, 12).is_empty()
}

// This is as long as the longest landing that's made.
type LandingLength = Int where 600 <= it <= 2400

// The step is too high for one flight, and for the sweep to make up for the other search.
test "with room and parts to spare, there's a finish whatever the door and the landings' length" (
  width: DoorWidth,
  swing: Swing,
  landing_length: LandingLength,
  has_to_turn: Bool,
) {
  set_time_limit(2m)
  var job = falling_job(step: 900)
  (job.survey.ground.width, job.survey.ground.depth) = if has_to_turn {
    (30_000, 9000)
  } else {
    (9000, 30_000)
  }

  (job.survey.door.width, job.survey.door.swing) = (width, swing)
  job.limits.landing_length = landing_length
  for part in catalogue { job.stock.counts[part] = 99 }
  expect not find_finishes(job, 12).is_empty()
}

test "a door by the fence gets a finish once she shifts the ramp, at once or by looking further" {
  job = shifted(blank_job(door: 600), each(-150, 150))
  fits = job.survey.shift > 0
  expect find_finishes(job, 12).is_empty() != fits
  expect further_look(job, 12, [Bookmark { kept: 0 }]).finishes.is_empty() != fits
}

test "a top landing that's been shifted off the doorway is swapped for a wider one" {
  job = shifted(blank_job(pieces: down_300), 301)
  found = find_finishes(job, 12)
  expect not found.is_empty()
  expect found.all(finish => finish.kept == 0 and finish.pieces[0] is :landing(:large, _))
}

test "a finish's pad is at the foot of the shifted ramp" {
  job = Job { ..shifted(steep_job(), 120), pieces: down_the_slope }
  finish = find_finishes(job, 12).first_where(it => it.pieces == job.pieces)
    else panic("it only lacks a pad")
  expect finish.pad == -300 and finish.paving[0].area().centre().x == 1620
}

test "a yard that tilts both ways is only finished by a pad, and least earth comes first" {
  var job = blank_job(step: 200)
  job.survey.ground.levels = [0, -112, -224, -112, -224, -336, -224, -336, -448]
  expect offers(job) == []

  job.groundworks = :allowed
  expect offers(job)[0].earth.moved() == find_finishes(job, 12).map(it => it.earth.moved()).min()

  by_hand = review(job.with_pad(-12), [:landing(:turning, :left), :section(:s1200, 100)])
  expect by_hand.is_finished()
  expect by_hand.way?.points.map(it => (it.x, it.y)) == [(1300, 750), (1300, 7550), (4000, 7550)]
}

test "where there's a finish without digging, the switch and a pad change no offer" {
  var compared = 0
  for seed in 0..12 {
    job = made_up_job(seed, Twist.all[seed % 4])
    without = offers(job)
    if without.is_empty() { continue }

    compared += 1
    expect offers(Job { ..job, groundworks: :allowed }) == without
      and offers(job.with_pad(70)) == without
  }

  expect compared >= 5
}

test "pieces that only lack a pad are kept, and more are offered if they'd save digging" {
  job = Job { ..steep_job(), pieces: down_the_slope, groundworks: each(:allowed, :pad(-360)) }
  found = offers(job)
  expect found.all(finish => finish.kept == 3) and found[0].pieces.size > 3
  expect found.any(finish => finish.pieces == job.pieces and finish.pad == -300)
}

test "a long look for a ramp on the ground doesn't hold up the look for one on a pad" {
  job = Job { ..blank_job(step: 1100), groundworks: :allowed }
  start = [Bookmark { kept: 0 }, Bookmark { kept: 0, footing: :pad }]
  after = further_look(job, 12, start).bookmarks
  expect after.map(it => it.footing) == [:ground, :pad] and after.all(it => it.done > 0)
}

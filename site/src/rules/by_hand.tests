// Ramps that a surveyor might build by hand, with no leg, room or dig to spare. They're made by
// chance, so they show what a search has to be able to match.
import random
import ./answer { Searched }
import ./arrival { foot_area }
import ./earth { Earth }
import ./exhaustive { every_piece }
import ./finishes { find_finishes, first_look, further_look }
import ./geometry { Turn }
import ./helpers { Twist, level_job, made_up_job, made_up_steep_job }
import ./job { Job }
import ./layout { lay_out }
import ./legs { LegSize }
import ./parts { Landing, Piece, Section, total_drop, total_length }
import ./review { review }
import ./stock { catalogue, needed }

// `ramp` passes every check, and begins with the job's own pieces.
pub data ByHand { job: Job, ramp: List<Piece> }

pub fn built_by_hand(seed: Int, twist: Twist, higher_by: Int = 0) -> ByHand? {
  var rng = random.stream(seed, Twist.all.size)
  var job = made_up_job(seed, twist)
  job.survey.door.step += higher_by

  // A gentler finish says where the landings can go, and leaves some play in the drops.
  gentle = try find_finishes(job, 13 + seed % 3).min_by(finish => finish.length())
  if gentle.kept != job.pieces.size { return none }

  var ramps = List<List<Piece>>()
  for _ in 0..60 {
    flat = job.pieces + cut_at_random(edit rng, gentle.pieces[gentle.kept..])
    ramp = sloped_at_random(edit rng, job, flat) else continue
    if review(job, ramp).is_finished() { ramps.push(ramp) }
  }

  // The hardest to match is the one that's most sparing with some size of leg.
  scarce = LegSize.all[rng.below(3)]
  best = try ramps.min_by(ramp => legs_of(scarce, job, ramp))
  for size in LegSize.all { job.stock.counts[:leg(size)] = legs_of(size, job, best) }
  ByHand { job, ramp: best }
}

fn legs_of(size: LegSize, job: Job, ramp: [Piece]) -> Int {
  review(job, ramp).legs.count(leg => size.fits(leg.height))
}

fn cut_at_random(edit rng: random.Rng, pieces: [Piece]) -> List<Piece> {
  var cut = List<Piece>(), uncut = 0
  for index, piece in pieces {
    if piece.is_section() { uncut += piece.length() } else { cut.push(piece) }
    if pieces.get(index + 1) is some(:section(_, _)) { continue }

    while uncut > 0 {
      section = Section.all[rng.below(min(uncut / 600, Section.all.size))]
      cut.push(:section(section, 0))
      uncut -= section.length
    }
  }

  cut
}

// Starts with each new section at 1:12, and eases some off until the ramp just meets the ground.
fn sloped_at_random(edit rng: random.Rng, job: Job, flat: [Piece]) -> List<Piece>? {
  kept = job.pieces.size
  var ramp = job.pieces + flat[kept..].map(piece => piece.with_drop(piece.length() / 12))
  var too_far = -lay_out(job.survey, ramp).drop_remaining()
  while too_far > 0 {
    index = kept + rng.below(ramp.size - kept)
    eased = min(min(too_far, ramp[index].drop()), rng.between(1, 60))
    ramp[index] = ramp[index].with_drop(ramp[index].drop() - eased)
    too_far -= eased
  }

  if too_far == 0 { ramp } else { none }
}

// A long ramp that winds at random, in a yard that's only just large enough for it.
pub fn fenced_in(seed: Int) -> ByHand? {
  var rng = random.new(seed)
  var ramp: List<Piece> = [:landing(:long, Turn.all[rng.below(3)])]
  for flight in 0..5 {
    if flight > 0 { ramp.push(:landing(:turning, Turn.all[rng.between(1, 2)])) }
    for _ in 0..rng.between(0, 3) {
      section = Section.all[rng.below(4)]
      ramp.push(:section(section, section.length / 12))
    }
  }

  var job = level_job(30_000, 30_000, min(total_drop(ramp), 2000), 15_000, 0)
  layout = lay_out(job.survey, ramp)
  var used = foot_area(layout.end, job.limits)
  for placed in layout.placed { used = used.around(placed.area()) }

  (left, right) = (rng.below(1200), rng.below(1200))
  job.survey.ground.width = left + used.right - used.left + right
  job.survey.ground.depth = used.far + rng.below(1200)
  job.survey.door.centre += left - used.left
  (job.survey.door.swing, job.survey.gate.swing) = (:outward, :outward)
  job.survey.gate.centre = rng.between(500, job.survey.ground.width - 500)
  for size in LegSize.all { job.stock.counts[:leg(size)] = legs_of(size, job, ramp) }
  if review(job, ramp).is_finished() { ByHand { job, ramp } } else { none }
}

// Pieces and drops are drawn at random, with a pad wherever they end. If that's a finished job,
// this is the same job with no ramp, and with no part, no dig and no fill to spare.
fn with_one_way_out(seed: Int) -> Job? {
  var rng = random.new(seed), job = made_up_steep_job(seed, :plain)
  (job.limits.deepest_dig, job.limits.highest_fill) = (600, 600)
  for _ in 0..60 {
    ramp = List.filled_by(rng.between(2, 6), i => {
      piece =
        every_piece[if i > 0 and rng.below(3) > 0 { rng.below(4) } else { rng.between(4, 15) }]
      piece.with_drop(piece.length() / rng.between(12, 16))
    })

    layout = lay_out(job.survey, ramp)
    if layout.placed.any(placed => not job.survey.ground.area().contains(placed.area())) {
      continue
    }

    reviewed = review(job.with_pad(layout.deck), ramp)
    if not reviewed.is_finished() { continue }

    earth = Earth.under(job.survey.ground, reviewed.paving)
    (job.limits.deepest_dig, job.limits.highest_fill) = (earth.deepest_dig, earth.highest_fill)
    for part in catalogue { job.stock.counts[part] = needed(part, ramp, reviewed.legs) }
    return job
  }

  none
}

test "with just the legs for a ramp that was built by hand, one as short is offered" {
  set_time_limit(3m)
  twist = each(Twist.all)
  var compared = 0
  for seed in 0..120 {
    built = built_by_hand(seed, twist, higher_by: seed % 2 * 120) else continue

    // Beyond about this length, the search may stop before it has tried every arrangement.
    if total_length(built.ramp) > 8400 { continue }
    compared += 1
    as_short = find_finishes(built.job, 12).filter(finish => {
      finish.kept == built.job.pieces.size and finish.length() <= total_length(built.ramp)
    })

    expect (seed, as_short.is_empty()) == (seed, false)
  }

  expect compared >= 10
}

test "a yard with a ramp that was built by hand is never refused for good" {
  set_time_limit(3m)
  var compared = 0
  for seed in 0..400 {
    built = fenced_in(seed) else continue
    compared += 1
    var searched = Searched(built.job, 12)
    while searched.can_go_on() { searched = searched.gone_on() }
    expect (seed, searched.answer(built.job, 12) is :found(_)) == (seed, true)
  }

  expect compared >= 30
}

test "a yard with a pad that was laid by hand is never refused for good" {
  set_time_limit(5m)
  var compared = 0
  for seed in 0..300 {
    job = with_one_way_out(seed) else continue
    compared += 1
    var findings = first_look(job, 12)
    while findings.finishes.is_empty() and not findings.bookmarks.is_empty() {
      findings = further_look(job, 12, findings.bookmarks)
    }

    expect (seed, findings.finishes.is_empty()) == (seed, false)
  }

  expect compared >= 50
}

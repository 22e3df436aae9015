import ./by_hand { built_by_hand }
import ./footing { Footing }
import ./helpers { Twist, level_job }
import ./job { Job }

const top = Piece.landing(:rest, :straight)
const long = Piece.section(:s2400, 0)

fn without_short_legs() -> Job {
  var job = level_job(3000, 9000, 400, 1500, 1500)
  job.stock.counts[:leg(:short)] = 0
  job
}

fn refit(
  job: Job,
  pieces: [Piece],
  kept: Size,
  footing: Footing = :ground,
  work: Int = 100_000,
) -> List<Piece>? {
  var left = work
  begun = Job { ..job, pieces: pieces[..kept] }
  refitted(Goal { job: begun, kept, ratio: 12, footing }, pieces, edit left)
}

test "only a 2400 section can step over the heights of a short leg" {
  var job = without_short_legs()
  expect refit(job, [top, long, long], 0)
    == [top, :section(:s1200, 100), :section(:s2400, 200), :section(:s1200, 100)]
  job.stock.counts[:section(:s2400)] = 0
  expect refit(job, [top, long, long], 0) is none
}

test "kept pieces stay as they are, and their legs, sections and drop all count" {
  var job = without_short_legs()
  pieces: List<Piece> = [top, :section(:s600, 50), long, :section(:s1800, 0)]
  expect refit(job, pieces, 2)?.map(piece => piece.drop()) == [0, 50, 50, 200, 100]

  match each(0..3) {
    0 => job.stock.counts[:leg(:medium)] = 7
    1 => job.stock.counts[:section(:s600)] = 1
    else => job.limits.flight_drop = 399
  }

  expect refit(job, pieces, 2) is none
}

test "a refit raises the pad to suit the legs in stock" {
  var job = level_job(2000, 12_000, 290, 1000, 1000)
  job.stock.counts[:leg(:stub)] = 0
  ramp = refit(job, [top, long], 0, footing: :pad) else panic("a higher pad needs no stub leg")
  reviewed = Footing.pad.review(job, ramp)
  expect reviewed.is_finished() and reviewed.layout.deck == 150

  job.limits.highest_fill = 149
  expect refit(job, [top, long], 0, footing: :pad) is none
}

test "a refit gives up once its work is spent" {
  expect refit(without_short_legs(), [top, long, long], 0, work: 10) is none
}

test "wherever a ramp can be built by hand, however long, a refit finds a way too" {
  set_time_limit(3m)
  twist = each(Twist.all)
  var compared = 0
  for seed in 0..50 {
    built = built_by_hand(seed, twist, higher_by: seed % 4 * 150) else continue
    compared += 1
    expect (seed, refit(built.job, built.ramp, built.job.pieces.size) is none) == (seed, false)
  }

  expect compared >= 5
}

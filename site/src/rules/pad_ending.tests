import ./footing { Footing }
import ./helpers { level_job, steep_job }

const top = Piece.landing(:rest, :straight)
const long = Piece.section(:s2400, 0)

fn pad_under(job: Job, ramp: List<Piece>?) -> Int? {
  reviewed = Footing.pad.review(job, try ramp)
  expect reviewed.is_finished()
  reviewed.layout.deck
}

test "on falling ground, the pad is as low as the ramp can get" {
  var job = steep_job()
  expect pad_under(job, graded_to_pad(job, [top, long, long], 0, 12)) == -300
  job.limits.highest_fill = 149
  expect graded_to_pad(job, [top, long, long], 0, 12) is none
}

test "the pad is raised until the ramp clears a crest" {
  var job = level_job(2000, 9600, 300, 1000, 1000)
  job.survey.ground.levels = [0, 0, 0, 300, 300, 300, -150, -150, -150]
  job.limits.ground_ratio = 4

  // The crest is two thirds of the way down the last section, which may have dropped 15 by then.
  expect pad_under(job, graded_to_pad(job, [top, long, :section(:s1800, 0)], 0, 12)) == 277
}

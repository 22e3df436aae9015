// Chooses the level of a pad for an arrangement to end on, and slopes the ramp down to it. Whatever
// it proposes is checked before it's offered.
import ./arrival { foot_area }
import ./geometry { Pose }
import ./grading { foot_levels, graded }
import ./job { Job }
import ./layout { lay_out }
import ./levels { Levels, common }
import ./limits { Ratio }
import ./parts { Piece }
import ./path { is_in_reach, pad_levels }
import ./room { depth_in_ground }
import ./route { Allowance }

// Those of the `foot`'s levels that would suit a pad at this end. It's a quick test, which only
// asks roughly about the path.
pub fn suited_to_pad(job: Job, end: Pose, foot: Levels) -> Levels? {
  (ground, area) = (job.survey.ground, foot_area(end, job.limits))
  above_ground = Levels { ..foot, low: max(foot.low, ground.level_at(end.at) - job.limits.lip) }
  levels = try common(above_ground, try Allowance.of(job.limits).levels_for(ground, area))
  if is_in_reach(job.survey, job.limits, area, levels) { levels } else { none }
}

// The pad gets the shortest path that any level allows, and is then as near the natural level at
// its middle as it can be. The slope is even, unless that would run into the ground.
pub fn graded_to_pad(job: Job, pieces: [Piece], kept: Size, ratio: Ratio) -> List<Piece>? {
  levels = try levels_with_path(job, pieces, kept, ratio, 1).first()
  middle = foot_area(lay_out(job.survey, pieces).end, job.limits).centre()
  padded = job.with_pad(levels.nearest(job.survey.ground.level_at(middle)))
  even = try graded(padded, pieces, kept, ratio)
  if too_deep_by(job, even) == 0 {
    even
  } else {
    graded(padded, pieces, kept, ratio, spread: :late)
  }
}

// The levels that the ramp can come down to, at which a pad would have a path. There's a range for
// each route, from the shortest, up to so many ranges.
pub fn levels_with_path(
  job: Job,
  pieces: [Piece],
  kept: Size,
  ratio: Ratio,
  up_to: Int,
) -> List<Levels> {
  layout = lay_out(job.survey, pieces)
  var wanted = suited_to_pad(job, layout.end, foot_levels(job, pieces, kept, ratio)) else return []

  // Dropping late keeps the deck as high as it can be, and it rises no faster than the pad does.
  while wanted.low <= wanted.high {
    late = graded(job.with_pad(wanted.low), pieces, kept, ratio, spread: :late)
      else panic("the foot can be at this level")
    excess = too_deep_by(job, late)
    if excess == 0 {
      area = foot_area(layout.end, job.limits)
      return pad_levels(job.survey, job.limits, layout.placed, area, wanted, up_to: up_to)
    }

    wanted.low += excess
  }

  []
}

fn too_deep_by(job: Job, pieces: [Piece]) -> Int {
  var excess = 0
  for placed in lay_out(job.survey, pieces).placed {
    excess = max(excess, depth_in_ground(job.survey.ground, placed) - job.limits.lip)
  }

  excess
}

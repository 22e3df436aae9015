// What it means for a search's ramps to end on the ground, or on a pad.
import ./arrival { foot_area }
import ./branch { Tip }
import ./earth { Earth }
import ./geometry { Pose }
import ./grading { Spread, graded }
import ./job { Job, PadLevel }
import ./layout { lay_out }
import ./levels { Levels, merged }
import ./limits { Limits, Ratio }
import ./pad_ending { graded_to_pad, levels_with_path, suited_to_pad }
import ./parts { Piece, ramp_width, total_length }
import ./review { Review, review }

pub type Footing = ground | pad

pub fn Footing.moves_earth(self) -> Bool { self == :pad }

pub fn Footing.is_allowed_in(self, job: Job) -> Bool {
  not @moves_earth() or job.groundworks != :off
}

// A pad is level with the foot. If none could be, it's left on the ground for the ramp to miss.
pub fn Footing.pad_for(self, job: Job, pieces: [Piece]) -> PadLevel? {
  if self == :ground { return none }
  layout = lay_out(job.survey, pieces)
  PadLevel.of(layout.deck) else layout.ground
}

// This takes no notice of the job's own pad.
pub fn Footing.review(self, job: Job, pieces: [Piece]) -> Review {
  pad = @pad_for(job, pieces)

  // A sweep reviews thousands of ramps, so the job is only copied if it has to be.
  if pad == job.pad() { review(job, pieces) } else { review(job.with_pad(pad), pieces) }
}

// How far above the natural ground the foot can be.
pub fn Footing.most_above_ground(self, limits: Limits) -> Int {
  match self {
    :ground => 0
    :pad => limits.highest_fill
  }
}

// A quick test of the ground beyond this tip, which has to be gentle, or else fit to be made level.
pub fn Footing.suits(self, job: Job, tip: Tip) -> Bool {
  match self {
    :ground => job.survey.ground.is_gentle(foot_area(tip.end, job.limits), job.limits.ground_ratio)
    :pad => suited_to_pad(job, tip.end, Levels { low: tip.lowest, high: tip.highest }) is not none
  }
}

// Whether both corners of a foot would be within the lip, if its middle met the footing exactly.
pub fn Footing.is_even_across(self, job: Job, end: Pose) -> Bool {
  if self == :pad { return true }

  ground = job.survey.ground
  middle = ground.level_at(end.at)
  [-ramp_width / 2, ramp_width / 2].all(side => {
    (ground.level_at(end.offset(0, right: side)) - middle).abs() <= job.limits.lip
  })
}

// Slopes the pieces after the first `kept` down to the footing. A pad's level and the spread depend
// on each other, so for a pad they're chosen together, whatever `spread` says.
pub fn Footing.graded(
  self,
  job: Job,
  pieces: [Piece],
  kept: Size,
  ratio: Ratio,
  spread: Spread = :even,
) -> List<Piece>? {
  match self {
    :ground => graded(job, pieces, kept, ratio, spread: spread)
    :pad => graded_to_pad(job, pieces, kept, ratio)
  }
}

// The levels at which these pieces could end, from the lowest. A pad can be at any that has a path.
pub fn Footing.levels(self, job: Job, pieces: [Piece], kept: Size, ratio: Ratio) -> List<Levels> {
  match self {
    :ground => [Levels.only(lay_out(job.survey, pieces).ground)]
    :pad => merged(levels_with_path(job, pieces, kept, ratio, Int.max_value()))
  }
}

// Of two finished ramps, the better costs less. That's the shorter, or the one that moves less
// earth.
pub fn Footing.cost(self, job: Job, pieces: [Piece]) -> Int {
  match self {
    :ground => total_length(pieces)
    :pad => Earth.under(job.survey.ground, @review(job, pieces).paving).moved()
  }
}

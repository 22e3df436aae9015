// What a search means its ramps to end on.
import ./job { Job, PadLevel }
import ./layout { lay_out }
import ./parts { Piece }
import ./review { Review, review }

pub type Footing = ground | pad

// A pad is level with the foot. If none could be, it's left on the ground for the ramp to miss.
pub fn Footing.pad_for(self, job: Job, pieces: [Piece]) -> PadLevel? {
  if self == :ground { return none }
  layout = lay_out(job.survey, pieces)
  PadLevel.of(layout.deck) else layout.ground
}

// This takes no notice of the job's own pad.
pub fn Footing.review(self, job: Job, pieces: [Piece]) -> Review {
  review(job.with_pad(@pad_for(job, pieces)), pieces)
}

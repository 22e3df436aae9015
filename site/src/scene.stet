// What the drawings show. That's the job's own ramp, unless the pointer is on a part or a finish,
// when it's the ramp that a click would make.
import ./desk
import ./rules/job { PadLevel }
import ./rules/limits { Limits }
import ./rules/parts { Piece }
import ./rules/review { Review, review }
import ./rules/survey { Survey }

// The first `solid` pieces are really there, and any others are drawn as ghosts.
pub data Scene { survey: Survey, limits: Limits, reviewed: Review, solid: Size }

data Preview { pieces: List<Piece>, kept: Size, pad: PadLevel? }

var preview: Preview? = none

pub live own = Scene {
  survey: desk.survey,
  limits: desk.limits,
  reviewed: desk.reviewed,
  solid: desk.pieces.size,
}

pub live shown = if @preview is some(trial) {
  Scene { ..@own, reviewed: review(desk.job.with_pad(trial.pad), trial.pieces), solid: trial.kept }
} else {
  @own
}

pub fn try_out(pieces: [Piece], kept: Size, pad: PadLevel?) {
  @preview = Preview { pieces, kept, pad }
}

pub fn end_preview() { @preview = none }

// A button that goes away never hears the pointer leave it.
task end_preview_on_change {
  restart on desk.job, desk.ratio

  end_preview()
}

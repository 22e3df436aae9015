// A way to finish a ramp, and the proved check that every offer rests on. Whatever a search
// proposes only becomes a Finish by passing it.
import ./earth { Earth }
import ./footing { Footing }
import ./job { Job, PadLevel }
import ./layout { lay_out }
import ./parts { Piece, total_length }
import ./promises {
  ends_on_a_pad, ends_on_the_ground, has_sound_pieces, is_laid_path, is_shared_start, is_sound_ramp,
  keeps_promises,
}
import ./review { review }
import ./slab { Slab }
import ./way { Way }

part proofs/finish

// `pieces` is the whole ramp from the door, and `kept` is how many it begins with that are the
// job's own, unchanged.
pub data Finish {
  pieces: List<Piece>,
  kept: Size,
  way: Way,
  pad: PadLevel? = none,
  paving: List<Slab> = [],
  earth: Earth = Earth {},
}

pub fn Finish.length(self) -> Int { total_length(@pieces) }

pub fn Finish.turns(self) -> Int { @pieces.count(piece => piece.turn() != :straight) }

// The job as it would be once this was accepted.
pub fn Finish.applied_to(self, job: Job) -> Job { Job { ..job.with_pad(@pad), pieces: @pieces } }

// Whether this has the same parts as `pieces`, in the same places, and only their drops differ.
pub fn Finish.only_regrades(self, pieces: [Piece]) -> Bool {
  @pieces.map(piece => piece.with_drop(0)) == pieces.map(piece => piece.with_drop(0))
}

pub fn Finish.keeps_every_part(self, pieces: [Piece]) -> Bool {
  @kept == pieces.size or @only_regrades(pieces)
}

// Those of the proposed ramps that pass the check, in the same order.
pub fn all_that_pass(job: Job, footing: Footing, proposed: [List<Piece>]) -> List<Finish> {
  claim every finish in result { keeps_promises(job, finish) }

  var finishes = List<Finish>()
  for pieces in proposed {
    // The prover can find this by itself, but only after a long search.
    invariant every done in finishes { keeps_promises(job, done) }

    finish = checked(job, pieces, footing.pad_for(job, pieces)) else continue
    push_checked(job, edit finishes, finish)
  }

  finishes
}

// This only pushes. As a function of its own, the step is much quicker to prove.
pub fn push_checked(job: Job, edit finishes: List<Finish>, take finish: Finish) {
  proved require keeps_promises(job, finish)
  proved require every done in finishes { keeps_promises(job, done) }
  claim every done in finishes { keeps_promises(job, done) }

  spec (before, added) = (finishes, finish)
  finishes.push(finish)
  prove identical(finishes[before.size], added)
  prove every i in 0..finishes.size { keeps_promises(job, finishes[i]) } by {
    carries_over(job, job, if i < before.size { before[i] } else { added }, finishes[i])
  }
}

fn checked(job: Job, pieces: [Piece], pad: PadLevel?) -> Finish? {
  claim if result is some(finish) { keeps_promises(job, finish) }

  if pad is not none and job.groundworks == :off { return none }

  found = review(job.with_pad(pad), pieces)
  if not found.is_finished() or found.layout.drop_remaining() != 0 { return none }
  earth = Earth.under(job.survey.ground, found.paving)
  kept = shared_start(pieces, job.pieces)
  way = try found.way

  // The review was of the job with this pad, which has the same survey, limits and stock.
  prove is_sound_ramp(job.with_pad(pad), pieces, pad, way, found.paving)
  prove has_sound_pieces(job, pieces, pad)
  prove if pad is some(level) {
    ends_on_a_pad(job.with_pad(pad), pieces, level, way, found.paving)
  }

  prove if pad is some(level) { ends_on_a_pad(job, pieces, level, way, found.paving) }
  prove if pad is none { ends_on_the_ground(job, pieces, way) }
  Finish { pieces, kept, way, pad, paving: found.paving, earth }
}

// A search that takes pieces off may put the same ones back.
fn shared_start(pieces: [Piece], others: [Piece]) -> Size {
  claim is_shared_start(pieces, others, result)

  most = min(pieces.size, others.size)
  for i in 0..most {
    if pieces[i] != others[i] { return i }
  }

  most
}

// What a search is asked for, and how either search tries ending a ramp where it has got to.
import ./arrival { foot_area }
import ./branch { Branch, Tip }
import ./footing { Footing }
import ./grading { Spread }
import ./job { Job }
import ./limits { Ratio }
import ./parts { Piece }
import ./space { Space }

// Ramps that begin with the job's first `kept` pieces, are no steeper than 1 in `ratio` after that,
// and end on this footing.
pub data Goal { job: read Job, kept: Size, ratio: Ratio, footing: Footing = :ground }
  where kept <= job.pieces.size

pub fn Goal.start(self) -> Branch { Branch.start(@job, @job.pieces[..@kept]) }

// How much too high this tip is to end where it is, at best.
pub fn Goal.shortfall(self, tip: Tip) -> Int {
  tip.shortfall(@job) - @footing.most_above_ground(@job.limits)
}

// A quick test of a tip that has no shortfall, which saves attempting most of the endings.
pub fn Goal.has_place_for_foot(self, space: Space, tip: Tip) -> Bool {
  space.has_room_for(foot_area(tip.end, @job.limits)) and @footing.suits(@job, tip)
}

// What came of trying to end an arrangement.
pub type Attempt =
  | finished(List<Piece>)
  // No drops bring these sections to the footing, so there was nothing to review.
  | unsloped
  // Only its heights are wrong, so other sections and drops may put it right.
  | misfit(is_short_of_legs: Bool)
  | no_way_to_gate
  | unsound

// Slopes the pieces after the kept ones down to the footing, and reviews the ramp.
pub fn Goal.attempt(self, arrangement: [Piece], spread: Spread = :even) -> Attempt {
  pieces = @footing.graded(@job, arrangement, @kept, @ratio, spread: spread) else return :unsloped
  found = @footing.review(@job, pieces)
  if found.is_finished() { return :finished(pieces) }
  if found.way is none { return :no_way_to_gate }
  if not found.faults.all(fault => fault.is_about_heights()) { return :unsound }
  :misfit(found.faults.any(fault => fault is :short_of(:leg(_), _)))
}

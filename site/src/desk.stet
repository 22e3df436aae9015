// The job that's open, and what's worked out from it. Every change to it goes through `change`, and
// is saved in the browser at once.
import storage
import extra/undo
import ./examples
import ./rules/job { Job }
import ./rules/limits { Ratio }
import ./rules/review

var history = undo.History<Job>.new(max_steps: 200)

// After another tab has changed the job, an undo here would throw its work away.
live store = storage.slot("job", examples.first_job(), on.outside_change: @history.clear())

pub live job = @store.value
pub live survey = @job.survey
pub live limits = @job.limits
pub live pieces = @job.pieces
pub live reviewed = review.review(@job, @pieces)
pub live can_undo = @history.can_undo()
pub live can_redo = @history.can_redo()

pub fn change(make_change: fn(edit Job)) {
  var changed = copy @job
  @history.change(edit changed, make_change)
  @store.set(changed)
}

pub fn open(opened: Job) { change(job => job = opened) }

pub fn undo_change() {
  var earlier = copy @job
  if @history.undo(edit earlier) { @store.set(earlier) }
}

pub fn redo_change() {
  var later = copy @job
  if @history.redo(edit later) { @store.set(later) }
}

// The slope of new sections. If the limits change so that the chosen one isn't among the choices,
// it goes back to the steepest.
var chosen_ratio: Ratio? = none

pub live ratios = @limits.slope_choices()

pub live ratio = if @chosen_ratio is some(chosen) and @ratios.has(chosen) {
  chosen
} else {
  @ratios[0]
}

pub fn choose_ratio(chosen: Ratio) { @chosen_ratio = chosen }

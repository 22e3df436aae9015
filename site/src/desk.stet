// The job that's open, and what's worked out from it. Every change to it goes through `change`.
import extra/undo
import ./examples
import ./rules/job { Job }
import ./rules/limits { Ratio }
import ./rules/review

pub var job = examples.first_job()
var history = undo.History<Job>.new(max_steps: 200)

pub live survey = @job.survey
pub live limits = @job.limits
pub live pieces = @job.pieces
pub live reviewed = review.review(@job, @pieces)
pub live can_undo = @history.can_undo()
pub live can_redo = @history.can_redo()

pub fn change(make_change: fn(edit Job)) { @history.change(edit @job, make_change) }

pub fn undo_change() { @history.undo(edit @job) }

pub fn redo_change() { @history.redo(edit @job) }

// The slope of new sections. If the limits change so that the chosen one isn't among the choices,
// it goes back to the steepest.
var chosen_ratio: Ratio? = none

pub live ratios = @limits.slope_choices()

pub live ratio = if @chosen_ratio is some(chosen) and @ratios.has(chosen) {
  chosen
} else {
  @ratios[0]
}

pub fn choose_ratio(chosen: Ratio) { @chosen_ratio = chosen }

// The job that's open, the earlier ones, and what's worked out from them. Every change goes through
// `save`, which writes it to the browser's storage at once.
import storage
import extra/undo
import ./examples
import ./rules/job { Job }
import ./rules/jobs { Entered, Jobs }
import ./rules/limits { Limits, Ratio }
import ./rules/review
import ./rules/stock { Stock }
import ./rules/survey { Survey }

// The list is undone with the job, or undoing the choice of an earlier job would lose that one.
var history = undo.History<Jobs>.new(max_steps: 200)

// The open job, while saving it would overwrite one that the list couldn't save.
var unsaved: Job? = none

live store = storage.slot("job", examples.first_job(), on.outside_change: follow_other_tab())
live earlier_store = storage.slot("earlier", List<Job>(), on.outside_change: follow_other_tab())

// These are saved apart, so that a tab that's out of date can't put one back by changing the other.
live stock_store = storage.slot<Stock?>("stock", none, on.outside_change: follow_other_tab())
live limits_store = storage.slot<Limits?>("limits", none, on.outside_change: follow_other_tab())

pub live job = @unsaved else @store.value
pub live earlier = @earlier_store.value
pub live entered = Entered { stock: @stock_store.value, limits: @limits_store.value }
pub live is_job_unreadable = @store.is_unreadable
pub live is_list_unreadable = @earlier_store.is_unreadable
pub live survey = @job.survey
pub live limits = @job.limits
pub live pieces = @job.pieces
pub live reviewed = review.review(@job, @pieces)
pub live can_undo = @history.can_undo()
pub live can_redo = @history.can_redo()

// After another tab has changed the jobs, an undo here would throw its work away.
fn follow_other_tab() {
  @history.clear()
  @unsaved = none
}

fn all_jobs() -> Jobs { Jobs { open: @job, earlier: @earlier, entered: @entered } }

fn save(jobs: Jobs) {
  if jobs.entered.stock != @entered.stock or @stock_store.has_failed {
    @stock_store.set(jobs.entered.stock)
  }

  if jobs.entered.limits != @entered.limits or @limits_store.has_failed {
    @limits_store.set(jobs.entered.limits)
  }

  if jobs.earlier != @earlier or @earlier_store.has_failed { @earlier_store.set(jobs.earlier) }
  @unsaved = if @earlier_store.has_failed { jobs.open } else { none }
  if @unsaved is none { @store.set(jobs.open) }
}

fn change_jobs(make_change: fn(edit Jobs)) {
  var changed = all_jobs()
  @history.change(edit changed, make_change)
  save(changed)
}

pub fn change(make_change: fn(edit Job)) {
  var changed = copy @job
  make_change(edit changed)
  revise(changed)
}

// For another version of the open job, which doesn't put this one among the earlier jobs.
pub fn revise(revised: Job) { change_jobs(jobs => jobs.revise(revised)) }

pub fn start(address: Str, surveyed: Survey) {
  catch_up()
  change_jobs(jobs => jobs.start(address, surveyed))
}

pub fn open(opened: Job) {
  catch_up()
  change_jobs(jobs => jobs.replace_open(opened))
}

pub fn return_to(chosen: Job) {
  catch_up()
  change_jobs(jobs => jobs.return_to(chosen))
}

// A tab that was frozen may not have heard of another's work, which it's about to replace.
fn catch_up() {
  @store.read_again()
  @earlier_store.read_again()
  @stock_store.read_again()
  @limits_store.read_again()
}

pub fn undo_change() {
  var jobs = all_jobs()
  if @history.undo(edit jobs) { save(jobs) }
}

pub fn redo_change() {
  var jobs = all_jobs()
  if @history.redo(edit jobs) { save(jobs) }
}

// The slope of new sections. If the limits change so that the chosen one isn't among the choices,
// it goes back to the steepest.
var chosen_ratio: Ratio? = none

pub live ratios = @limits.slope_choices()

pub live ratio = if @chosen_ratio is some(chosen) and @ratios.has(chosen) {
  chosen
} else {
  @ratios[0]
}

pub fn choose_ratio(chosen: Ratio) { @chosen_ratio = chosen }

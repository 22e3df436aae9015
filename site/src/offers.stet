// The finishes on offer. They're searched for in a worker, so that the page never waits.
import worker
import ./desk
import ./rules/finishes { Finish, find_finishes }
import ./rules/job { Job }
import ./rules/limits { Ratio }
import ./rules/shortlist { shortlist }

// Finishes are only good for the very job that they were found for.
data Found { job: Job, ratio: Ratio, finishes: List<Finish> }

var found: Found? = none

// This is none while the search is catching up with a change.
pub live current: List<Finish>? = if @found is some(last)
    and last.job == desk.job
    and last.ratio == desk.ratio {
  last.finishes
} else {
  none
}

task search {
  run while not desk.reviewed.is_finished()
  restart on desk.job, desk.ratio

  // Stopping a search ends its worker, so let a burst of clicks finish first.
  await sleep(100ms)
  (job, ratio) = (desk.job, desk.ratio)
  finishes = await worker.run(() => best_finishes(job, ratio)) else best_finishes(job, ratio)
  @found = Found { job, ratio, finishes }
}

fn best_finishes(job: Job, ratio: Ratio) -> List<Finish> { shortlist(find_finishes(job, ratio)) }

// Does nothing if the job has changed since this finish was offered.
pub fn accept(finish: Finish) {
  if @current is some(finishes) and finishes.has(finish) {
    desk.change(job => job.pieces = finish.pieces)
  }
}

// The finishes on offer. They're searched for in a worker, so that the page never waits.
import worker
import ./desk
import ./rules/finishes { Finish, find_finishes }
import ./rules/job { Job }
import ./rules/limits { Ratio }
import ./rules/shortage { Shortage, parts_to_order }
import ./rules/shortlist { shortlist }

pub type Answer = searching | found(List<Finish>) | nothing(to_order: List<Shortage>)

// An answer is only good for the very job and slope that it was found for.
data Searched { job: Job, ratio: Ratio, answer: Answer }

var latest: Searched? = none

pub live current: Answer = if @latest is some(last)
    and last.job == desk.job
    and last.ratio == desk.ratio {
  last.answer
} else {
  :searching
}

task search {
  run while not desk.reviewed.is_finished()
  restart on desk.job, desk.ratio

  // Stopping a search ends its worker, so let a burst of clicks finish first.
  await sleep(100ms)
  (job, ratio) = (desk.job, desk.ratio)
  answer = await worker.run(() => answer_for(job, ratio)) else answer_for(job, ratio)
  @latest = Searched { job, ratio, answer }
}

fn answer_for(job: Job, ratio: Ratio) -> Answer {
  finishes = shortlist(find_finishes(job, ratio))
  if finishes.is_empty() { :nothing(parts_to_order(job, ratio)) } else { :found(finishes) }
}

// Does nothing if the job has changed since this finish was offered.
pub fn accept(finish: Finish) {
  if @current is :found(finishes) and finishes.has(finish) {
    desk.change(job => job.pieces = finish.pieces)
  }
}

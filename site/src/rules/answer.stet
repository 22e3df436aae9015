// What the page offers and accepts. A search takes a while, and the job may have changed by the
// time it ends, so its finishes are kept with the job that they were found for.
import ./finish { Finish, carries_over, push_checked }
import ./finishes { find_finishes, first_look, further_look }
import ./job { Job }
import ./limits { Ratio }
import ./order { Shortage }
import ./promises { keeps_promises }
import ./shortage { parts_to_order }
import ./shortlist { shortlist }
import ./sweep { Bookmark }

// `nothing` is only said of a search that ran to its end.
pub type Answer =
  | searching
  | found(List<Finish>)
  | nothing_yet(to_order: List<Shortage>)
  | nothing(to_order: List<Shortage>)

// The fields are private, so a finish only gets to the page through `answer` and `accept`.
pub type Searched {
  job: Job,
  ratio: Ratio,
  finishes: List<Finish>,
  bookmarks: List<Bookmark>,
  to_order: List<Shortage>,
}
  claim every finish in @finishes { keeps_promises(@job, finish) }

pub fn Searched.new(job: Job, ratio: Ratio) -> Searched {
  claim result.job == job and result.ratio == ratio
  claim result.finishes == shortlist(find_finishes(job, ratio))
  claim if result.finishes.is_empty() { result.to_order == parts_to_order(job, ratio) }

  findings = first_look(job, ratio)
  finishes = best_of(job, findings.finishes)
  to_order = if finishes.is_empty() { parts_to_order(job, ratio) } else { [] }
  Searched { job, ratio, finishes, bookmarks: findings.bookmarks, to_order }
}

pub fn Searched.can_go_on(self) -> Bool { @finishes.is_empty() and not @bookmarks.is_empty() }

// The same search, after another stretch of work.
pub fn Searched.gone_on(self) -> Searched {
  require @can_go_on()
  claim result.job == @job and result.ratio == @ratio and result.to_order == @to_order

  findings = further_look(@job, @ratio, @bookmarks)
  Searched { ..self, finishes: best_of(@job, findings.finishes), bookmarks: findings.bookmarks }
}

// The shortlist, copied from the finishes that were checked, so that the proof can follow each one.
fn best_of(job: Job, found: [Finish]) -> List<Finish> {
  proved require every finish in found { keeps_promises(job, finish) }
  claim every finish in result { keeps_promises(job, finish) }
  claim result == shortlist(found)

  picked = shortlist(found)
  var best = List<Finish>()
  for i, finish in picked {
    invariant best == picked[..i]

    index = found.find(finish) else panic("it was picked from these")
    push_checked(job, edit best, found[index])
  }

  best
}

// What to show beside this job and slope, which may not be the ones that were searched.
pub fn Searched.answer(self, job: Job, ratio: Ratio) -> Answer {
  claim if result is :found(finishes) {
    every finish in finishes { keeps_promises(job, finish) }
  }

  claim (result is :searching) == (job != @job or ratio != @ratio)
  claim if result is not :searching and not @finishes.is_empty() { result == :found(@finishes) }
  claim if result is not :searching { (result is :nothing_yet(_)) == @can_go_on() }
  claim if result is :nothing_yet(to_order) | :nothing(to_order) { to_order == @to_order }

  if job != @job or ratio != @ratio { return :searching }
  prove every finish in @finishes { keeps_promises(job, finish) } by {
    carries_over(@job, job, finish, finish)
  }

  if @can_go_on() { return :nothing_yet(@to_order) }
  if @finishes.is_empty() { :nothing(@to_order) } else { :found(@finishes) }
}

// The job with this finish as its ramp and its pad, or none if the finish isn't on offer for it.
pub fn Searched.accept(self, job: Job, ratio: Ratio, finish: Finish) -> Job? {
  claim (result is not none) == (@answer(job, ratio) is :found(finishes) and finishes.has(finish))
  claim if result is some(finished) {
    keeps_promises(job, finish)
      and identical(finished, Job { ..job.with_pad(finish.pad), pieces: finish.pieces })
  }

  // Accepting a finish never changes the shift.
  claim if result is some(finished) { finished.survey.shift == job.survey.shift }

  :found(finishes) = @answer(job, ratio) else return none
  index = try finishes.find(finish)
  prove keeps_promises(job, finish) by { carries_over(@job, job, @finishes[index], finish) }
  finish.applied_to(job)
}

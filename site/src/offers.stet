// The finishes on offer. They're searched for in a worker, so that the page never waits.
import worker
import ./desk
import ./rules/answer { Answer, Searched }
import ./rules/finish { Finish }
import ./rules/review { review }

var latest: Searched? = none

// What Keep looking has made of the latest search.
var further: Searched? = none

live searched = if @further is none { @latest } else { @further }
pub live current: Answer = @searched?.answer(desk.job, desk.ratio) else :searching

// `answer` is proved for whichever job it's given, and this checks that it's given the open one.
tested claim if @current is :found(finishes) {
  finishes.all(finish => review(finish.applied_to(desk.job), finish.pieces).is_finished())
}

task search {
  run while not desk.reviewed.is_finished()
  restart on desk.job, desk.ratio

  // Stopping a search ends its worker, so let a burst of clicks finish first.
  await sleep(100ms)
  (job, ratio) = (desk.job, desk.ratio)
  @latest = await worker.run(() => Searched(job, ratio)) else Searched(job, ratio)
}

// After a stop, it carries on from where it had got to.
pub action keep_looking() {
  skip if running

  while @current is :nothing_yet(_) {
    // With no worker, this is the page's chance to draw and to hear Stop.
    await sleep(20ms)
    so_far = @searched else return
    @further = await worker.run(() => so_far.gone_on()) else so_far.gone_on()
  }
}

pub fn stop_looking() { keep_looking.stop() }

task forget_on_change {
  restart on desk.job, desk.ratio

  stop_looking()
  @further = none
}

// Does nothing if the job has changed since this finish was offered.
pub fn accept(finish: Finish) {
  // The job only ever becomes what `Searched.accept` made of the one that's open.
  claim before desk.revise(revised) {
    any Searched.accept(_, job, _, chosen) returned some(finished) {
      identical(job, old desk.job) and chosen == finish and identical(revised, finished)
    }
  }

  claim never uses desk.change
  claim never uses desk.start
  claim never uses desk.open
  claim never uses desk.return_to

  finished = @searched?.accept(desk.job, desk.ratio, finish) else return
  desk.revise(finished)
}

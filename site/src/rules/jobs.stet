// The job that's open, the ones that it has replaced, and what the next one will start with.
import ./job { Job }
import ./limits { Limits }
import ./stock { Stock }
import ./survey { Survey }

const most_earlier = 10

// Each is as it stood when it was last changed, in whichever job, or none if it never has been.
pub data Entered { stock: Stock?, limits: Limits? }

// The newest of the `earlier` jobs comes first.
pub data Jobs { open: Job, earlier: List<Job>, entered: Entered }

// For another version of the open job.
pub fn Jobs.revise(edit self, take job: Job) {
  claim identical(@open, job) and identical(@earlier, old @earlier)
  claim @entered.stock == if job.stock == old @open.stock { old @entered.stock } else { job.stock }
  claim @entered.limits
    == if job.limits == old @open.limits { old @entered.limits } else { job.limits }

  if job.stock != @open.stock { @entered.stock = job.stock }
  if job.limits != @open.limits { @entered.limits = job.limits }
  @open = job
}

// The limits and the stock belong to the team, and so carry over from one address to the next.
pub fn Jobs.start(edit self, address: Str, survey: Survey) {
  claim @open.stock == (old @entered.stock else old @open.stock)
  claim @open.limits == (old @entered.limits else old @open.limits)
  claim identical(@entered, old @entered) and @earlier.first() == old @open

  (stock, limits) = (@entered.stock else @open.stock, @entered.limits else @open.limits)
  @replace_open(Job { address, survey, limits, stock })
}

pub fn Jobs.replace_open(edit self, take job: Job) {
  claim identical(@open, job)

  // Looking at a job isn't a change to the stock or the limits.
  claim identical(@entered, old @entered)

  // The job that was open is never lost, and is listed once.
  claim @earlier.first() == old @open
  claim every i in 1..@earlier.size { @earlier[i] != old @open }

  // Another only goes if it's the oldest, and the list is full.
  spec others = (old @earlier).filter(other => other != old @open)
  claim @earlier[1..] == others[..min(others.size, 9)]

  @earlier = [@open] + @earlier.filter(other => other != @open)
  @earlier.truncate(most_earlier)
  @open = job
}

// It comes off the list first, which leaves room for the job that it replaces.
pub fn Jobs.return_to(edit self, job: Job) {
  claim identical(@open, job) and @earlier.first() == old @open
  claim identical(@entered, old @entered)
  spec others = (old @earlier).filter(other => other != job).filter(other => other != old @open)
  claim @earlier[1..] == others[..min(others.size, 9)]
  claim every i in 1..@earlier.size { @earlier[i] != job }

  @earlier.retain(other => other != job)
  @replace_open(job)
}

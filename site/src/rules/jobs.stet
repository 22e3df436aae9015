// The job that's open, and the ones that it has replaced.
import ./job { Job }

const most_earlier = 10

// The newest of the `earlier` jobs comes first.
pub data Jobs { open: Job, earlier: List<Job> }

pub fn Jobs.replace_open(edit self, take job: Job) {
  claim identical(@open, job)

  // The job that was open is never lost, and is listed once.
  claim @earlier.first() == old @open
  claim every i in 1..@earlier.size { @earlier[i] != old @open }

  // Another only goes if it's the oldest, and the list is full.
  spec others = (old @earlier).filter(other => other != old @open)
  claim @earlier[1..] == others[..min(others.size, 9)]

  @earlier = [@open] + @earlier.filter(other => other != @open)
  @earlier.truncate(most_earlier)
  @open = job
}

// It comes off the list first, which leaves room for the job that it replaces.
pub fn Jobs.return_to(edit self, job: Job) {
  claim identical(@open, job) and @earlier.first() == old @open
  spec others = (old @earlier).filter(other => other != job).filter(other => other != old @open)
  claim @earlier[1..] == others[..min(others.size, 9)]
  claim every i in 1..@earlier.size { @earlier[i] != job }

  @earlier.retain(other => other != job)
  @replace_open(job)
}

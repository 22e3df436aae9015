// Chooses which searches to run, and how many of the job's pieces each is to keep. None of this is
// proved, since whatever it proposes is checked before it's offered.
import ./finishes { finishes_from_full_depot }
import ./footing { Footing }
import ./goal { Goal }
import ./job { Job }
import ./limits { Ratio }
import ./parts { Piece, total_length }
import ./search { propose }
import ./sweep { Bookmark, sweep_from }

// How far back a ramp is taken when it has led into a dead end.
pub const most_taken_off = 3

// Being told that no ramp fits is worse than a wait, so the sweep gets this much work before that.
// It gets as much again each time that it's asked to look further.
const last_resort_work = 1_000_000

// Getting round a shortage of legs can make a ramp much longer. So the search isn't settled by a
// ramp that had to be refitted, and goes on to look for a shorter one.
pub data Proposals {
  ramps: List<List<Piece>> = [],
  is_settled: Bool = false,
  bookmarks: List<Bookmark> = [],
}

// The quick search, then the ramps that it would find in a full depot, and then a long sweep. Each
// is only tried if those before it leave the matter open.
pub fn thorough_search(job: Job, ratio: Ratio, footing: Footing) -> Proposals {
  var found = continuations(job, ratio, footing)
  if found.is_settled { return found }

  // The search takes other turns with other stock. An order is for one of these, so they have to be
  // tried once it has come.
  in_stock = finishes_from_full_depot(job, ratio, footing)
    .filter(finish => footing.review(job, finish.pieces).is_finished())
  found.add_shorter(in_stock.map(finish => finish.pieces))
  if in_stock.is_empty() { found.sweep(job, ratio, last_resorts(job, ratio, footing)) }
  found
}

// The quick search. It only takes more pieces off while it isn't settled.
pub fn continuations(job: Job, ratio: Ratio, footing: Footing) -> Proposals {
  var found = Proposals {}
  for kept in beginnings(job, footing) {
    proposed = propose(Goal { job, kept, ratio, footing })
    found.add_shorter(proposed.ramps)
    found.is_settled = not proposed.are_all_refitted
    if found.is_settled { break }
  }

  found
}

// Carries on with the long sweep, from where it stopped.
pub fn resumed_sweeps(job: Job, ratio: Ratio, bookmarks: [Bookmark]) -> Proposals {
  var found = Proposals {}
  found.sweep(job, ratio, bookmarks)
  found
}

// The numbers of pieces that are worth keeping, from the most. The last is to start again.
fn beginnings(job: Job, footing: Footing) -> List<Size> {
  var sizes = List<Size>()
  for kept in reverse 0..=job.pieces.size {
    if sizes.size > most_taken_off and kept > 0 { continue }
    if can_keep(job, kept, footing) { sizes.push(kept) }
  }

  sizes
}

pub fn can_keep(job: Job, kept: Size, footing: Footing) -> Bool {
  footing.review(job, job.pieces[..kept]).faults.all(fault => fault.is_about_the_ending())
}

// Where the long sweep starts. From the door it comes to every ramp, but for those that keep a
// piece that's steeper than it would choose. There are none of these if the site itself is at
// fault.
fn last_resorts(job: Job, ratio: Ratio, footing: Footing) -> List<Bookmark> {
  beginnings(job, footing)
    .reversed()
    .filter(
      kept => kept == 0 or job.pieces[..kept].any(piece => piece.drop() * ratio > piece.length())
    )
    .map(kept => Bookmark { kept, footing })
}

fn Proposals.to_beat(self) -> Int {
  @ramps.map(pieces => total_length(pieces)).min() else Int.max_value()
}

fn Proposals.add_shorter(edit self, more: [List<Piece>]) {
  to_beat = @to_beat()
  @ramps.append(more.filter(pieces => total_length(pieces) < to_beat))
}

// Takes these sweeps in turn, until one finds a ramp or stops early.
fn Proposals.sweep(edit self, job: Job, ratio: Ratio, bookmarks: [Bookmark]) {
  for index, bookmark in bookmarks {
    swept = sweep_from(bookmark, job, ratio, @to_beat(), last_resort_work)
    if swept.best is some(pieces) {
      @ramps.push(pieces)
      return
    }

    if swept.stopped_at is some(stopped_at) {
      @bookmarks = [stopped_at] + bookmarks[index + 1..]
      return
    }
  }
}

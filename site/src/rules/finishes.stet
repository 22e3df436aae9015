// The finishes that the page offers. The search proposes them, and the check in finish.stet
// decides.
import ./finish { Finish, all_that_pass }
import ./footing { Footing }
import ./grading { graded }
import ./job { Job }
import ./limits { Ratio }
import ./pad_ending { graded_to_pad }
import ./parts { Piece, total_length }
import ./promises { keeps_promises }
import ./review { review }
import ./search { propose }
import ./stock { Stock, catalogue }
import ./sweep { Bookmark, sweep_from }

// How many shorter beginnings are tried when a ramp has led into a dead end.
const retreats = 3

// Being told that no ramp fits is worse than a wait, so the sweep gets this much work before that.
// It gets as much again each time that it's asked to look further.
const last_resort_work = 1_000_000

// If there are no `finishes`, the search can go on from its `bookmarks`, or else it ran to its end.
pub data Findings { finishes: List<Finish>, bookmarks: List<Bookmark> }

// Ways to finish the job's ramp, whose new sections are no steeper than 1 in `ratio`.
export fn first_look(job: Job, ratio: Ratio) -> Findings {
  // Each obeys every slope and landing limit, uses only parts in stock, and ends on the ground or
  // on a pad.
  claim every finish in result.finishes { keeps_promises(job, finish) }

  // Digging is a last resort.
  spec switched_off = look(Job { ..job, groundworks: :off }, ratio, :ground)
  claim if job.groundworks == :off or not switched_off.finishes.is_empty() {
    result == switched_off
  }

  on_ground = look(Job { ..job, groundworks: :off }, ratio, :ground)
  if job.groundworks == :off or not on_ground.finishes.is_empty() { return on_ground }

  on_pad = look(job.with_pad(none), ratio, :pad)
  Findings { ..on_pad, bookmarks: on_ground.bookmarks + on_pad.bookmarks }
}

fn look(job: Job, ratio: Ratio, footing: Footing) -> Findings {
  claim every finish in result.finishes { keeps_promises(job, finish) }

  found = proposals(job, ratio, footing)
  finishes = all_that_pass(job, footing, found.proposals)
  if footing == :ground and not finishes.any(finish => finish.keeps_every_part(job.pieces)) {
    built = with_nothing_added(job)
    if not built.is_empty() { return Findings { finishes: built, bookmarks: [] } }
  }

  Findings { finishes, bookmarks: found.bookmarks }
}

// The searches always add a piece, so they miss a ramp that only has a pad or a few pieces to
// spare.
fn with_nothing_added(job: Job) -> List<Finish> {
  claim every finish in result { keeps_promises(job, finish) }

  whole = all_that_pass(job, :ground, [job.pieces])
  if not whole.is_empty() { return whole }

  size = job.pieces.size
  all_that_pass(job, :ground, List.filled_by(min(retreats, size), i => job.pieces[..size - 1 - i]))
}

// Each footing gets its turn, since the sweep for the first may never end.
export fn further_look(job: Job, ratio: Ratio, bookmarks: List<Bookmark>) -> Findings {
  claim every finish in result.finishes { keeps_promises(job, finish) }

  var left = List<Bookmark>()
  for footing in Footing.all {
    var found = Gathered {}
    found.sweep(job.with_pad(none), ratio, bookmarks.filter(it => it.footing == footing))
    finishes = all_that_pass(job, footing, found.proposals)
    if not finishes.is_empty() { return Findings { finishes, bookmarks: [] } }
    left.extend(found.bookmarks)
  }

  Findings { finishes: [], bookmarks: left }
}

// What's found without Keep looking.
pub fn find_finishes(job: Job, ratio: Ratio) -> List<Finish> {
  claim every finish in result { keeps_promises(job, finish) }

  first_look(job, ratio).finishes
}

// What could be built if nothing were out of stock, as far as can be found with no last resort.
// It's the same whatever the job's stock is.
export fn finishes_from_full_depot(job: Job, ratio: Ratio, footing: Footing) -> List<Finish> {
  if footing == :pad and job.groundworks == :off { return [] }

  full = Job {
    ..job.with_pad(none),
    stock: Stock { counts: Map.of(catalogue, part => (part, 999)) },
  }

  all_that_pass(full, footing, continuations(full, ratio, footing).proposals)
}

// Getting round a shortage of legs can make a ramp much longer. So the search isn't settled by a
// ramp that had to be refitted, and goes on to look for a shorter one.
type Gathered {
  proposals: List<List<Piece>> = [],
  is_settled: Bool = false,
  bookmarks: List<Bookmark> = [],
}

fn Gathered.to_beat(self) -> Int {
  @proposals.map(pieces => total_length(pieces)).min() else Int.max_value()
}

fn Gathered.add_shorter(edit self, more: [List<Piece>]) {
  to_beat = @to_beat()
  @proposals.append(more.filter(pieces => total_length(pieces) < to_beat))
}

// Takes these sweeps in turn, until one finds a ramp or stops early.
fn Gathered.sweep(edit self, job: Job, ratio: Ratio, bookmarks: [Bookmark]) {
  for index, bookmark in bookmarks {
    swept = sweep_from(bookmark, job, ratio, @to_beat(), last_resort_work)
    if swept.best is some(pieces) {
      @proposals.push(pieces)
      return
    }

    if swept.stopped_at is some(stopped_at) {
      @bookmarks = [stopped_at] + bookmarks[index + 1..]
      return
    }
  }
}

fn proposals(job: Job, ratio: Ratio, footing: Footing) -> Gathered {
  var found = continuations(job, ratio, footing)
  if found.is_settled { return found }

  // The search takes other turns with other stock. An order is for one of these, so they have to be
  // tried once it has come.
  in_stock = finishes_from_full_depot(job, ratio, footing)
    .filter(finish => footing.review(job, finish.pieces).is_finished())
  found.add_shorter(in_stock.map(finish => finish.pieces))
  if in_stock.is_empty() { found.sweep(job, ratio, last_resorts(job, ratio, footing)) }
  found
}

// A sweep from the door comes to every ramp, but for those that keep a piece that's steeper than
// it would choose. There are none of these if the site itself is at fault.
fn last_resorts(job: Job, ratio: Ratio, footing: Footing) -> List<Bookmark> {
  beginnings(job, footing)
    .reversed()
    .filter(
      kept => kept == 0 or job.pieces[..kept].any(piece => piece.drop() * ratio > piece.length())
    )
    .map(kept => Bookmark { kept, footing })
}

// Pieces are only taken off while the search isn't settled.
fn continuations(job: Job, ratio: Ratio, footing: Footing) -> Gathered {
  if footing == :pad {
    padded = with_every_part(job, ratio)
    if not padded.is_empty() { return Gathered { proposals: padded, is_settled: true } }
  } else if graded(job, job.pieces, 0, ratio) is some(regraded)
      and review(job, regraded).is_finished() {
    return Gathered { proposals: [regraded], is_settled: true }
  }

  var found = Gathered {}
  for kept in beginnings(job, footing) {
    proposed = propose(job, kept, ratio, footing: footing)
    found.add_shorter(proposed.ramps)
    found.is_settled = not proposed.are_all_refitted
    if found.is_settled { break }
  }

  found
}

// If a pad can finish the parts that are there, then more of them may still save some digging.
fn with_every_part(job: Job, ratio: Ratio) -> List<List<Piece>> {
  all = job.pieces.size
  var found = List<List<Piece>>()
  for kept in [all, 0] {
    pieces = graded_to_pad(job, job.pieces, kept, ratio) else continue
    if Footing.pad.review(job, pieces).is_finished() and not found.has(pieces) {
      found.push(pieces)
    }
  }

  if found.is_empty() or not can_keep(job, all, :pad) { return found }
  found + propose(job, all, ratio, footing: :pad).ramps
}

// The numbers of pieces that are worth keeping, from the most. The last resort is to start again.
fn beginnings(job: Job, footing: Footing) -> List<Size> {
  var sizes = List<Size>()
  for kept in reverse 0..=job.pieces.size {
    if sizes.size > retreats and kept > 0 { continue }
    if can_keep(job, kept, footing) { sizes.push(kept) }
  }

  sizes
}

fn can_keep(job: Job, kept: Size, footing: Footing) -> Bool {
  footing.review(job, job.pieces[..kept]).faults.all(fault => fault.is_about_the_ending())
}

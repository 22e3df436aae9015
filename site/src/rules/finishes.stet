// The finishes that the page offers. The search proposes them, and a proved check decides.
import ./earth { Earth }
import ./footing { Footing }
import ./grading { graded }
import ./job { Job, PadLevel }
import ./layout { lay_out }
import ./limits { Ratio }
import ./pad_ending { graded_to_pad }
import ./parts { Piece, total_length }
import ./promises {
  ends_on_a_pad, ends_on_the_ground, has_sound_pieces, is_laid_path, is_level_pad, is_paved_to_gate,
  is_sound_ramp,
}
import ./review { review }
import ./search { propose }
import ./slab { Slab }
import ./stock { Stock, catalogue }
import ./sweep { Bookmark, sweep_from }
import ./way { Way }

part proofs/finishes

// How many shorter beginnings are tried when a ramp has led into a dead end.
const retreats = 3

// Being told that no ramp fits is worse than a wait, so the sweep gets this much work before that.
// It gets as much again each time that it's asked to look further.
const last_resort_work = 1_000_000

// `pieces` is the whole ramp from the door, and `kept` is how many it begins with that are the
// job's own, unchanged.
pub data Finish {
  pieces: List<Piece>,
  kept: Size,
  way: Way,
  pad: PadLevel? = none,
  paving: List<Slab> = [],
  earth: Earth = Earth {},
}

pub fn Finish.length(self) -> Int { total_length(@pieces) }

pub fn Finish.turns(self) -> Int { @pieces.count(piece => piece.turn() != :straight) }

// The job as it would be once this was accepted.
pub fn Finish.applied_to(self, job: Job) -> Job { Job { ..job.with_pad(@pad), pieces: @pieces } }

// Whether this has the same parts as `pieces`, in the same places, and only their drops differ.
pub fn Finish.only_regrades(self, pieces: [Piece]) -> Bool {
  @pieces.map(piece => piece.with_drop(0)) == pieces.map(piece => piece.with_drop(0))
}

fn Finish.keeps_every_part(self, pieces: [Piece]) -> Bool {
  @kept == pieces.size or @only_regrades(pieces)
}

pub spec fn keeps_promises(job: Job, finish: Finish) -> Bool {
  opaque
  is_sound_ramp(job, finish.pieces, finish.pad, finish.way, finish.paving)
    and lay_out(job.survey, finish.pieces, pad: finish.pad).drop_remaining() == 0
    and (finish.pad is none or job.groundworks != :off)
    and is_shared_start(finish.pieces, job.pieces, finish.kept)
}

// Two ramps begin with this many of the same pieces, and no more.
spec fn is_shared_start(pieces: [Piece], others: [Piece], size: Int) -> Bool {
  0 <= size <= min(pieces.size, others.size)
    and pieces[..size] == others[..size]
    and (size == min(pieces.size, others.size) or pieces[size] != others[size])
}

// If there are no `finishes`, the search can go on from its `bookmarks`, or else it ran to its end.
pub data Outcome { finishes: List<Finish>, bookmarks: List<Bookmark> }

// Ways to finish the job's ramp, whose new sections are no steeper than 1 in `ratio`.
export fn first_look(job: Job, ratio: Ratio) -> Outcome {
  // Each obeys every slope and landing limit, uses only parts in stock, and ends on the ground or
  // on a pad.
  claim every finish in result.finishes { keeps_promises(job, finish) }

  // Digging is a last resort.
  spec switched_off = look(Job { ..job, groundworks: :off }, ratio, :ground)
  claim if job.groundworks == :off or not switched_off.finishes.is_empty() {
    result == switched_off
  }

  on_ground = look(Job { ..job, groundworks: :off }, ratio, :ground)
  if job.groundworks == :off or not on_ground.finishes.is_empty() { return on_ground }

  on_pad = look(job.with_pad(none), ratio, :pad)
  Outcome { ..on_pad, bookmarks: on_ground.bookmarks + on_pad.bookmarks }
}

fn look(job: Job, ratio: Ratio, footing: Footing) -> Outcome {
  claim every finish in result.finishes { keeps_promises(job, finish) }

  found = proposals(job, ratio, footing)
  finishes = accepted(job, footing, found.proposals)
  if footing == :ground and not finishes.any(finish => finish.keeps_every_part(job.pieces)) {
    built = with_nothing_added(job)
    if not built.is_empty() { return Outcome { finishes: built, bookmarks: [] } }
  }

  Outcome { finishes, bookmarks: found.bookmarks }
}

// The searches always add a piece, so they miss a ramp that only has a pad or a few pieces to
// spare.
fn with_nothing_added(job: Job) -> List<Finish> {
  claim every finish in result { keeps_promises(job, finish) }

  whole = accepted(job, :ground, [job.pieces])
  if not whole.is_empty() { return whole }

  size = job.pieces.size
  accepted(job, :ground, List.filled_by(min(retreats, size), i => job.pieces[..size - 1 - i]))
}

// Each footing gets its turn, since the sweep for the first may never end.
export fn further_look(job: Job, ratio: Ratio, bookmarks: List<Bookmark>) -> Outcome {
  claim every finish in result.finishes { keeps_promises(job, finish) }

  var left = List<Bookmark>()
  for footing in Footing.all {
    var found = Gathered {}
    found.sweep(job.with_pad(none), ratio, bookmarks.filter(it => it.footing == footing))
    finishes = accepted(job, footing, found.proposals)
    if not finishes.is_empty() { return Outcome { finishes, bookmarks: [] } }
    left.extend(found.bookmarks)
  }

  Outcome { finishes: [], bookmarks: left }
}

// What's found without Keep looking.
pub fn find_finishes(job: Job, ratio: Ratio) -> List<Finish> {
  claim every finish in result { keeps_promises(job, finish) }

  first_look(job, ratio).finishes
}

// What could be built if nothing were out of stock, as far as can be found with no last resort.
// It's the same whatever the job's stock is.
export fn finishes_from_full_depot(job: Job, ratio: Ratio, footing: Footing) -> List<Finish> {
  if footing == :pad and job.groundworks == :off { return [] }

  full = Job {
    ..job.with_pad(none),
    stock: Stock { counts: Map.of(catalogue, part => (part, 999)) },
  }

  accepted(full, footing, continuations(full, ratio, footing).proposals)
}

fn accepted(job: Job, footing: Footing, proposed: [List<Piece>]) -> List<Finish> {
  claim every finish in result { keeps_promises(job, finish) }

  var finishes = List<Finish>()
  for pieces in proposed {
    // The prover can find this by itself, but only after a long search.
    invariant every done in finishes { keeps_promises(job, done) }

    finish = checked(job, pieces, footing.pad_for(job, pieces)) else continue
    offer(job, edit finishes, finish)
  }

  finishes
}

// As a function of its own, this step is much quicker to prove.
pub fn offer(job: Job, edit finishes: List<Finish>, take finish: Finish) {
  proved require keeps_promises(job, finish)
  proved require every done in finishes { keeps_promises(job, done) }
  claim every done in finishes { keeps_promises(job, done) }

  spec (before, added) = (finishes, finish)
  finishes.push(finish)
  prove identical(finishes[before.size], added)
  prove every i in 0..finishes.size { keeps_promises(job, finishes[i]) } by {
    carries_over(job, job, if i < before.size { before[i] } else { added }, finishes[i])
  }
}

fn checked(job: Job, pieces: [Piece], pad: PadLevel?) -> Finish? {
  claim if result is some(finish) { keeps_promises(job, finish) }

  if pad is not none and job.groundworks == :off { return none }

  found = review(job.with_pad(pad), pieces)
  if not found.is_finished() or found.layout.drop_remaining() != 0 { return none }
  earth = Earth.under(job.survey.ground, found.paving)
  kept = shared_start(pieces, job.pieces)
  Finish { pieces, kept, way: try found.way, pad, paving: found.paving, earth }
}

// A search that takes pieces off may put the same ones back.
fn shared_start(pieces: [Piece], others: [Piece]) -> Size {
  claim is_shared_start(pieces, others, result)

  most = min(pieces.size, others.size)
  for i in 0..most {
    if pieces[i] != others[i] { return i }
  }

  most
}

// Getting round a shortage of legs can make a ramp much longer. So the search isn't settled by a
// ramp that had to be refitted, and goes on to look for a shorter one.
type Gathered {
  proposals: List<List<Piece>> = [],
  is_settled: Bool = false,
  bookmarks: List<Bookmark> = [],
}

fn Gathered.to_beat(self) -> Int {
  @proposals.map(pieces => total_length(pieces)).min() else Int.max_value()
}

fn Gathered.add_shorter(edit self, more: [List<Piece>]) {
  to_beat = @to_beat()
  @proposals.append(more.filter(pieces => total_length(pieces) < to_beat))
}

// Takes these sweeps in turn, until one finds a ramp or stops early.
fn Gathered.sweep(edit self, job: Job, ratio: Ratio, bookmarks: [Bookmark]) {
  for index, bookmark in bookmarks {
    swept = sweep_from(bookmark, job, ratio, @to_beat(), last_resort_work)
    if swept.best is some(pieces) {
      @proposals.push(pieces)
      return
    }

    if swept.stopped_at is some(stopped_at) {
      @bookmarks = [stopped_at] + bookmarks[index + 1..]
      return
    }
  }
}

fn proposals(job: Job, ratio: Ratio, footing: Footing) -> Gathered {
  var found = continuations(job, ratio, footing)
  if found.is_settled { return found }

  // The search takes other turns with other stock. An order is for one of these, so they have to be
  // tried once it has come.
  in_stock = finishes_from_full_depot(job, ratio, footing)
    .filter(finish => footing.review(job, finish.pieces).is_finished())
  found.add_shorter(in_stock.map(finish => finish.pieces))
  if in_stock.is_empty() { found.sweep(job, ratio, last_resorts(job, ratio, footing)) }
  found
}

// A sweep from the door comes to every ramp, but for those that keep a piece that's steeper than
// it would choose. There are none of these if the site itself is at fault.
fn last_resorts(job: Job, ratio: Ratio, footing: Footing) -> List<Bookmark> {
  beginnings(job, footing)
    .reversed()
    .filter(
      kept => kept == 0 or job.pieces[..kept].any(piece => piece.drop() * ratio > piece.length())
    )
    .map(kept => Bookmark { kept, footing })
}

// Pieces are only taken off while the search isn't settled.
fn continuations(job: Job, ratio: Ratio, footing: Footing) -> Gathered {
  if footing == :pad {
    padded = with_every_part(job, ratio)
    if not padded.is_empty() { return Gathered { proposals: padded, is_settled: true } }
  } else if graded(job, job.pieces, 0, ratio) is some(regraded)
      and review(job, regraded).is_finished() {
    return Gathered { proposals: [regraded], is_settled: true }
  }

  var found = Gathered {}
  for kept in beginnings(job, footing) {
    proposed = propose(job, kept, ratio, footing: footing)
    found.add_shorter(proposed.ramps)
    found.is_settled = not proposed.are_all_refitted
    if found.is_settled { break }
  }

  found
}

// If a pad can finish the parts that are there, then more of them may still save some digging.
fn with_every_part(job: Job, ratio: Ratio) -> List<List<Piece>> {
  all = job.pieces.size
  var found = List<List<Piece>>()
  for kept in [all, 0] {
    pieces = graded_to_pad(job, job.pieces, kept, ratio) else continue
    if Footing.pad.review(job, pieces).is_finished() and not found.has(pieces) {
      found.push(pieces)
    }
  }

  if found.is_empty() or not can_keep(job, all, :pad) { return found }
  found + propose(job, all, ratio, footing: :pad).ramps
}

// The numbers of pieces that are worth keeping, from the most. The last resort is to start again.
fn beginnings(job: Job, footing: Footing) -> List<Size> {
  var sizes = List<Size>()
  for kept in reverse 0..=job.pieces.size {
    if sizes.size > retreats and kept > 0 { continue }
    if can_keep(job, kept, footing) { sizes.push(kept) }
  }

  sizes
}

fn can_keep(job: Job, kept: Size, footing: Footing) -> Bool {
  footing.review(job, job.pieces[..kept]).faults.all(fault => fault.is_about_the_ending())
}

// Looks for short ways to finish a ramp. It adds a flight at a time, and carries on with only the
// most promising branches, which finds long ramps and a choice of them. A sweep then looks for a
// shorter one that it missed. Nothing here needs to be trusted, since whatever it proposes is
// checked before it's offered.
import ./arrival { foot_area }
import ./branch { Branch, Joint, joints_after }
import ./earth { Earth }
import ./footing { Footing }
import ./geometry { Pose, Turn }
import ./grading { graded }
import ./job { Job }
import ./layout { lay_out }
import ./levels { Levels }
import ./limits { Ratio }
import ./pad_ending { graded_to_pad, refitted_to_pad, suited_to_pad }
import ./parts { Piece, total_length, unit }
import ./refit { refitted }
import ./sweep { shortest_under }

const max_flights = 7
const branches_kept = 400
const reviews_per_round = 200
const refit_work = 200_000

// A finish that's this much longer than the shortest isn't worth offering.
const longest_detour = 4500

const usual_turns: List<List<Turn>> = [
  [:straight],
  [:left],
  [:right],
  [:left, :left],
  [:right, :right],
  [:straight, :straight],
]

// At the start, the last flight may go on without a landing, and it may take two to clear the door.
const first_turns: List<List<Turn>> = [[], [:straight, :left], [:straight, :right]] + usual_turns

type Search {
  job: Job,
  kept: Size,
  ratio: Ratio,
  footing: Footing,
  found: Map<List<Turn>, List<Piece>> = Map(),
  bound: Int = Int.max_value(),
  // Ramps that were short of legs, and that other sections and drops may put right.
  misfits: List<List<Piece>> = [],
  // A longer ramp may move less earth. So one is tried for each place that a pad can be, and this
  // has the earth for each of those that are `found`.
  earth: Map<List<Turn>, Int> = Map(),
  padded: Set<Pose> = Set(),
}

pub data Proposed { ramps: List<List<Piece>>, are_all_refitted: Bool }

// Whole ramps that begin with the job's first `kept` pieces, and are no steeper than 1 in `ratio`
// after that. No two make the same turns.
pub fn propose(job: Job, kept: Size, ratio: Ratio, footing: Footing = :ground) -> Proposed {
  require kept <= job.pieces.size

  var search = Search { job, kept, ratio, footing }
  start = Branch.start(job, job.pieces[..kept])
  var branches =
    joints_after(job, start.pieces, first_turns).filter_map(joint => start.with_joint(job, joint))
  search.try_endings(branches)

  joints = joints_after(job, [:section(unit, 0)], usual_turns)
  for _ in 0..max_flights {
    flown = branches.flat_map(branch => branch.with_flights(job, ratio, search.bound))
    search.try_endings(flown)
    branches = search.most_promising(search.join(search.most_promising(flown), joints))
  }

  var are_all_refitted = search.found.is_empty()
  search.refit_misfits()

  // A shorter ramp seldom moves less earth, so it isn't worth a sweep.
  if footing == :pad and not search.found.is_empty() {
    return Proposed { ramps: search.found.values(), are_all_refitted }
  }

  to_beat = search.found.values().map(pieces => total_length(pieces)).min() else Int.max_value()
  swept = shortest_under(job, kept, ratio, to_beat, footing: footing)
  if swept.best is some(pieces) {
    search.record(pieces)
    if not swept.is_refitted { are_all_refitted = false }
  }

  ramps = search.found.values().filter(pieces => total_length(pieces) <= search.bound)
  Proposed { ramps, are_all_refitted }
}

fn Search.join(self, branches: [Branch], joints: [Joint]) -> List<Branch> {
  branches.flat_map(branch => joints.filter_map(joint => branch.with_joint(@job, joint)))
}

// Keeps one branch for each place, which spreads the search over the yard.
fn Search.most_promising(self, take branches: List<Branch>) -> List<Branch> {
  branches.retain(branch => branch.tip.length < @bound)
  branches.sort_by(branch => branch.tip.length + max(0, branch.tip.shortfall(@job)) * @ratio)
  var places = Set<Pose>(), best = List<Branch>()
  for branch in take branches {
    if best.size == branches_kept { break }
    if places.has(branch.tip.end) { continue }
    places.add(branch.tip.end)
    best.push(branch)
  }

  best
}

// Grades and reviews the branches that could end where they are, from the shortest.
fn Search.try_endings(edit self, branches: [Branch]) {
  var reviews = 0
  for branch in branches.filter(it => @could_end(it)).sorted_by(it => it.tip.length) {
    if branch.tip.length > @bound or reviews == reviews_per_round { break }
    if @has_rival(branch.pieces) { continue }

    pieces = @graded(branch.pieces) else continue
    reviews += 1
    found = @footing.review(@job, pieces)
    if found.is_finished() {
      @record(pieces)
    } else if found.faults.any(fault => fault is :short_of(:leg(_), _))
        and found.faults.all(fault => fault.is_about_heights()) {
      @misfits.push(pieces)
    }
  }
}

fn Search.graded(self, flat: [Piece]) -> List<Piece>? {
  match @footing {
    :ground => graded(@job, flat, @kept, @ratio)
    :pad => graded_to_pad(@job, flat, @kept, @ratio)
  }
}

fn Search.refit_misfits(edit self) {
  var work = refit_work
  for misfit in @misfits.sorted_by(pieces => total_length(pieces)) {
    if total_length(misfit) > @bound or work <= 0 { break }
    if @has_rival(misfit) { continue }
    refit = match @footing {
      :ground => refitted(@job, misfit, @kept, @ratio, edit work)
      :pad => refitted_to_pad(@job, misfit, @kept, @ratio, edit work)
    }

    if refit is some(pieces) { @record(pieces) }
  }
}

// Whether a ramp has been found that makes the same turns, and is no longer, or that has its pad
// in the same place.
fn Search.has_rival(self, pieces: [Piece]) -> Bool {
  if @footing == :pad { return @padded.has(lay_out(@job.survey, pieces).end) }
  @found.get(turns_of(pieces)) is some(rival) and total_length(rival) <= total_length(pieces)
}

fn Search.record(edit self, pieces: [Piece]) {
  turns = turns_of(pieces)
  @bound = min(@bound, total_length(pieces) + longest_detour)
  if @footing == :pad {
    reviewed = @footing.review(@job, pieces)
    moved = Earth.under(@job.survey.ground, reviewed.paving).moved()
    @padded.add(reviewed.layout.end)
    if @earth.get(turns) is some(least) and least <= moved { return }
    @earth[turns] = moved
  }

  @found[turns] = pieces
}

fn turns_of(pieces: [Piece]) -> List<Turn> {
  pieces.map(piece => piece.turn()).filter(turn => turn != :straight)
}

// A quick test, which saves reviewing most of the branches.
fn Search.could_end(self, branch: Branch) -> Bool {
  foot = foot_area(branch.tip.end, @job.limits)
  if @footing == :pad {
    return branch.pieces.size > @kept
      and branch.space.has_room_for(foot)
      and suited_to_pad(@job, branch.tip.end, Levels {
        low: branch.tip.lowest,
        high: @job.survey.threshold(),
      }) is not none
  }

  branch.pieces.size > @kept
    and branch.tip.shortfall(@job) <= 0
    and branch.space.has_room_for(foot)
    and @job.survey.ground.is_gentle(foot, @job.limits.ground_ratio)
}

// Looks for short ways to finish a ramp. It adds a flight at a time, and carries on with only the
// most promising branches, which finds long ramps and a choice of them. A sweep then looks for a
// shorter one that it missed. Nothing here needs to be trusted, since whatever it proposes is
// checked before it's offered.
import ./branch { Branch, Joint, joints_after }
import ./geometry { Pose, Turn }
import ./goal { Goal }
import ./layout { lay_out }
import ./parts { Piece, total_length, unit }
import ./refit { refitted }
import ./sweep { shortest_under }

const max_flights = 7
const branches_kept = 400
const reviews_per_round = 200
const refit_work = 200_000

// A finish that's this much longer than the shortest isn't worth offering.
const longest_detour = 4500

const usual_turns: List<List<Turn>> = [
  [:straight],
  [:left],
  [:right],
  [:left, :left],
  [:right, :right],
  [:straight, :straight],
]

// At the start, the last flight may go on without a landing, and it may take two to clear the door.
const first_turns: List<List<Turn>> = [[], [:straight, :left], [:straight, :right]] + usual_turns

// A finished ramp, and what its footing says that it costs.
data Found { pieces: List<Piece>, cost: Int }

type Search {
  goal: Goal,
  // The best ramp so far for each list of turns, and every place where a ramp has ended.
  found: Map<List<Turn>, Found> = Map(),
  ends: Set<Pose> = Set(),
  // No ramp that's longer than this is worth offering.
  bound: Int = Int.max_value(),
  // Arrangements that were short of legs, and that other sections and drops may put right.
  misfits: List<List<Piece>> = [],
}

pub data Proposed { ramps: List<List<Piece>>, are_all_refitted: Bool }

// Whole ramps that meet the goal. No two make the same turns.
pub fn propose(goal: Goal) -> Proposed {
  job = goal.job
  var search = Search { goal }
  start = goal.start()
  var branches =
    joints_after(job, start.pieces, first_turns).filter_map(joint => start.with_joint(job, joint))
  search.try_endings(branches)

  joints = joints_after(job, [:section(unit, 0)], usual_turns)
  for _ in 0..max_flights {
    flown = branches.flat_map(branch => branch.with_flights(job, goal.ratio, search.bound))
    search.try_endings(flown)
    branches = search.most_promising(search.join(search.most_promising(flown), joints))
  }

  var are_all_refitted = search.found.is_empty()
  search.refit_misfits()

  // A shorter ramp seldom moves less earth, so it isn't worth a sweep.
  if goal.footing.moves_earth() and not search.found.is_empty() {
    return Proposed { ramps: search.ramps(), are_all_refitted }
  }

  to_beat = search.ramps().map(pieces => total_length(pieces)).min() else Int.max_value()
  swept = shortest_under(goal, to_beat)
  if swept.best is some(pieces) {
    search.record(pieces)
    if not swept.is_refitted { are_all_refitted = false }
  }

  ramps = search.ramps().filter(pieces => total_length(pieces) <= search.bound)
  Proposed { ramps, are_all_refitted }
}

fn Search.ramps(self) -> List<List<Piece>> { @found.map((_, found) => found.pieces) }

fn Search.join(self, branches: [Branch], joints: [Joint]) -> List<Branch> {
  branches.flat_map(branch => joints.filter_map(joint => branch.with_joint(@goal.job, joint)))
}

// Keeps one branch for each place, which spreads the search over the yard.
fn Search.most_promising(self, take branches: List<Branch>) -> List<Branch> {
  branches.retain(branch => branch.tip.length < @bound)
  branches.sort_by(
    branch => branch.tip.length + max(0, branch.tip.shortfall(@goal.job)) * @goal.ratio
  )
  var places = Set<Pose>(), best = List<Branch>()
  for branch in take branches {
    if best.size == branches_kept { break }
    if places.has(branch.tip.end) { continue }
    places.add(branch.tip.end)
    best.push(branch)
  }

  best
}

// Attempts the branches that could end where they are, from the shortest.
fn Search.try_endings(edit self, branches: [Branch]) {
  var reviews = 0
  for branch in branches.filter(it => @could_end(it)).sorted_by(it => it.tip.length) {
    if branch.tip.length > @bound or reviews == reviews_per_round { break }
    if @has_rival(branch.pieces) { continue }

    // This only tries an even slope, and only refits for want of legs, since the sweep that follows
    // tries the rest. Refits are slow, so they wait until it's known which have no rival.
    match @goal.attempt(branch.pieces) {
      :unsloped => continue
      :finished(pieces) => @record(pieces)
      :misfit(true) => @misfits.push(branch.pieces)
      else => {}
    }

    reviews += 1
  }
}

// Unlike the sweep, this doesn't ask `is_even_across`. That would leave reviews for other branches,
// and so change the offers.
fn Search.could_end(self, branch: Branch) -> Bool {
  branch.pieces.size > @goal.kept
    and @goal.shortfall(branch.tip) <= 0
    and @goal.has_place_for_foot(branch.space, branch.tip)
}

fn Search.refit_misfits(edit self) {
  var work = refit_work
  for misfit in @misfits.sorted_by(pieces => total_length(pieces)) {
    if total_length(misfit) > @bound or work <= 0 { break }
    if @has_rival(misfit) { continue }
    if refitted(@goal, misfit, edit work) is some(pieces) { @record(pieces) }
  }
}

// Whether a ramp that has been found makes this one not worth an attempt. That's one that makes the
// same turns and is no longer. But a longer ramp may move less earth, so then it's one that ends in
// the same place.
fn Search.has_rival(self, pieces: [Piece]) -> Bool {
  if @goal.footing.moves_earth() { return @ends.has(lay_out(@goal.job.survey, pieces).end) }
  @found.get(turns_of(pieces)) is some(rival) and rival.cost <= total_length(pieces)
}

fn Search.record(edit self, pieces: [Piece]) {
  @bound = min(@bound, total_length(pieces) + longest_detour)
  @ends.add(lay_out(@goal.job.survey, pieces).end)
  (turns, cost) = (turns_of(pieces), @goal.footing.cost(@goal.job, pieces))
  if @found.get(turns) is some(rival) and rival.cost <= cost { return }
  @found[turns] = Found { pieces, cost }
}

fn turns_of(pieces: [Piece]) -> List<Turn> {
  pieces.map(piece => piece.turn()).filter(turn => turn != :straight)
}

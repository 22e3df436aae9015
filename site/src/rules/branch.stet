// A ramp that the search is part of the way through. Its new sections are all flat, since they're
// only graded once it's known where the ramp ends.
import ./geometry { Area, Pose, Turn }
import ./grading { open_flight }
import ./job { Job }
import ./landings { landing_faults }
import ./layout { Placed, lay_out }
import ./limits { Ratio }
import ./parts { Landing, Piece, Section, ramp_width, total_drop, total_length, unit }
import ./space { Space }
import ./stock { Part, needed, part_for }

// Where a ramp has got to. The deck would be at `lowest` if each new section were as steep as it
// may be, and at `highest` if they all stayed flat.
pub data Tip { end: Pose, length: Int, lowest: Int, highest: Int }

// How far above the ground it would still be, at best.
pub fn Tip.shortfall(self, job: Job) -> Int { @lowest - job.survey.ground.level_at(@end.at) }

// The tip once this piece has been added, still flat.
pub fn Tip.after(self, piece: Piece) -> Tip {
  placed = Placed { piece, entry: @end, top: @lowest }
  Tip { ..self, end: placed.exit(), length: @length + piece.length() }
}

pub fn Tip.area_for(self, piece: Piece) -> Area { @end.area_ahead(piece.length(), piece.width()) }

pub data Branch { pieces: List<Piece>, space: Space, tip: Tip }

pub fn Branch.start(job: Job, pieces: [Piece]) -> Branch {
  layout = lay_out(job.survey, pieces)
  Branch {
    pieces,
    space: Space.around(job.survey, layout.placed),
    tip: Tip {
      end: layout.end,
      length: total_length(pieces),
      lowest: layout.deck,
      highest: layout.deck,
    },
  }
}

pub fn Branch.spare(self, job: Job, part: Part) -> Int {
  job.stock.count(part) - needed(part, @pieces, [])
}

fn Branch.add(edit self, piece: Piece) {
  @pieces.push(piece)
  @space.occupy(@tip.area_for(piece))
  @tip = @tip.after(piece)
}

// This branch with a flight of each length that fits, is allowed and is in stock. None is
// longer than `bound` in all.
pub fn Branch.with_flights(self, job: Job, ratio: Ratio, bound: Int) -> List<Branch> {
  begun = open_flight(@pieces)
  spare = Section.all.map(section => @spare(job, :section(section)))
  var branches = List<Branch>()
  for length in unit.length..=min(job.limits.longest_flight(), bound - @tip.length) by unit.length {
    steepest = job.limits.steepest_for(total_length(begun) + length) else break
    if begun.any(piece => piece.drop() * steepest > piece.length()) { break }
    if not @space.has_room_for(@tip.end.area_ahead(length, ramp_width)) { break }

    sections = sections_for(length, spare) else continue
    var branch = copy self
    for section in sections { branch.add(:section(section, 0)) }
    by_slope = sections.sum(section => section.length / max(steepest, ratio))
    branch.tip.lowest -= min(by_slope, job.limits.flight_drop - total_drop(begun))
    branches.push(branch)
  }

  branches
}

// Makes up a length, using long sections where it can. `spare` has a count for each of the shortest
// so many sizes. A branch has no later flights yet, so unlike `from_stock` this saves none for
// them.
fn sections_for(length: Int, spare: [Int]) -> List<Section>? {
  if length == 0 { return [] }
  available = try spare.last()
  longest = Section.all[spare.size - 1]
  for count in reverse 0..=min(available, length / longest.length) {
    rest = sections_for(length - count * longest.length, spare[..spare.size - 1]) else continue
    return List.filled(count, longest) + rest
  }

  none
}

// One way of joining two flights, such as a U-turn to the left. It lists the sets of landings that
// the limits allow for that, from the shortest.
pub data Joint { choices: List<List<Piece>> }

// The joints that can follow `before` and lead to a section, with one for each list of turns.
pub fn joints_after(job: Job, before: [Piece], patterns: [List<Turn>]) -> List<Joint> {
  patterns.map(turns => {
    allowed = landings_for(turns)
      .flat_map(landings => widened(job, landings))
      .filter(landings => can_follow(job, before, landings))
    Joint { choices: allowed.sorted_by(landings => total_length(landings)) }
  })
}

// A turn that's too narrow to start down from needs another landing at its side.
fn widened(job: Job, landings: [Piece]) -> List<List<Piece>> {
  if landings.last() is some(last)
      and last.turn() != :straight
      and last.width() < job.limits.landing_length {
    Landing.all.map(landing => landings + [Piece.landing(landing, :straight)])
  } else {
    [landings]
  }
}

// A joint isn't blamed for what's wrong already, so `before` may be just the end of a ramp.
fn can_follow(job: Job, before: [Piece], landings: [Piece]) -> Bool {
  (door, shift, limits) = (job.survey.door, job.survey.shift, job.limits)
  landing_faults(before + landings + [Piece.section(unit, 0)], door, shift, limits)
    == landing_faults(before, door, shift, limits)
}

fn landings_for(turns: [Turn]) -> List<List<Piece>> {
  turn = turns.first() else return [[]]
  landings_for(turns[1..])
    .flat_map(rest => Landing.all.map(landing => [Piece.landing(landing, turn)] + rest))
}

// This branch with the first of a joint's choices that's in stock and fits.
pub fn Branch.with_joint(self, job: Job, joint: Joint) -> Branch? {
  landings = try joint.choices.first_where(choice => @can_take(job, choice))
  var branch = copy self
  for landing in landings { branch.add(landing) }
  branch
}

fn Branch.can_take(self, job: Job, landings: [Piece]) -> Bool {
  var tip = @tip
  for piece in landings {
    part = part_for(piece)
    if needed(part, landings, []) > @spare(job, part) { return false }
    if not @space.has_room_for(tip.area_for(piece)) { return false }
    tip = tip.after(piece)
  }

  true
}

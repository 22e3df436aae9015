// Cuts a ramp's flights into other sections, and gives them other drops, to suit the legs in stock.
// The landings and the foot stay where they are. Nothing here needs to be trusted, since whatever
// it proposes is checked before it's offered.
import ./goal { Goal }
import ./grading { open_flight }
import ./job { Job }
import ./layout { lay_out }
import ./legs { LegSize, legs_under }
import ./levels { Levels, common }
import ./parts { Piece, Section, total_drop, total_length, unit }
import ./slopes { flight_from }
import ./stock { needed }

// Work is counted as the sweep counts it.
const work_of_station = 10
const work_of_step = 5

// A number for each size of leg, or of section.
type Counts = [Int; 4]

// Levels at a station that all take the same `legs`. However the ramp goes on, it needs at least
// `fewest` of each size from here to the foot.
data Choice { levels: Levels, legs: Counts, fewest: Counts }

// A place where a section could end, with the landings that follow it there. The flight that leads
// to it may be as steep as 1 in `ratio`, and `grounds` has the level under each of its legs.
data Station {
  ratio: Int,
  landings: List<Piece> = [],
  grounds: List<Int> = [],
  choices: List<Choice> = [],
}

// How far a try has got. The deck can be at any of the `levels`, and its flight mustn't go below
// `flight_floor`.
data Progress { station: Size, levels: Levels, flight_floor: Int, legs: Counts, sections: Counts }

// A section, and the highest that the deck can be at the station where it starts.
data Step { section: Section, from: Size, highest: Int }

type Refit {
  stations: List<Station>,
  flight_drop: Int,
  steps: List<Step> = [],
  tried: Set<Progress> = Set(),
  // The levels that the foot may be at, and then those that the steps allow.
  foot: Levels,
}

// A ramp that passes every check, and differs from this one only in the sections after the kept
// pieces. It gives up when its `work` is spent.
pub fn refitted(goal: Goal, pieces: [Piece], edit work: Int) -> List<Piece>? {
  require goal.kept <= pieces.size

  for foot in goal.footing.levels(goal.job, pieces, goal.kept, goal.ratio) {
    if refitted_to(foot, goal, pieces, edit work) is some(ramp) { return ramp }
  }

  none
}

// It ends at one of the `foot`'s levels. It gives up if the first ramp that suits the legs runs
// into the ground between them.
fn refitted_to(foot: Levels, goal: Goal, pieces: [Piece], edit work: Int) -> List<Piece>? {
  job = goal.job
  (kept, ratio) = (goal.kept, goal.ratio)
  begun = pieces[..kept]
  start = lay_out(job.survey, begun)
  top = start.deck
  var stations = try stations_along(job, begun + in_units(pieces[kept..]), kept, ratio)
  work -= stations.size * work_of_station

  legs = legs_under(job.survey.ground, start.placed)
  (sizes, sections) = (LegSize.all, Section.all)
  spare_legs = counts(i => job.stock.count(:leg(sizes[i])) - needed(:leg(sizes[i]), [], legs))
  spare_sections =
    counts(i => job.stock.count(:section(sections[i])) - needed(:section(sections[i]), begun, []))
  add_choices(edit stations, top, foot, job.limits.lip, spare_sections)

  flight_drop = job.limits.flight_drop
  var refit = Refit { stations, flight_drop, foot }
  at_start = Progress {
    station: 0,
    levels: Levels { low: top, high: top },
    flight_floor: top + total_drop(open_flight(begun)) - flight_drop,
    legs: spare_legs,
    sections: spare_sections,
  }

  if not refit.reaches_foot(at_start, edit work) { return none }

  // The lowest pad needs least fill, but the highest keeps the deck furthest out of the ground.
  for level in Set.of([refit.foot.low, refit.foot.high]) {
    ramp = begun + refit.pieces(level)
    if goal.footing.review(job, ramp).is_finished() { return ramp }
  }

  none
}

fn counts(of: fn(Size) -> Int) -> Counts { [of(0), of(1), of(2), of(3)] }

fn in_units(pieces: [Piece]) -> List<Piece> {
  pieces.flat_map(piece => {
    :section(section, _) = piece else return [piece]
    List.filled(section.units(), Piece.section(unit, 0))
  })
}

// The first is where the kept pieces end, and there's another after each unit.
fn stations_along(job: Job, flat: [Piece], kept: Size, ratio: Int) -> List<Station>? {
  layout = lay_out(job.survey, flat)
  var stations: List<Station> = [Station { ratio }]
  var steepest = ratio
  for index, piece in flat {
    if flight_from(flat, index) is some(flight) {
      steepest = max(ratio, try job.limits.steepest_for(total_length(flat[flight.from..flight.to])))
    }

    if index < kept { continue }
    if piece.is_section() { stations.push(Station { ratio: steepest }) }
    edit station = stations[stations.size - 1]
    if not piece.is_section() { station.landings.push(piece) }
    for leg in legs_under(job.survey.ground, layout.placed[index..index + 1]) {
      station.grounds.push(layout.deck - leg.height)
    }
  }

  stations
}

// The sections in stock that can start at this station without passing a landing or the foot,
// from the longest.
fn sections_from(stations: [Station], from: Size, spare: Counts) -> List<Section> {
  Section.all.reversed().filter(section => {
    to = from + section.units()
    spare[Int(section)] > 0
      and to < stations.size
      and stations[from + 1..to].all(station => station.landings.is_empty())
  })
}

// Works back from the foot, and leaves out the levels from which there's no way down to it.
fn add_choices(edit stations: List<Station>, top: Int, foot: Levels, lip: Int, spare: Counts) {
  most_drops = stations.map(station => unit.length.ceil_div(station.ratio))
  for at in reverse 0..stations.size {
    grounds = copy stations[at].grounds
    var low = max(foot.low, top - most_drops[1..at + 1].sum())
    var high = min(top, foot.high + most_drops[at + 1..].sum())
    for ground in grounds {
      (low, high) = (max(low, ground - lip), min(high, ground + LegSize.tall.tallest))
    }

    for levels in split_by_legs(Levels { low, high }, grounds) {
      onward = fewest_after(stations, at, levels, spare) else continue
      legs = counts(i => grounds.count(ground => LegSize.all[i].fits(levels.low - ground)))
      stations[at].choices.push(Choice { levels, legs, fewest: counts(i => legs[i] + onward[i]) })
    }
  }
}

// Splits these levels wherever a leg changes size. The highest come first.
fn split_by_legs(levels: Levels, grounds: [Int]) -> List<Levels> {
  changes = grounds.flat_map(ground => LegSize.all.map(size => ground + size.shortest))
  var parts = List<Levels>(), high = levels.high
  while high >= levels.low {
    low = changes.filter(level => levels.low < level <= high).max() else levels.low
    parts.push(Levels { low, high })
    high = low - 1
  }

  parts
}

// Each size is taken by itself, so no one ramp may manage with so few of them all.
fn fewest_after(stations: [Station], at: Size, levels: Levels, spare: Counts) -> Counts? {
  if at == stations.size - 1 { return [0; 4] }

  var fewest: Counts? = none
  for section in sections_from(stations, at, spare) {
    next = stations[at + section.units()]
    reached = Levels { ..levels, low: levels.low - section.length / next.ratio }
    for choice in next.choices {
      if common(reached, choice.levels) is none { continue }
      so_far = fewest else choice.fewest
      fewest = counts(i => min(so_far[i], choice.fewest[i]))
    }
  }

  fewest
}

// If there's a way down from here, this leaves it in `steps`, from the foot up.
fn Refit.reaches_foot(edit self, at: Progress, edit work: Int) -> Bool {
  work -= work_of_step
  if work <= 0 or @tried.has(at) { return false }

  station = @stations[at.station]
  for choice in station.choices {
    levels = common(at.levels, choice.levels) else continue
    if LegSize.all.any(size => choice.fewest[Int(size)] > at.legs[Int(size)]) { continue }
    if at.station == @stations.size - 1 {
      @foot = levels
      return true
    }

    var flight_floor = levels.low - @flight_drop
    if station.landings.is_empty() { flight_floor = max(flight_floor, at.flight_floor) }
    for section in sections_from(@stations, at.station, at.sections) {
      to = at.station + section.units()
      low = max(flight_floor, levels.low - section.length / @stations[to].ratio)
      legs = counts(i => at.legs[i] - choice.legs[i])
      sections = counts(i => at.sections[i] - if i == Int(section) { 1 } else { 0 })
      next = Progress {
        station: to,
        levels: Levels { ..levels, low },
        flight_floor,
        legs,
        sections,
      }

      if @reaches_foot(next, edit work) {
        @steps.push(Step { section, from: at.station, highest: levels.high })
        return true
      }
    }
  }

  @tried.add(at)
  false
}

// Climbs back up the steps, keeping the deck as far out of the ground as its legs allow.
fn Refit.pieces(self, foot: Int) -> List<Piece> {
  var pieces = List<Piece>(), level = foot, flight_foot = foot
  for step in @steps {
    below = @stations[step.from + step.section.units()]
    if not below.landings.is_empty() { flight_foot = level }
    top = min(step.highest, flight_foot + @flight_drop)
    drop = min(top - level, step.section.length / below.ratio)
    pieces = [Piece.section(step.section, drop)] + below.landings + pieces
    level += drop
  }

  @stations[0].landings + pieces
}

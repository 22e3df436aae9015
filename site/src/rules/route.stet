// Works out the levels that a laid path can have along one route. Nothing here needs to be trusted,
// since every path is checked before it's used.
import ./geometry { Area, Heading, Point, Pose }
import ./ground { Ground }
import ./levels { Levels, common }
import ./limits { Limits }
import ./paving { LaidPath }
import ./slab { Slab }
import ./survey { Survey }
import ./way { Way, swathe }

// How far the ground may be dug and filled.
pub data Allowance { dig: Int, fill: Int }

pub fn Allowance.of(limits: Limits) -> Allowance {
  Allowance { dig: limits.deepest_dig, fill: limits.highest_fill }
}

// The levels at which an area can be made level.
pub fn Allowance.levels_for(self, ground: Ground, area: Area) -> Levels? {
  natural = ground.key_points(area).map(point => ground.level_at(point))
  (low, high) = (try natural.max() - @dig, try natural.min() + @fill)
  if low <= high { Levels { low, high } } else { none }
}

// Each of its `stretches` falls as far as it may, from 0.
pub type Route { way: Way, stretches: List<Slab> }

// This is none if one of its slopes would run into the pad or another stretch.
pub fn Route.along(way: Way, pad: Area, limits: Limits) -> Route? {
  corners = way.points
  stretches =
    List.filled_by(corners.size - 1, i => stretch_between(corners[i], corners[i + 1], pad, limits))
  paved = stretches.map(stretch => stretch.area()) + [pad]
  for i, stretch in stretches {
    for j, other in paved {
      if i != j
          and paved[i].shared_with(other) is some(shared)
          and stretch.level_over(shared) is none {
        return none
      }
    }
  }

  Route { way, stretches }
}

fn stretch_between(from: Point, to: Point, pad: Area, limits: Limits) -> Slab {
  heading = Heading.all.max_by(it => Pose { at: from, heading: it }.distance_ahead(to))
    else panic("there are four headings")
  (width, half) = (limits.path_width, limits.path_width.ceil_div(2))
  entry = Pose { at: from, heading }.forward(-half)
  length = entry.distance_ahead(to) + half

  var lead = 2 * half, trail = 2 * half
  (pad_begins, pad_ends) = entry.extent_of(pad)
  if swathe(from, from, limits).shared_with(pad) is not none { lead = max(lead, pad_ends) }
  if swathe(to, to, limits).shared_with(pad) is not none { trail = max(trail, length - pad_begins) }

  run = length - lead - trail
  if run <= 0 { return Slab { entry, width, run: length, start: 0, end: 0 } }
  Slab { entry, width, lead, run, trail, start: 0, end: -run / limits.ground_ratio }
}

// For each corner, from the pad on, the levels from which the path can get to the gate.
pub fn Route.choices(self, survey: Survey, allowance: Allowance) -> List<Levels>? {
  var choices: List<Levels> = [Levels.only(survey.gate_level())]
  for stretch in reverse @stretches {
    choices.insert(0, try levels_after(turned_round(stretch), choices[0], survey.ground, allowance))
  }

  choices
}

// Each bend is as near the natural level at its middle as the bends before it allow.
pub fn Route.laid(self, survey: Survey, allowance: Allowance, pad_level: Int) -> LaidPath? {
  choices = try @choices(survey, allowance)
  var slabs = List<Slab>(), level = pad_level
  for i, stretch in @stretches {
    reached = try levels_after(stretch, Levels.only(level), survey.ground, allowance)
    end = (try common(reached, choices[i + 1])).nearest(survey.ground.level_at(@way.points[i + 1]))
    slabs.push(Slab { ..stretch, start: level, end })
    level = end
  }

  LaidPath { way: @way, slabs }
}

// How far it can fall, or climb, in all.
pub fn Route.most_fall(self) -> Int { -@stretches.sum(stretch => stretch.end) }

fn turned_round(stretch: Slab) -> Slab {
  entry = stretch.entry.forward(stretch.length()).turn(:left).turn(:left)
  Slab { ..stretch, entry, lead: stretch.trail, trail: stretch.lead }
}

// The levels at which a stretch can end, if it may start at any of these.
fn levels_after(stretch: Slab, before: Levels, ground: Ground, allowance: Allowance) -> Levels? {
  [lead, slope, trail] = stretch.parts()
  (run, fall) = (stretch.run, -stretch.end)
  starts = try common(before, try allowance.levels_for(ground, lead))
  var low = starts.low - fall, high = starts.high + fall

  // Where the slope crosses a line of pegs, its height is a blend of those at its ends.
  for point in ground.key_points(slope) {
    done = stretch.entry.distance_ahead(point) - stretch.lead
    if not (0 < done < run) { continue }

    natural = ground.fine_level_at(point, 2 * run)
    least = (natural - run).floor_div(2) + 1 - allowance.dig * run
    most = (natural + run).floor_div(2) + allowance.fill * run
    left = run - done
    low = max(
      low,
      max((least - starts.high * left).ceil_div(done), (least - fall * left).ceil_div(run)),
    )
    high = min(
      high,
      min((most - starts.low * left).floor_div(done), (most + fall * left).floor_div(run)),
    )
  }

  common(Levels { low, high }, try allowance.levels_for(ground, trail))
}

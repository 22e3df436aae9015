// What it means for a ramp to obey the limits. These definitions never run. They're written apart
// from the checks, which are proved to agree with them.
import ./arrival { foot_area }
import ./finish { Finish }
import ./geometry { Area, Point, Pose }
import ./ground { Ground }
import ./job { Job, PadLevel }
import ./layout { Layout, Placed, lay_out }
import ./legs { Corner, Leg, LegSize, legs_under }
import ./limits { Limits }
import ./parts { Landing, Piece, Section, ramp_width }
import ./places {
  ahead_of, is_above_ground, is_all_worked_within, is_beside, is_in_strip, is_on, is_paved_at,
  right_of,
}
import ./slab { Slab }
import ./stock { Stock }
import ./surface { is_level_at, is_nowhere_steep }
import ./survey { Door, Survey }
import ./way { Way, gateway, swathe }

// The pieces from `from` up to `to` are sections, and there's no section on either side of them.
pub spec fn is_flight(pieces: [Piece], from: Int, to: Int) -> Bool {
  0 <= from < to <= pieces.size
    and (every i in from..to { pieces[i].is_section() })
    and (from == 0 or not pieces[from - 1].is_section())
    and (to == pieces.size or not pieces[to].is_section())
}

// Some band allows both the flight's length and the slope of each section, and the flight doesn't
// drop too far.
pub spec fn is_allowed_flight(flight: [Piece], limits: Limits) -> Bool {
  flight.sum(piece => piece.drop()) <= limits.flight_drop and any band in limits.bands {
    flight.sum(piece => piece.length()) <= band.longest
      and every piece in flight { piece.drop() * band.ratio <= piece.length() }
  }
}

pub spec fn obeys_slope_limits(pieces: [Piece], limits: Limits) -> Bool {
  every from in 0..pieces.size {
    every to in from + 1..=pieces.size {
      if is_flight(pieces, from, to) { is_allowed_flight(pieces[from..to], limits) }
    }
  }
}

// How much level deck leads in a straight line to the far end of the landing at `index`, leaving
// out what the door swings over.
pub spec fn level_length(pieces: [Piece], door: Door, index: Int) -> Int {
  require 0 <= index < pieces.size

  if index == 0 {
    return pieces[0].length() - if door.swing == :outward { door.width } else { 0 }
  }

  if pieces[index - 1] is :landing(_, :straight) {
    return pieces[index].length() + level_length(pieces, door, index - 1)
  }

  pieces[index].length()
}

// How much level deck is straight behind the edge that the ramp leaves this landing by.
pub spec fn level_behind_exit(pieces: [Piece], door: Door, index: Int) -> Int {
  require 0 <= index < pieces.size

  if pieces[index].turn() == :straight {
    level_length(pieces, door, index)
  } else {
    pieces[index].width()
  }
}

// Each side of a top landing is at least as far out as that side of the doorway.
pub spec fn spans_doorway(landing: Landing, door: Door, shift: Int) -> Bool {
  2 * shift - landing.width <= -door.width and door.width <= 2 * shift + landing.width
}

// A landing is long enough on the way in to a turn and on the way out to a flight, and a turn has
// room for the turning circle, clear of the door. The top one spans the doorway.
pub spec fn is_allowed_landing(
  pieces: [Piece],
  door: Door,
  shift: Int,
  limits: Limits,
  index: Int,
) -> Bool {
  require 0 <= index < pieces.size

  :landing(landing, turn) = pieces[index] else return true
  level = level_length(pieces, door, index)
  can_turn = level >= limits.landing_length
    and level >= limits.turning_circle
    and landing.length >= limits.turning_circle
    and landing.width >= limits.turning_circle
  starts_down = index + 1 < pieces.size and pieces[index + 1].is_section()
  (index > 0 or spans_doorway(landing, door, shift))
    and (turn == :straight or can_turn)
    and (not starts_down or level_behind_exit(pieces, door, index) >= limits.landing_length)
}

// A landing that leads to the ground is as long as one that leads to a flight.
pub spec fn has_allowed_ending(pieces: [Piece], door: Door, limits: Limits) -> Bool {
  pieces.last() is not some(:landing(_, _))
    or level_behind_exit(pieces, door, pieces.size - 1) >= limits.landing_length
}

// The door opens on to a landing, and every landing is allowed.
pub spec fn obeys_landing_limits(pieces: [Piece], door: Door, shift: Int, limits: Limits) -> Bool {
  (pieces.is_empty() or not pieces[0].is_section())
    and every index in 0..pieces.size { is_allowed_landing(pieces, door, shift, limits, index) }
}

// A section hooks on to the piece above it, and every other corner stands on a leg.
pub spec fn needs_leg(piece: Piece, corner: Corner) -> Bool {
  piece is :landing(_, _) or corner is :end_left | :end_right
}

// The leg is at the corner that it's listed for, and is as tall as the deck is above the ground.
pub spec fn props_up(ground: Ground, placed: Placed, leg: Leg) -> Bool {
  opaque
  (ahead, drop) = if leg.corner is :end_left | :end_right {
    (placed.piece.length(), placed.piece.drop())
  } else {
    (0, 0)
  }

  side = if leg.corner is :start_left | :end_left { -1 } else { 1 }
  ahead_of(placed.entry, leg.at) == ahead
    and 2 * right_of(placed.entry, leg.at) == side * placed.piece.width()
    and is_level_at(ground, leg.at.x, leg.at.y, placed.top - drop - leg.height)
}

// There's one leg for each corner that needs it, and no other.
pub spec fn are_legs_of(ground: Ground, ramp: [Placed], legs: [Leg]) -> Bool {
  opaque
  (every leg in legs {
    leg.piece < ramp.size and props_up(ground, ramp[leg.piece], leg)
  })
    and every index in 0..ramp.size {
      every corner: Corner {
        legs.count(leg => leg.piece == index and leg.corner == corner)
          == if needs_leg(ramp[index].piece, corner) { 1 } else { 0 }
      }
    }
}

// The depot has every section, landing and leg, and no leg is taller than the tallest that's made.
pub spec fn is_in_stock(pieces: [Piece], legs: [Leg], stock: Stock) -> Bool {
  (every section: Section {
    pieces.count(piece => piece is :section(used, _) and used == section)
      <= stock.count(:section(section))
  })
    and (every landing: Landing {
      pieces.count(piece => piece is :landing(used, _) and used == landing)
        <= stock.count(:landing(landing))
    })
    and (every size: LegSize {
      legs.count(leg => size.shortest <= leg.height <= size.tallest) <= stock.count(:leg(size))
    })
    and every leg in legs {
      any size: LegSize { leg.height <= size.tallest }
    }
}

// An area is inside the fences, and has no obstacle and none of these pieces in it.
pub spec fn is_open(survey: Survey, ramp: [Placed], area: Area) -> Bool {
  survey.ground.area().contains(area)
    and (every obstacle in survey.obstacles { not obstacle.area().overlaps(area) })
    and every placed in ramp { not placed.area().overlaps(area) }
}

pub spec fn lets_the_gate_open(survey: Survey, area: Area) -> Bool {
  if survey.gate_sweep() is some(sweep) { not sweep.overlaps(area) } else { true }
}

// A piece stands in the open, and is bedded into the ground by no more than `lip`. That's said of
// every point under it, and in whole millimetres of the nine that are measured.
pub spec fn has_room(survey: Survey, earlier: [Placed], placed: Placed, lip: Int) -> Bool {
  is_open(survey, earlier, placed.area())
    and lets_the_gate_open(survey, placed.area())
    and is_above_ground(survey.ground, placed, lip)
    and every point in survey.ground.key_points(placed.area()) {
      survey.ground.level_at(point) - placed.deck_at(point) <= lip
    }
}

pub spec fn fits_the_yard(survey: Survey, ramp: [Placed], lip: Int) -> Bool {
  every index in 0..ramp.size { has_room(survey, ramp[..index], ramp[index], lip) }
}

// The deck is within `lip` of the ground all along its open edge, wherever a wheel may cross it.
pub spec fn meets_the_ground(ground: Ground, layout: Layout, lip: Int) -> Bool {
  every right in -ramp_width / 2..=ramp_width / 2 {
    -lip <= layout.deck - ground.level_at(layout.end.offset(0, right: right)) <= lip
  }
}

// The foot meets the ground, and beyond it is open, gentle ground to stop on.
pub spec fn has_landing_at_foot(survey: Survey, limits: Limits, layout: Layout) -> Bool {
  area = foot_area(layout.end, limits)
  meets_the_ground(survey.ground, layout, limits.lip)
    and is_open(survey, layout.placed, area)
    and lets_the_gate_open(survey, area)
    and is_nowhere_steep(survey.ground, area, limits.ground_ratio)
}

// A path of the full width leads from `from` to the gate, over open, gentle ground.
pub spec fn is_clear_way(
  survey: Survey,
  limits: Limits,
  ramp: [Placed],
  from: Point,
  points: [Point],
) -> Bool {
  points.first() == from
    and points.last() == gateway(survey, limits)
    and every i in 1..points.size {
      is_open(survey, ramp, swathe(points[i - 1], points[i], limits))
        and is_nowhere_steep(
          survey.ground,
          swathe(points[i - 1], points[i], limits),
          limits.ground_ratio,
        )
    }
}

// Some way with two bends at most is clear. Its middle stretch may run along the house or away from
// it, anywhere in the yard, and any stretch may have no length.
pub spec fn has_clear_way(survey: Survey, limits: Limits, ramp: [Placed], from: Point) -> Bool {
  opaque
  to = gateway(survey, limits)
  (any x in 0..=survey.ground.width {
    is_clear_way(survey, limits, ramp, from, [from, Point { ..from, x }, Point { ..to, x }, to])
  })
    or any y in 0..=survey.ground.depth {
      is_clear_way(survey, limits, ramp, from, [from, Point { ..from, y }, Point { ..to, y }, to])
    }
}

// Wherever two slabs share a point, both have the same level there, which is one of the first's
// ends'.
pub spec fn has_no_step(slab: Slab, other: Slab) -> Bool {
  opaque
  every point: Point {
    if is_on(slab, point) and is_on(other, point) {
      (is_paved_at(slab, point, slab.start) and is_paved_at(other, point, slab.start))
        or (is_paved_at(slab, point, slab.end) and is_paved_at(other, point, slab.end))
    }
  }
}

// A slab covers just the stretch between two corners, and lies along it.
pub spec fn covers_stretch(slab: Slab, from: Point, to: Point, width: Int) -> Bool {
  opaque
  (every point: Point { is_on(slab, point) == is_beside(from, to, width, point) })
    and right_of(slab.entry, from) == 0 == right_of(slab.entry, to)
}

pub spec fn has_level_square(slab: Slab, middle: Point, width: Int, level: Int) -> Bool {
  opaque
  every point: Point {
    if is_beside(middle, middle, width, point) { is_paved_at(slab, point, level) }
  }
}

pub spec fn slopes_gently(slab: Slab, ratio: Int) -> Bool {
  opaque
  (slab.end - slab.start).abs() * ratio <= slab.run
}

// A slab is gentle enough, and is dug and filled within the limits.
pub spec fn is_sound_slab(ground: Ground, limits: Limits, slab: Slab) -> Bool {
  slopes_gently(slab, limits.ground_ratio)
    and is_all_worked_within(ground, slab, limits.deepest_dig, limits.highest_fill)
}

// The pad is the area beyond the foot, with the same room, made level.
pub spec fn is_level_pad(
  survey: Survey,
  limits: Limits,
  layout: Layout,
  level: Int,
  pad: Slab,
) -> Bool {
  area = foot_area(layout.end, limits)
  pad.area() == area
    and pad.start == level == pad.end
    and is_open(survey, layout.placed, area)
    and lets_the_gate_open(survey, area)
    and is_sound_slab(survey.ground, limits, pad)
}

pub spec fn is_laid_stretch(
  survey: Survey,
  limits: Limits,
  ramp: [Placed],
  slab: Slab,
  from: Point,
  to: Point,
) -> Bool {
  covers_stretch(slab, from, to, limits.path_width)
    and is_open(survey, ramp, swathe(from, to, limits))
    and is_sound_slab(survey.ground, limits, slab)
}

// A path leads from the middle of the pad to the gate, with two bends at most and with no step, and
// its last square is at the natural level at the middle of the gate.
pub spec fn is_laid_path(
  survey: Survey,
  limits: Limits,
  ramp: [Placed],
  pad: Slab,
  corners: [Point],
  slabs: [Slab],
) -> Bool {
  stop = gateway(survey, limits)
  1 <= slabs.size <= 3
    and corners.size == slabs.size + 1
    and corners[0] == pad.area().centre()
    and corners.last() == stop
    and (every i in 1..corners.size {
      is_laid_stretch(survey, limits, ramp, slabs[i - 1], corners[i - 1], corners[i])
    })
    and (every slab in slabs {
      has_no_step(slab, pad) and every other in slabs { other == slab or has_no_step(slab, other) }
    })
    and has_level_square(
      slabs[slabs.size - 1],
      stop,
      limits.path_width,
      survey.ground.level_at(survey.gate_pose().at),
    )
}

// At the fence, the ground is within the lip of its level at the middle of the gate, right across a
// path.
pub spec fn meets_the_street(survey: Survey, limits: Limits) -> Bool {
  is_nearly_level_across(survey.ground, survey.gate_pose(), limits.path_width, limits.lip)
}

spec fn is_nearly_level_across(ground: Ground, middle: Pose, width: Int, lip: Int) -> Bool {
  opaque
  every point: Point {
    if is_in_strip(middle, 0, width, point) {
      -lip <= ground.level_at(middle.at) - ground.level_at(point) <= lip
    }
  }
}

// There's a pad at this level, and a path is laid from there to the gate.
pub spec fn is_paved_to_gate(
  survey: Survey,
  limits: Limits,
  layout: Layout,
  level: Int,
  way: Way,
  paving: [Slab],
) -> Bool {
  paving.size >= 1
    and is_level_pad(survey, limits, layout, level, paving[0])
    and is_laid_path(survey, limits, layout.placed, paving[0], way.points, paving[1..])
}

// The gateway is wide enough, and all of it is in the fence.
pub spec fn has_usable_gate(survey: Survey, limits: Limits) -> Bool {
  gate = survey.gate
  fence = if gate.fence == :street { survey.ground.width } else { survey.ground.depth }
  gate.width >= limits.path_width and gate.width <= 2 * gate.centre <= 2 * fence - gate.width
}

// Nothing about the site rules out every ramp with no pad. The door is in the wall, some landing
// spans it at this shift, and there's open, gentle ground to stand on inside the gate.
pub spec fn is_sound_site(survey: Survey, limits: Limits) -> Bool {
  door = survey.door
  standing = swathe(gateway(survey, limits), gateway(survey, limits), limits)
  door.width <= 2 * door.centre <= 2 * survey.ground.width - door.width
    and (any landing: Landing { spans_doorway(landing, door, survey.shift) })
    and has_usable_gate(survey, limits)
    and is_open(survey, [], standing)
    and is_nowhere_steep(survey.ground, standing, limits.ground_ratio)
}

// The pieces obey the limits, fit the yard and are in stock.
pub spec fn has_sound_pieces(job: Job, pieces: [Piece], pad: PadLevel?) -> Bool {
  opaque
  (survey, limits) = (job.survey, job.limits)
  layout = lay_out(survey, pieces, pad: pad)
  legs = legs_under(survey.ground, layout.placed)
  not pieces.is_empty()
    and obeys_slope_limits(pieces, limits)
    and obeys_landing_limits(pieces, survey.door, survey.shift, limits)
    and has_allowed_ending(pieces, survey.door, limits)
    and are_legs_of(survey.ground, layout.placed, legs)
    and is_in_stock(pieces, legs, job.stock)
    and fits_the_yard(survey, layout.placed, limits.lip)
}

pub spec fn ends_on_a_pad(
  job: Job,
  pieces: [Piece],
  level: PadLevel,
  way: Way,
  paving: [Slab],
) -> Bool {
  opaque
  (survey, limits) = (job.survey, job.limits)
  layout = lay_out(survey, pieces, pad: level)
  -limits.lip <= layout.deck - level <= limits.lip
    and is_paved_to_gate(survey, limits, layout, level, way, paving)
    and meets_the_street(survey, limits)
}

pub spec fn ends_on_the_ground(job: Job, pieces: [Piece], way: Way) -> Bool {
  opaque
  (survey, limits) = (job.survey, job.limits)
  layout = lay_out(survey, pieces)
  has_landing_at_foot(survey, limits, layout)
    and is_clear_way(
      survey,
      limits,
      layout.placed,
      foot_area(layout.end, limits).centre(),
      way.points,
    )
}

// All of the above, for a ramp that goes from the door to the ground or a pad.
pub spec fn is_sound_ramp(
  job: Job,
  pieces: [Piece],
  pad: PadLevel?,
  way: Way,
  paving: [Slab],
) -> Bool {
  opaque
  has_sound_pieces(job, pieces, pad) and has_usable_gate(job.survey, job.limits) and match pad {
    some(level) => ends_on_a_pad(job, pieces, level, way, paving)
    none => paving.is_empty() and ends_on_the_ground(job, pieces, way)
  }
}

// Every rule for a ramp with no pad.
pub spec fn passes_on_the_ground(job: Job, pieces: [Piece], layout: Layout, legs: [Leg]) -> Bool {
  (survey, limits) = (job.survey, job.limits)
  not pieces.is_empty()
    and layout.drop_remaining().abs() <= limits.lip
    and is_sound_site(survey, limits)
    and obeys_slope_limits(pieces, limits)
    and obeys_landing_limits(pieces, survey.door, survey.shift, limits)
    and has_allowed_ending(pieces, survey.door, limits)
    and is_in_stock(pieces, legs, job.stock)
    and fits_the_yard(survey, layout.placed, limits.lip)
    and has_landing_at_foot(survey, limits, layout)
    and has_clear_way(survey, limits, layout.placed, foot_area(layout.end, limits).centre())
}

// An offered finish is a sound ramp that ends exactly on the ground, or on a pad where groundworks
// are allowed. It counts as kept just those of the job's pieces that it begins with.
pub spec fn keeps_promises(job: Job, finish: Finish) -> Bool {
  opaque
  is_sound_ramp(job, finish.pieces, finish.pad, finish.way, finish.paving)
    and lay_out(job.survey, finish.pieces, pad: finish.pad).drop_remaining() == 0
    and (finish.pad is none or job.groundworks != :off)
    and is_shared_start(finish.pieces, job.pieces, finish.kept)
}

// Two ramps begin with this many of the same pieces, and no more.
pub spec fn is_shared_start(pieces: [Piece], others: [Piece], size: Int) -> Bool {
  0 <= size <= min(pieces.size, others.size)
    and pieces[..size] == others[..size]
    and (size == min(pieces.size, others.size) or pieces[size] != others[size])
}

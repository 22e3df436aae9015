// What would hurt the tenant or the fitters, said without the words of the checks. No finish that
// keeps the promises does any of it, and so none that's offered does.
import ./arrival { foot_area }
import ./finish { Finish }
import ./geometry { Area, Point }
import ./job { Job, PadLevel }
import ./layout { Layout, Placed, lay_out }
import ./limits { Limits }
import ./parts { Piece, total_drop }
import ./places {
  ahead_of, along_from_gate, in_from_gate, is_in, is_in_yard, is_inside_obstacle, is_under,
  is_inside_piece, is_beside, is_all_worked_within, is_on, is_worked_within, paved_height, right_of,
}
import ./promises {
  has_room, is_flight, is_laid_stretch, is_open, is_paved_to_gate, is_sound_ramp, keeps_promises,
  obeys_slope_limits,
}
import ./slab { Slab }
import ./stock { part_for }
import ./surface { quarter }
import ./survey { Survey }
import ./way { Way, swathe }

part proofs/harm

pub proof fn does_no_harm(job: Job, finish: Finish, index: Int) {
  require keeps_promises(job, finish) and 0 <= index < finish.pieces.size

  spec piece = finish.pieces[index]

  // She never meets a slope that's steeper than the council allows anywhere, or one at the door.
  claim any band in job.limits.bands { piece.drop() * band.ratio <= piece.length() }
  claim finish.pieces[0].drop() == 0

  // She never has to turn on a landing that's narrower than the turning circle.
  claim if piece.turn() != :straight { piece.width() >= job.limits.turning_circle }

  // The fitters are never sent for a part that the depot has none of.
  claim job.stock.count(part_for(piece)) > 0

  if piece.is_section() {
    section_is_allowed(finish.pieces, job.limits, index, index, index + 1)
  }
}

// There's no step left at the bottom, whether she rolls on to a pad or the ground.
pub proof fn leaves_no_step(job: Job, finish: Finish) {
  spec survey = job.survey
  spec layout = lay_out(survey, finish.pieces, pad: finish.pad)

  require keeps_promises(job, finish) and layout.drop_remaining() returns _

  spec foot = survey.threshold() - total_drop(finish.pieces)
  claim if finish.pad is some(level) { foot == level }
  claim if finish.pad is none { foot == survey.ground.level_at(layout.end.at) }
}

// A landing with no other beside it gives her the council's length to stop on, whether she comes
// to it from above or from below, and even if it's the last piece.
pub proof fn has_room_to_stop(job: Job, finish: Finish, index: Int) {
  spec pieces = finish.pieces

  require keeps_promises(job, finish) and 0 <= index < pieces.size
  require not pieces[index].is_section()
  require index == 0 or pieces[index - 1].is_section()
  require index == pieces.size - 1 or pieces[index + 1].is_section()

  spec swept = if index == 0 and job.survey.door.swing == :outward {
    job.survey.door.width
  } else {
    0
  }

  claim pieces[index].length() - swept >= job.limits.landing_length
  claim if pieces[index].turn() != :straight { pieces[index].width() >= job.limits.landing_length }
}

// The door never swings out over a slope or an edge.
pub proof fn door_opens_over_level_deck(job: Job, finish: Finish, point: Point) {
  spec door = job.survey.door
  spec ramp = lay_out(job.survey, finish.pieces, pad: finish.pad).placed

  require keeps_promises(job, finish)
  require 0 <= point.y <= door.width and 2 * (point.x - door.centre).abs() <= door.width

  claim is_under(ramp[0], point)
    and ramp[0].top == job.survey.threshold()
    and ramp[0].piece.drop() == 0
}

// The deck is never over a fence, on a drain, on another piece or where the gate would hit it.
pub proof fn stands_clear(job: Job, finish: Finish, index: Int, point: Point) {
  spec survey = job.survey
  spec ramp = lay_out(survey, finish.pieces, pad: finish.pad).placed

  require keeps_promises(job, finish) and 0 <= index < ramp.size
  require ramp.all(placed => placed.area() returns _) and survey.gate_sweep() returns _
  require is_under(ramp[index], point)

  claim is_free(survey, ramp[..index], point)
  claim not is_hit_by_gate(survey, point)

  prove has_room(survey, ramp[..index], ramp[index], job.limits.lip)
  open_is_free(survey, ramp[..index], ramp[index].area(), point)
  leaf_stays_in_square(survey, point)
  if survey.gate_sweep() is some(sweep) and is_hit_by_gate(survey, point) {
    prove is_in(sweep, Point { x: point.x - 1, y: point.y - 1 })
      and is_in(sweep, Point { x: point.x + 1, y: point.y + 1 })
    prove is_in(ramp[index].area(), point)
  }
}

// She can turn right round at the foot, and nothing stands on her way from there to the gate.
pub proof fn gets_to_the_gate(job: Job, finish: Finish, point: Point) {
  spec layout = lay_out(job.survey, finish.pieces, pad: finish.pad)
  spec corners = finish.way.points
  spec circle = job.limits.turning_circle

  require keeps_promises(job, finish) and layout.placed.all(placed => placed.area() returns _)
  require foot_area(layout.end, job.limits) returns _
  require every i in 1..corners.size { swathe(corners[i - 1], corners[i], job.limits) returns _ }

  claim if 0 <= ahead_of(layout.end, point) <= circle
      and 2 * right_of(layout.end, point).abs() <= circle {
    is_free(job.survey, layout.placed, point)
  }

  claim every i in 1..corners.size {
    if is_beside(corners[i - 1], corners[i], job.limits.path_width, point) {
      is_free(job.survey, layout.placed, point)
    }
  }

  // The turning circle is within the foot's area, and the path within its swathes.
  open_is_free(job.survey, layout.placed, foot_area(layout.end, job.limits), point)
  prove every i in 1..corners.size {
    if is_beside(corners[i - 1], corners[i], job.limits.path_width, point) {
      is_free(job.survey, layout.placed, point)
    }
  } by {
    // This holds whether the stretch is laid or on natural ground.
    stretch_is_open(job, finish, i)
    open_is_free(job.survey, layout.placed, swathe(corners[i - 1], corners[i], job.limits), point)
  }
}

// In a finished job, the crew never digs or fills more than the council allows, at any point.
pub proof fn digs_and_fills_within_limits(
  job: Job,
  pad: PadLevel,
  way: Way,
  paving: [Slab],
  index: Int,
  point: Point,
  column: Int,
  row: Int,
) {
  require is_sound_ramp(job, job.pieces, pad, way, paving) and 0 <= index < paving.size
  require 0 <= column < 2 and 0 <= row < 2

  spec patch = quarter(job.survey.ground, column, row)
  spec (dig, fill) = (job.limits.deepest_dig, job.limits.highest_fill)

  require is_on(paving[index], point) and patch.has(point.x, point.y)

  claim is_worked_within(patch, paving[index], dig, fill, point)
}

// Whichever way she rolls on the paving, a millimetre never takes her up or down too steeply.
pub proof fn paving_is_gentle(
  job: Job,
  pad: PadLevel,
  way: Way,
  paving: [Slab],
  index: Int,
  from: Point,
  to: Point,
) {
  require is_sound_ramp(job, job.pieces, pad, way, paving) and 0 <= index < paving.size
  require (to.x - from.x).abs() <= 1 and (to.y - from.y).abs() <= 1

  spec slab = paving[index]
  spec rise = paved_height(slab, to) - paved_height(slab, from)
  claim rise.abs() * job.limits.ground_ratio <= slab.run

  spec layout = lay_out(job.survey, job.pieces, pad: pad)
  each_slab_is_sound(job.survey, job.limits, layout, pad, way, paving, index)
  rises_evenly(slab, from, to)
}

// A point is in the yard, and there's no obstacle and none of these pieces on it.
spec fn is_free(survey: Survey, ramp: [Placed], point: Point) -> Bool {
  is_in_yard(survey, point)
    and (every obstacle in survey.obstacles { not is_inside_obstacle(obstacle, point) })
    and every placed in ramp { not is_inside_piece(placed, point) }
}

// An inward gate passes over a quarter of a circle, and may hang from either post.
spec fn is_hit_by_gate(survey: Survey, point: Point) -> Bool {
  (inward, along) = (2 * in_from_gate(survey, point), 2 * along_from_gate(survey, point))
  width = survey.gate.width
  survey.gate.swing == :inward and inward > 0 and any from_post in [width + along, width - along] {
    from_post > 0 and from_post * from_post + inward * inward < 4 * width * width
  }
}

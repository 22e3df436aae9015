// The steps that the claims in harm.stet take from the promises.
part of harm

// Widens a run of sections until it's a whole flight, which the limits then speak of.
proof fn section_is_allowed(pieces: [Piece], limits: Limits, index: Int, from: Int, to: Int) {
  require obeys_slope_limits(pieces, limits) and 0 <= from <= index < to <= pieces.size
  require every i in from..to { pieces[i].is_section() }
  claim any band in limits.bands { pieces[index].drop() * band.ratio <= pieces[index].length() }
  decreases pieces.size - (to - from)

  if from > 0 and pieces[from - 1].is_section() {
    section_is_allowed(pieces, limits, index, from - 1, to)
  } else if to < pieces.size and pieces[to].is_section() {
    section_is_allowed(pieces, limits, index, from, to + 1)
  } else {
    // It can't be widened any more.
    prove is_flight(pieces, from, to)
  }
}

proof fn open_is_free(survey: Survey, ramp: [Placed], area: Area, point: Point) {
  require is_open(survey, ramp, area) and ramp.all(placed => placed.area() returns _)
  claim if is_in(area, point) { is_free(survey, ramp, point) }
}

proof fn leaf_stays_in_square(survey: Survey, point: Point) {
  claim if is_hit_by_gate(survey, point) {
    0 < in_from_gate(survey, point) < survey.gate.width
      and 2 * along_from_gate(survey, point).abs() < survey.gate.width
  }
}

// A laid path has the same room as a way over the ground.
proof fn stretch_is_open(job: Job, finish: Finish, index: Int) {
  spec layout = lay_out(job.survey, finish.pieces, pad: finish.pad)
  spec corners = finish.way.points

  require keeps_promises(job, finish) and 1 <= index < corners.size

  claim is_open(job.survey, layout.placed, swathe(corners[index - 1], corners[index], job.limits))
}

proof fn each_slab_is_sound(
  survey: Survey,
  limits: Limits,
  layout: Layout,
  pad: Int,
  way: Way,
  paving: [Slab],
  index: Int,
) {
  require is_paved_to_gate(survey, limits, layout, pad, way, paving) and 0 <= index < paving.size

  spec (slab, corners) = (paving[index], way.points)
  claim is_all_worked_within(survey.ground, slab, limits.deepest_dig, limits.highest_fill)
  claim (slab.end - slab.start).abs() * limits.ground_ratio <= slab.run

  if index > 0 {
    prove is_laid_stretch(
      survey,
      limits,
      layout.placed,
      paving[1..][index - 1],
      corners[index - 1],
      corners[index],
    )
  }
}

proof fn rises_evenly(slab: Slab, from: Point, to: Point) {
  require (to.x - from.x).abs() <= 1 and (to.y - from.y).abs() <= 1

  spec rise = paved_height(slab, to) - paved_height(slab, from)
  claim rise == 0 or rise == slab.end - slab.start or rise == slab.start - slab.end

  spec gone = ahead_of(slab.entry, to) - ahead_of(slab.entry, from)
  prove gone == 0 or gone == 1 or gone == -1
}

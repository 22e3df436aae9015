// Why each check on a ramp still passes in the cleared yard.
part of clearing

proof fn still_passes(job: Job, cleared: Job, pieces: [Piece], layout: Layout, legs: [Leg]) {
  require is_cleared(job.survey, cleared.survey)
    and identical(cleared, Job { ..job, survey: cleared.survey })
  require passes_on_the_ground(job, pieces, layout, legs)
  require foot_area(layout.end, job.limits).centre() returns _
  require layout.placed.all(placed => placed.area() returns _)
  claim passes_on_the_ground(cleared, pieces, layout, legs)

  spec limits = job.limits
  room_stays(job.survey, cleared.survey, layout.placed, limits.lip)
  foot_stays_clear(job.survey, cleared.survey, limits, layout)
  way_stays_clear(
    job.survey,
    cleared.survey,
    limits,
    layout.placed,
    foot_area(layout.end, limits).centre(),
  )
}

proof fn room_stays(survey: Survey, cleared: Survey, ramp: [Placed], lip: Int) {
  require is_cleared(survey, cleared)
  claim if fits_the_yard(survey, ramp, lip) { fits_the_yard(cleared, ramp, lip) }
}

proof fn foot_stays_clear(survey: Survey, cleared: Survey, limits: Limits, layout: Layout) {
  require is_cleared(survey, cleared)
  claim if has_landing_at_foot(survey, limits, layout) {
    has_landing_at_foot(cleared, limits, layout)
  }
}

proof fn way_stays_clear(
  survey: Survey,
  cleared: Survey,
  limits: Limits,
  ramp: [Placed],
  from: Point,
) {
  require is_cleared(survey, cleared) and has_clear_way(survey, limits, ramp, from)
  require is_in(survey.ground.area(), from) and ramp.all(placed => placed.area() returns _)
  claim has_clear_way(cleared, limits, ramp, from)
}

proof fn passes_alike(
  job: Job,
  pieces: [Piece],
  layout: Layout,
  legs: [Leg],
  same: Layout,
  same_legs: [Leg],
) {
  require passes_on_the_ground(job, pieces, layout, legs) and same == layout and same_legs == legs
  claim passes_on_the_ground(job, pieces, same, same_legs)
}

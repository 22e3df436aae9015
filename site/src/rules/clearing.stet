// Taking obstacles out of a yard never spoils a finished ramp that ends on the ground.
import ./arrival { foot_area, foot_faults, site_faults }
import ./geometry { Area, Point }
import ./job { Job }
import ./layout { Layout, Placed, lay_out }
import ./legs { Leg }
import ./limits { Limits }
import ./parts { Piece }
import ./places { is_in }
import ./promises { fits_the_yard, has_clear_way, has_landing_at_foot }
import ./review { passes_on_the_ground, review }
import ./survey { Survey }
import ./way { gateway }

// The second is the same yard, with some of its obstacles or none.
spec fn is_cleared(survey: Survey, cleared: Survey) -> Bool {
  identical(cleared, Survey { ..survey, obstacles: cleared.obstacles })
    and every obstacle in cleared.obstacles { survey.obstacles.has(obstacle) }
}

pub proof fn clearing_spoils_nothing(job: Job, cleared: Job, pieces: [Piece]) {
  require is_cleared(job.survey, cleared.survey)
    and identical(cleared, Job { ..job, survey: cleared.survey })
  require job.pad() is none and cleared.pad() is none
  require review(job, pieces) returns _ and review(cleared, pieces) returns _
  require review(job, pieces).layout.placed.all(placed => placed.area() returns _)
  require foot_area(review(job, pieces).layout.end, job.limits).centre() returns _
  require review(job, pieces).is_finished()
  claim review(cleared, pieces).is_finished()

  spec (before, after) = (review(job, pieces), review(cleared, pieces))
  prove after.layout == before.layout
  prove after.legs == before.legs
  still_passes(job, cleared, pieces, before.layout, before.legs)
  passes_alike(cleared, pieces, before.layout, before.legs, after.layout, after.legs)
}

proof fn passes_alike(
  job: Job,
  pieces: [Piece],
  layout: Layout,
  legs: [Leg],
  same: Layout,
  same_legs: [Leg],
) {
  require passes_on_the_ground(job, pieces, layout, legs) and same == layout and same_legs == legs
  claim passes_on_the_ground(job, pieces, same, same_legs)
}

proof fn still_passes(job: Job, cleared: Job, pieces: [Piece], layout: Layout, legs: [Leg]) {
  require is_cleared(job.survey, cleared.survey)
    and identical(cleared, Job { ..job, survey: cleared.survey })
  require passes_on_the_ground(job, pieces, layout, legs)
  require foot_area(layout.end, job.limits).centre() returns _
  require layout.placed.all(placed => placed.area() returns _)
  claim passes_on_the_ground(cleared, pieces, layout, legs)

  spec limits = job.limits
  site_stays_sound(job.survey, cleared.survey, limits)
  room_stays(job.survey, cleared.survey, layout.placed, limits.lip)
  foot_stays_clear(job.survey, cleared.survey, limits, layout)
  way_stays_clear(
    job.survey,
    cleared.survey,
    limits,
    layout.placed,
    foot_area(layout.end, limits).centre(),
  )
}

proof fn site_stays_sound(survey: Survey, cleared: Survey, limits: Limits) {
  require is_cleared(survey, cleared)
  claim if site_faults(survey, limits, false).is_empty() {
    site_faults(cleared, limits, false).is_empty()
  }
}

proof fn room_stays(survey: Survey, cleared: Survey, ramp: [Placed], lip: Int) {
  require is_cleared(survey, cleared)
  claim if fits_the_yard(survey, ramp, lip) { fits_the_yard(cleared, ramp, lip) }
}

proof fn foot_stays_clear(survey: Survey, cleared: Survey, limits: Limits, layout: Layout) {
  require is_cleared(survey, cleared)
  claim if has_landing_at_foot(survey, limits, layout) {
    has_landing_at_foot(cleared, limits, layout)
  }
}

proof fn way_stays_clear(
  survey: Survey,
  cleared: Survey,
  limits: Limits,
  ramp: [Placed],
  from: Point,
) {
  require is_cleared(survey, cleared) and has_clear_way(survey, limits, ramp, from)
  require is_in(survey.ground.area(), from) and ramp.all(placed => placed.area() returns _)
  claim has_clear_way(cleared, limits, ramp, from)
}

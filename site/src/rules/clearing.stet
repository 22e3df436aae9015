// Taking obstacles out of a yard never spoils a finished ramp that ends on the ground.
import ./arrival { foot_area }
import ./geometry { Point }
import ./job { Job }
import ./layout { Layout, Placed }
import ./legs { Leg }
import ./limits { Limits }
import ./parts { Piece }
import ./places { is_in }
import ./promises { fits_the_yard, has_clear_way, has_landing_at_foot, passes_on_the_ground }
import ./review { review }
import ./survey { Survey }

part proofs/clearing

// The second is the same yard, with some of its obstacles or none.
spec fn is_cleared(survey: Survey, cleared: Survey) -> Bool {
  identical(cleared, Survey { ..survey, obstacles: cleared.obstacles })
    and every obstacle in cleared.obstacles { survey.obstacles.has(obstacle) }
}

pub proof fn clearing_spoils_nothing(job: Job, cleared: Job, pieces: [Piece]) {
  require is_cleared(job.survey, cleared.survey)
    and identical(cleared, Job { ..job, survey: cleared.survey })
  require job.pad() is none and cleared.pad() is none
  require review(job, pieces) returns _ and review(cleared, pieces) returns _
  require review(job, pieces).layout.placed.all(placed => placed.area() returns _)
  require foot_area(review(job, pieces).layout.end, job.limits).centre() returns _
  require review(job, pieces).is_finished()
  claim review(cleared, pieces).is_finished()

  spec (before, after) = (review(job, pieces), review(cleared, pieces))
  prove after.layout == before.layout
  prove after.legs == before.legs
  still_passes(job, cleared, pieces, before.layout, before.legs)
  passes_alike(cleared, pieces, before.layout, before.legs, after.layout, after.legs)
}

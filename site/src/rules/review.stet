// Puts a ramp through every check. A ramp that's built by hand and one that's offered both come
// here.
import ./arrival { foot_area, foot_faults, site_faults }
import ./fault { Fault }
import ./job { Job }
import ./landings { ending_faults, landing_faults }
import ./layout { Layout, lay_out }
import ./legs { Leg, legs_under }
import ./limits { Limits }
import ./parts { Piece }
import ./path { find_path, why_no_path }
import ./paving { pad_at, pad_faults }
import ./promises {
  are_legs_of, ends_on_the_ground, fits_the_yard, has_allowed_ending, has_clear_way,
  has_landing_at_foot, has_sound_pieces, is_in_stock, is_level_pad, is_paved_to_gate, is_sound_ramp,
  obeys_landing_limits, obeys_slope_limits,
}
import ./room { room_faults }
import ./slab { Slab }
import ./slopes { slope_faults }
import ./stock { stock_faults }
import ./survey { Survey }
import ./way { Way, find_way }

// The last landing, the foot and the way to the gate are only checked once the ramp `has_landed`.
// A pad and its path are checked at once. The `paving` is the pad, and then each stretch of the
// path.
pub data Review {
  layout: Layout,
  legs: List<Leg>,
  has_landed: Bool,
  way: Way?,
  paving: List<Slab> = [],
  faults: List<Fault>,
}

pub fn Review.is_finished(self) -> Bool { @has_landed and @faults.is_empty() }

// Every check on a ramp with no pad.
pub spec fn passes_on_the_ground(job: Job, pieces: [Piece], layout: Layout, legs: [Leg]) -> Bool {
  (survey, limits) = (job.survey, job.limits)
  not pieces.is_empty()
    and layout.drop_remaining().abs() <= limits.lip
    and site_faults(survey, limits, false).is_empty()
    and obeys_slope_limits(pieces, limits)
    and obeys_landing_limits(pieces, survey.door, survey.shift, limits)
    and has_allowed_ending(pieces, survey.door, limits)
    and is_in_stock(pieces, legs, job.stock)
    and fits_the_yard(survey, layout.placed, limits.lip)
    and has_landing_at_foot(survey, limits, layout)
    and has_clear_way(survey, limits, layout.placed, foot_area(layout.end, limits).centre())
}

// Reviews these pieces in place of the job's own.
pub fn review(job: Job, pieces: [Piece]) -> Review {
  claim result.layout == lay_out(job.survey, pieces, pad: job.pad())
  claim are_legs_of(job.survey.ground, result.layout.placed, result.legs)
  claim result.legs == legs_under(job.survey.ground, result.layout.placed)
  claim if result.is_finished() {
    result.way is some(way) and is_sound_ramp(job, pieces, job.pad(), way, result.paving)
  }

  // A sound ramp that ends on the ground is never refused.
  claim if job.pad() is none {
    result.is_finished() == passes_on_the_ground(job, pieces, result.layout, result.legs)
  }

  (survey, limits) = (job.survey, job.limits)
  layout = lay_out(survey, pieces, pad: job.pad())
  legs = legs_under(survey.ground, layout.placed)
  var faults = site_faults(survey, limits, job.pad() is not none)
    + slope_faults(pieces, limits)
    + landing_faults(pieces, survey.door, survey.shift, limits)
    + room_faults(survey, layout.placed, limits.lip)
    + stock_faults(pieces, legs, job.stock)

  has_landed = not pieces.is_empty() and layout.drop_remaining().abs() <= limits.lip
  if has_landed { faults.append(ending_faults(pieces, survey.door, limits)) }
  prove if has_landed and faults.is_empty() { has_sound_pieces(job, pieces, job.pad()) }

  if job.pad() is some(level) {
    (way, paving, more) = review_pad(survey, limits, layout, level)
    return Review { layout, legs, has_landed, way, paving, faults: faults + more }
  }

  if not has_landed {
    return Review { layout, legs, has_landed, way: none, faults }
  }

  faults.append(foot_faults(survey, limits, layout))
  way = find_way(survey, limits, layout.placed, foot_area(layout.end, limits).centre())
  prove (faults.is_empty() and way is not none) == passes_on_the_ground(job, pieces, layout, legs)
  if way is none { faults.push(:no_way_to_gate) }
  prove if faults.is_empty() and way is some(found) { ends_on_the_ground(job, pieces, found) }
  Review { layout, legs, has_landed, way, faults }
}

// The way to the gate, the paving, and what's wrong with them.
fn review_pad(
  survey: Survey,
  limits: Limits,
  layout: Layout,
  level: Int,
) -> (Way?, List<Slab>, List<Fault>) {
  claim if result.2.is_empty() {
    result.0 is some(way) and is_paved_to_gate(survey, limits, layout, level, way, result.1)
  }

  pad = pad_at(layout.end, limits, level)
  faults = pad_faults(survey, limits, layout.placed, pad)
  prove if faults.is_empty() { is_level_pad(survey, limits, layout, level, pad) }
  path = find_path(survey, limits, layout.placed, pad)
    else return (
      none,
      [pad],
      faults + [Fault.no_path(why_no_path(survey, limits, layout.placed, pad))],
    )

  paving = [pad] + path.slabs
  (path.way, paving, faults)
}

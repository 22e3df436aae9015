// Puts a ramp through every check. A ramp that's built by hand and one that's offered both come
// here.
import ./arrival { foot_area, foot_faults, site_faults }
import ./fault { Fault }
import ./job { Job }
import ./landings { ending_faults, landing_faults }
import ./layout { Layout, lay_out }
import ./legs { Leg, legs_under }
import ./limits { Limits }
import ./parts { Piece }
import ./path { find_path, why_no_path }
import ./paving { pad_at, pad_faults }
import ./promises {
  are_legs_of, ends_on_the_ground, has_clear_way, has_landing_at_foot, has_sound_pieces,
  is_clear_way, is_level_pad, is_paved_to_gate, is_sound_ramp, passes_on_the_ground,
}
import ./room { room_faults }
import ./slab { Slab }
import ./slopes { slope_faults }
import ./stock { stock_faults }
import ./survey { Survey }
import ./way { Way, find_way }

// The last landing, the foot and the way to the gate are only checked once the ramp `has_landed`.
// A pad and its path are checked at once. The `paving` is the pad, and then each stretch of the
// path.
pub data Review {
  layout: Layout,
  legs: List<Leg>,
  has_landed: Bool,
  way: Way?,
  paving: List<Slab> = [],
  faults: List<Fault>,
}

pub fn Review.is_finished(self) -> Bool { @has_landed and @faults.is_empty() }

// Reviews these pieces in place of the job's own.
pub fn review(job: Job, pieces: [Piece]) -> Review {
  claim result.layout == lay_out(job.survey, pieces, pad: job.pad())
  claim are_legs_of(job.survey.ground, result.layout.placed, result.legs)
  claim result.legs == legs_under(job.survey.ground, result.layout.placed)
  claim if result.is_finished() {
    result.way is some(way) and is_sound_ramp(job, pieces, job.pad(), way, result.paving)
  }

  // A sound ramp that ends on the ground is never refused.
  claim if job.pad() is none {
    result.is_finished() == passes_on_the_ground(job, pieces, result.layout, result.legs)
  }

  (survey, limits) = (job.survey, job.limits)
  layout = lay_out(survey, pieces, pad: job.pad())
  legs = legs_under(survey.ground, layout.placed)
  var faults = site_faults(survey, limits, job.pad() is not none)
    + slope_faults(pieces, limits)
    + landing_faults(pieces, survey.door, survey.shift, limits)
    + room_faults(survey, layout.placed, limits.lip)
    + stock_faults(pieces, legs, job.stock)

  has_landed = not pieces.is_empty() and layout.drop_remaining().abs() <= limits.lip
  if has_landed { faults.append(ending_faults(pieces, survey.door, limits)) }
  prove if has_landed and faults.is_empty() { has_sound_pieces(job, pieces, job.pad()) }

  beyond = match job.pad() {
    some(level) => on_a_pad(survey, limits, layout, level)
    none => if has_landed { on_the_ground(survey, limits, layout) } else { Beyond {} }
  }

  faults.extend(beyond.faults)
  prove if job.pad() is none and has_landed and faults.is_empty() and beyond.way is some(way) {
    ends_on_the_ground(job, pieces, way)
  }

  Review { layout, legs, has_landed, way: beyond.way, paving: beyond.paving, faults }
}

// What lies between the foot and the gate, and what's wrong with it.
data Beyond { way: Way? = none, paving: List<Slab> = [], faults: List<Fault> = [] }

fn on_the_ground(survey: Survey, limits: Limits, layout: Layout) -> Beyond {
  spec from = foot_area(layout.end, limits).centre()
  claim result.faults.is_empty()
    == (has_landing_at_foot(survey, limits, layout)
      and has_clear_way(survey, limits, layout.placed, from))
  claim if result.faults.is_empty() {
    result.way is some(way) and is_clear_way(survey, limits, layout.placed, from, way.points)
  }

  claim result.paving.is_empty()

  var faults = foot_faults(survey, limits, layout)
  way = find_way(survey, limits, layout.placed, foot_area(layout.end, limits).centre())
  if way is none { faults.push(:no_way_to_gate) }
  Beyond { way, faults }
}

fn on_a_pad(survey: Survey, limits: Limits, layout: Layout, level: Int) -> Beyond {
  claim if result.faults.is_empty() {
    result.way is some(way) and is_paved_to_gate(survey, limits, layout, level, way, result.paving)
  }

  pad = pad_at(layout.end, limits, level)
  var faults = pad_faults(survey, limits, layout.placed, pad)
  prove if faults.is_empty() { is_level_pad(survey, limits, layout, level, pad) }
  if find_path(survey, limits, layout.placed, pad) is some(path) {
    return Beyond { way: path.way, paving: [pad] + path.slabs, faults }
  }

  faults.push(:no_path(why_no_path(survey, limits, layout.placed, pad)))
  Beyond { paving: [pad], faults }
}

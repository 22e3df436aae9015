// The landings and flights that the sweep is trying. It changes one arrangement in place, where the
// other search copies its branches, since it tries far more of them.
import ./branch { Branch }
import ./job { Job }
import ./landings { faults_at }
import ./parts { Landing, Piece, Section }
import ./space { Space }

// A new flight is laid out in units, and only made up from the `spare_sections` if it may end a
// ramp. So those are what the kept pieces leave, while the other counts follow the `pieces`.
pub data Arrangement {
  pieces: List<Piece>,
  space: Space,
  spare_landings: List<Int>,
  spare_units: Int,
  spare_sections: List<Int>,
}

pub fn Arrangement.of(job: Job, start: Branch) -> Arrangement {
  sections = Section.all.map(section => start.spare(job, :section(section)))
  Arrangement {
    pieces: start.pieces,
    space: start.space,
    spare_landings: Landing.all.map(landing => start.spare(job, :landing(landing))),
    spare_units: Section.all.sum(section => sections[Int(section)] * section.units()),
    spare_sections: sections,
  }
}

// Whether the piece at `index` obeys the rules for landings.
pub fn Arrangement.is_allowed_at(self, job: Job, index: Size) -> Bool {
  faults_at(@pieces, index, job.survey.door, job.survey.shift, job.limits).is_empty()
}

// The same ramp in real sections, or none if the stock can't make up its flights.
pub fn Arrangement.made_up(self, kept: Size) -> List<Piece>? {
  added = try from_stock(@pieces[kept..], @spare_sections, Section.all.size)
  @pieces[..kept] + added
}

// Makes up each flight from the spare sections, using long ones where that leaves enough for the
// later flights. The first flight may only use the shortest so many `sizes`.
fn from_stock(shape: [Piece], spare: [Int], sizes: Size) -> List<Piece>? {
  first = shape.first() else return []
  if not first.is_section() {
    return [first] + try from_stock(shape[1..], spare, Section.all.size)
  }

  flight = shape.find_where(piece => not piece.is_section()) else shape.size
  for size in reverse 0..sizes {
    section = Section.all[size]
    units = section.units()
    if spare[size] <= 0 or units > flight { continue }

    var left = copy spare
    left[size] -= 1
    if from_stock(shape[units..], left, size + 1) is some(rest) {
      return [Piece.section(section, 0)] + rest
    }
  }

  none
}

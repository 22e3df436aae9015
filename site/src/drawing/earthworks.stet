// The shapes of a pad and its path, at their finished levels.
import ../rules/earth { Patch, patches }
import ../rules/geometry { Area, Point }
import ../rules/ground { Ground }
import ../rules/review { Review }
import ../rules/slab { Slab }
import ../rules/survey { Survey }
import ./camera { corners }
import ./contours { Spot, part_below }
import ./scenery { on_ground }

// The line between dig and fill may curve, so a patch is drawn in this many strips.
const strips = 4

// The `sign` is that of the paving's height above the ground.
pub table Work | label: Str | sign: F64 {
  dig          | "Dig"      | -1.0
  fill         | "Fill"     | 1.0
}

// The parts of the paving that take this work.
pub fn Work.surfaces(self, ground: Ground, paving: [Slab]) -> List<List<Spot>> {
  var shapes = List<List<Spot>>()
  for patch in patches(ground, paving) {
    (left, width) = (patch.area.left, patch.area.right - patch.area.left)
    for i in 0..strips {
      strip = Area {
        ..patch.area,
        left: left + width * i / strips,
        right: left + width * (i + 1) / strips,
      }

      outline = @part_of(ground, patch, corners(strip))
      if outline.size > 2 {
        shapes.push(outline.map(point => on_slab(patch.slab, point)))
      }
    }
  }

  shapes
}

// The upright faces between the paving's edges and the ground.
pub fn Work.banks(self, ground: Ground, paving: [Slab]) -> List<List<Spot>> {
  var shapes = List<List<Spot>>()
  for patch in patches(ground, paving) {
    outline = @part_of(ground, patch, corners(patch.area))
    for i, from in outline {
      to = outline[(i + 1) % outline.size]
      shapes.push([
        on_slab(patch.slab, from),
        on_slab(patch.slab, to),
        on_ground(ground, to),
        on_ground(ground, from),
      ])
    }
  }

  shapes
}

fn Work.part_of(self, ground: Ground, patch: Patch, outline: [Point]) -> List<Point> {
  depths =
    outline.map(point => Spot { ..Spot.of(point, 0), z: patch.dig_at(ground, point) * @sign })
  part_below(depths, -0.5).map(spot => Point {
    x: spot.x.round().to_int_clamped(patch.area.left, patch.area.right),
    y: spot.y.round().to_int_clamped(patch.area.near, patch.area.far),
  })
}

pub fn on_slab(slab: Slab, point: Point) -> Spot { Spot.of(point, slab.level_at(point)) }

pub data Waypoint { at: Point, level: Int }

// From the foot to the gate, or across the pad if it has no path. The paving is straight and even
// between each and the next.
pub fn centre_line(survey: Survey, reviewed: Review) -> List<Waypoint> {
  pad = reviewed.paving.first() else return []
  var line: List<Waypoint> = [Waypoint { at: pad.entry.at, level: pad.start }]
  way = reviewed.way
    else return line + [Waypoint { at: pad.entry.offset(pad.length()), level: pad.end }]

  for i, slab in reviewed.paving[1..] {
    line.push(Waypoint { at: way.points[i], level: slab.start })
    if slab.start != slab.end {
      line.push(Waypoint { at: slab.entry.offset(slab.lead), level: slab.start })
      line.push(Waypoint { at: slab.entry.offset(slab.lead + slab.run), level: slab.end })
    }
  }

  ends = [way.points[way.points.size - 1], survey.gate_pose().at]
  line + ends.map(at => Waypoint { at, level: survey.gate_level() })
}

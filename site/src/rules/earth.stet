// How much there is to dig, to fill and to pave.
import ./geometry { Area, Point }
import ./ground { Ground }
import ./slab { Slab }

// A patch is measured in this many strips. That's exact unless it has both dig and fill.
const strips = 24

// `paved` is in square millimetres, and `dug` and `filled` are in cubic ones.
pub data Earth {
  deepest_dig: Int = 0,
  highest_fill: Int = 0,
  paved: Int = 0,
  dug: Int = 0,
  filled: Int = 0,
}

pub fn Earth.moved(self) -> Int { @dug + @filled }

pub fn Earth.under(ground: Ground, paving: [Slab]) -> Earth {
  var earth = Earth {}
  for slab in paving {
    (dig, fill) = slab.most_dig_and_fill(ground)
    earth.deepest_dig = max(earth.deepest_dig, dig)
    earth.highest_fill = max(earth.highest_fill, fill)
  }

  for patch in patches(ground, paving) {
    area = patch.area
    digs = [area.near, area.far].flat_map(y => {
      [area.left, area.right].map(x => patch.dig_at(ground, Point { x, y }))
    })

    earth.paved += size_of(area)
    earth.dug += volume(area, digs)
    earth.filled += volume(area, digs.map(dig => -dig))
  }

  earth
}

// A part of a slab where neither the paving nor the ground has a bend in it.
pub data Patch { slab: Slab, area: Area }

// In millimetres, with their fractions. It's negative where the ground is filled.
pub fn Patch.dig_at(self, ground: Ground, point: Point) -> F64 {
  F64(ground.fine_level_at(point, 1000)) / 1000.0 - F64(@slab.height_at(point)) / F64(@slab.run)
}

// These cover all the paving once, though its slabs overlap.
pub fn patches(ground: Ground, paving: [Slab]) -> List<Patch> {
  var found = List<Patch>()
  for index, slab in paving {
    var areas = slab.parts().flat_map(part => split_at(ground.peg(4), part))
    for earlier in paving[..index] {
      areas = areas.flat_map(area => without(area, earlier.area()))
    }

    for area in areas { found.push(Patch { slab, area }) }
  }

  found
}

fn split_at(middle: Point, area: Area) -> List<Area> {
  cut = Point { x: middle.x.clamp(area.left, area.right), y: middle.y.clamp(area.near, area.far) }
  [area.near, area.far]
    .flat_map(y => [area.left, area.right].map(x => Area.between(Point { x, y }, cut)))
    .filter(part => size_of(part) > 0)
}

fn without(area: Area, other: Area) -> List<Area> {
  hole = area.shared_with(other) else return [area]
  [
    Area { ..area, right: hole.left },
    Area { ..area, left: hole.right },
    Area { ..hole, near: area.near, far: hole.near },
    Area { ..hole, near: hole.far, far: area.far },
  ].filter(part => size_of(part) > 0)
}

fn size_of(area: Area) -> Int { (area.right - area.left) * (area.far - area.near) }

// The depth changes evenly between those at the near corners and the far ones, and only counts
// where it's above 0.
fn volume(area: Area, depths: [F64]) -> Int {
  var total = 0.0
  for strip in 0..strips {
    share = (F64(strip) + 0.5) / F64(strips)
    near = depths[0] + (depths[1] - depths[0]) * share
    far = depths[2] + (depths[3] - depths[2]) * share
    (least, most) = (min(near, far), max(near, far))
    if least >= 0.0 {
      total += (least + most) / 2.0
    } else if most > 0.0 {
      total += most * most / (2.0 * (most - least))
    }
  }

  (total / F64(strips) * F64(size_of(area))).round().to_int() else panic("a yard's volume fits")
}

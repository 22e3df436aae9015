// The ground, the house and the fences, as the camera sees them.
import ../rules/geometry { Area, Point }
import ../rules/ground { Ground }
import ../rules/survey { Fence, Survey }
import ./camera { Camera, corners }
import ./contours { Spot }

// The house is drawn this high above the threshold, and the soil this deep below the lowest peg.
const house_height = 2700
const soil_depth = 300

// Only this much of the house is drawn, from its front to the ridge of its roof.
const house_depth = 1300
const roof_rise = 600

const door_height = 2000
const fence_height = 650

pub fn on_ground(ground: Ground, point: Point, above: Int = 0) -> Spot {
  Spot.of(point, ground.level_at(point) + above)
}

pub fn footprint(ground: Ground, area: Area) -> List<Spot> {
  corners(area).map(corner => on_ground(ground, corner))
}

// The pegs along a fence.
table pegs_along(fence: Fence) -> List<Int> {
  :left   => [0, 3, 6]
  :street => [6, 7, 8]
  :right  => [2, 5, 8]
}

fn soil_base(ground: Ground) -> Int { contours.extremes(ground).0 - soil_depth }

// The end wall of the house that's at `x`. Its last two corners are those of the roof.
fn gable(survey: Survey, x: Int) -> List<Spot> {
  (front, back) = (Point { x, y: 0 }, Point { x, y: -house_depth })
  (base, eaves) = (soil_base(survey.ground), survey.threshold() + house_height)
  [
    Spot.of(front, base),
    Spot.of(back, base),
    Spot.of(back, eaves + roof_rise),
    Spot.of(front, eaves),
  ]
}

// The outermost points of the scenery.
pub fn outline(survey: Survey) -> List<Spot> {
  ground = survey.ground
  pegs = List.filled_by(9, index => ground.peg(index))
  pegs.flat_map(peg => [
    Spot.of(peg, soil_base(ground)),
    on_ground(ground, peg, above: fence_height),
  ])
    + gable(survey, 0)
    + gable(survey, ground.width)
}

pub view Terrain(ground: Ground, camera: Camera) {
  live shades = contours.contours(ground)
  live base = soil_base(ground)

  for fence in [camera.near_fence(), Fence.street] {
    pegs = pegs_along(fence).map(index => ground.peg(index))
    top = pegs.map(peg => on_ground(ground, peg))
    <path
      class="soil"
      class.side={fence != :street}
      d={camera.shape(top + [Spot.of(pegs[2], @base), Spot.of(pegs[0], @base)])}
    />
  }
  <path
    class="lawn"
    d={camera.shape([0, 1, 2, 5, 8, 7, 6, 3].map(index => on_ground(ground, ground.peg(index))))}
  />
  for contour in @shades {
    <path class="shade" d={contour.patches.map(patch => camera.shape(patch)).join("")}/>
  }
}

// An upright rectangle on the front of the house.
fn panel(left: Int, right: Int, bottom: Int, top: Int) -> List<Spot> {
  [(left, bottom), (right, bottom), (right, top), (left, top)].map(
    ((x, z)) => Spot.of(Point { x, y: 0 }, z)
  )
}

pub view Facade(survey: Survey, camera: Camera) {
  live width = Int(survey.ground.width)
  live sill = survey.threshold()
  live eaves = @sill + house_height
  live left = survey.door.centre - survey.door.width / 2
  live right = @left + survey.door.width
  live footing = [2, 1, 0].map(index => on_ground(survey.ground, survey.ground.peg(index)))
  live handle = if survey.door.hinge == :left { @right - 130 } else { @left + 60 }

  <path
    class="gable"
    d={camera.shape(gable(survey, if camera.near_fence() == :left { 0 } else { @width }))}
  />
  <path
    class="roof"
    d={camera.shape(gable(survey, 0)[2..] + gable(survey, @width)[2..].reversed())}
  />
  <path
    class="wall"
    d={camera.shape(@footing + [0, @width].map(x => Spot.of(Point { x, y: 0 }, @eaves)))}
  />
  for course in 0..house_height by 225 {
    <path class="mortar" d={camera.line(panel(0, @width, @sill + course, 0)[..2])}/>
  }
  <path class="trim" d={camera.shape(panel(0, @width, @eaves - 140, @eaves))}/>
  for (from, to) in [(0, @left), (@right, @width)] key from {
    if to - from >= 2000 {
      <Casement
        centre={(from + to) / 2}
        half={min(1000, (to - from) / 4)}
        sill={@sill}
        camera={camera}
      />
    }
  }
  <path
    class="trim"
    d={camera.shape(panel(@left - 80, @right + 80, @sill - 60, @sill + door_height + 80))}
  />
  <path class="door" d={camera.shape(panel(@left, @right, @sill, @sill + door_height))}/>
  <path
    class="glass"
    d={camera.shape(panel(@left + 200, @right - 200, @sill + 1250, @sill + 1800))}
  />
  <path class="brass" d={camera.shape(panel(@handle, @handle + 70, @sill + 950, @sill + 1060))}/>
}

view Casement(centre: Int, half: Int, sill: Int, camera: Camera) {
  <path
    class="trim"
    d={camera.shape(panel(centre - half, centre + half, sill + 850, sill + 2080))}
  />
  for left in [centre - half + 70, centre + 35] {
    <path class="glass" d={camera.shape(panel(left, left + half - 105, sill + 920, sill + 2010))}/>
  }
}

// A picket fence, with a gap for the gate.
pub view Pickets(survey: Survey, fence: Fence, camera: Camera) {
  <path class="pickets" d={pickets(survey, fence, camera)}/>
}

fn pickets(survey: Survey, fence: Fence, camera: Camera) -> Text {
  (ground, gate) = (survey.ground, survey.gate)
  start = ground.peg(pegs_along(fence)[0])
  length = if fence == :street { ground.width } else { ground.depth }
  var path = "", rail = List<Spot>()
  for post in 0..=length / 250 {
    along = length * post / (length / 250)
    point = if fence == :street { Point { ..start, x: along } } else { Point { ..start, y: along } }
    if fence == gate.fence and (along - gate.centre).abs() < gate.width / 2 {
      if not rail.is_empty() { path += camera.line(replace(edit rail, [])) }
      continue
    }

    path += camera.line([on_ground(ground, point), on_ground(ground, point, above: fence_height)])
    rail.push(on_ground(ground, point, above: fence_height - 150))
  }

  if rail.is_empty() { path } else { path + camera.line(rail) }
}

// The yard and the ramp in three dimensions, to scale.
import ../rules/arrival { foot_area }
import ../rules/earth { patches }
import ../rules/ground { Ground }
import ../rules/layout { Layout }
import ../rules/parts { ramp_width }
import ../rules/slab { Slab }
import ../rules/survey { Obstacle }
import ../scene { Scene }
import ../words
import ./camera { Camera, corners }
import ./contours { Spot }
import ./deck { Deck }
import ./earthworks { Work, on_slab }
import ./scenery { Facade, Pickets, Terrain, footprint, on_ground }

const obstacle_height = 220

// Its children are drawn in the yard, in front of the ramp.
pub view Model(scene: Scene, camera: Camera, children: view(), ...svg) {
  live survey = scene.survey
  live ground = @survey.ground
  live ramp = scene.reviewed.layout.placed
  live areas =
    @ramp.map(placed => placed.area()) + @survey.obstacles.map(obstacle => obstacle.area())

  <svg
    class="model"
    viewBox={camera.view_box(bounds(scene), 350.0)}
    role="img"
    aria-label="The ramp from the street"
    ...
  >
    <Terrain ground={@ground} camera={camera}/>
    <Facade survey={@survey} camera={camera}/>
    <Pickets survey={@survey} fence={camera.far_fence()} camera={camera}/>
    if not scene.reviewed.paving.is_empty() {
      <Paving paving={scene.reviewed.paving} ground={@ground} camera={camera}/>
    } else if scene.reviewed.way is some(way) {
      <path
        class="foot"
        d={camera.shape(footprint(@ground, foot_area(scene.reviewed.layout.end, scene.limits)))}
      />
      <path class="way" d={camera.line(way.points.map(point => on_ground(@ground, point)))}/>
    }
    <path
      class="shadow"
      d={@ramp.map(placed => camera.shape(footprint(@ground, placed.area()))).join("")}
    />
    for index in camera.back_to_front(@areas) {
      if @ramp.get(index) is some(placed) {
        <Deck
          placed={placed}
          number={index + 1}
          legs={scene.reviewed.legs.filter(leg => leg.piece == index)}
          ground={@ground}
          camera={camera}
          class.ghost={index >= scene.solid}
          class.faulty={scene.reviewed.faults.any(fault => fault.blames(index))}
        />
      } else {
        <Block obstacle={@survey.obstacles[index - @ramp.size]} ground={@ground} camera={camera}/>
      }
    }
    children()
    <Pickets survey={@survey} fence={camera.near_fence()} camera={camera}/>
    <Pickets survey={@survey} fence={:street} camera={camera}/>
    for i, obstacle in @survey.obstacles key i {
      middle = on_ground(@ground, obstacle.area().centre(), above: obstacle_height)
      <text class="name" x={camera.x(middle)} y={camera.y(middle)}>{obstacle.name}</text>
    }
    if not scene.reviewed.has_landed {
      <OpenEnd
        layout={scene.reviewed.layout}
        size={F64(@ground.width + @ground.depth) / 58.0}
        camera={camera}
      />
    }
  </svg>
}

// What has to be in view.
fn bounds(scene: Scene) -> List<Spot> {
  solid = scene.reviewed.layout.placed[..scene.solid]
  scenery.outline(scene.survey)
    + solid.flat_map(placed => footprint(scene.survey.ground, placed.area()))
}

view Paving(paving: List<Slab>, ground: Ground, camera: Camera) {
  live tops = patches(ground, paving)
    .map(patch => corners(patch.area).map(corner => on_slab(patch.slab, corner)))

  <g class="paving">
    for i, bank in Work.all.flat_map(work => work.banks(ground, paving)) key i {
      <path class="bank" d={camera.shape(bank)}/>
    }
    <path class="paved" d={@tops.map(top => camera.shape(top)).join("")}/>
    for work in Work.all {
      <path
        class="is-{work.name}"
        d={work.surfaces(ground, paving).map(shape => camera.shape(shape)).join("")}
      />
    }
  </g>
}

// The survey doesn't give an obstacle's height, so it's drawn as a low block.
view Block(obstacle: Obstacle, ground: Ground, camera: Camera) {
  live top =
    corners(obstacle.area()).map(corner => on_ground(ground, corner, above: obstacle_height))

  <g class="block">
    <path class="side" d={camera.sides(@top, footprint(ground, obstacle.area()))}/>
    <path d={camera.shape(@top)}/>
  </g>
}

// The gap between the end of the ramp and the ground or the pad, with its height.
view OpenEnd(layout: Layout, size: F64, camera: Camera) {
  live ends = [-ramp_width / 2, ramp_width / 2].map(side => layout.end.offset(0, right: side))
  live gap = @ends.map(end => Spot.of(end, layout.deck))
    + @ends.reversed().map(end => Spot.of(end, layout.surface()))
  live x = camera.x(Spot.of(layout.end.at, layout.surface()))
  live y = camera.y(Spot.of(layout.end.at, layout.surface())) + size * 2.2

  <g class="open-end">
    <path d={camera.shape(@gap)}/>
    <rect x={@x - size * 2.5} y={@y - size} width={size * 5.0} height={size * 2.0} rx={size}/>
    <text x={@x} y={@y} font-size={size}>{words.mm(layout.drop_remaining())}</text>
  </g>
}

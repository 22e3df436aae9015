// The yard and the ramp from above.
import ../rules/arrival { foot_area }
import ../rules/geometry { Area }
import ../rules/ground { Ground }
import ../rules/layout { Layout, Placed }
import ../rules/limits { Limits }
import ../rules/parts { ramp_width }
import ../rules/review { Review }
import ../rules/survey { Survey }
import ../scene { Scene }
import ../words
import ./contours
import ./earthworks { Work }
import ./shapes

const wall_thickness = 220

pub view Plan(scene: Scene) {
  live survey = scene.survey
  live reviewed = scene.reviewed
  live ground = @survey.ground
  live door = @survey.door

  // Labels outside the ramp grow with the yard, so that they stay the same size on the screen.
  live text_size = max(@ground.width, @ground.depth + 2000) / 44
  live frame = frame_for(@survey, @reviewed.layout.placed[..scene.solid], @text_size)

  <svg
    class="plan"
    viewBox={shapes.view_box(@frame)}
    role="img"
    aria-label="Plan of the yard"
    font-size={@text_size}
  >
    <Lawn ground={@ground}/>
    if not @reviewed.paving.is_empty() { <Paving reviewed={@reviewed} ground={@ground}/> }
    <Boundary survey={@survey}/>
    for i, obstacle in @survey.obstacles key i {
      centre = obstacle.area().centre()
      <g class="obstacle">
        <path d={shapes.outline(obstacle.area())}/>
        <text x={centre.x} y={-centre.y}>{obstacle.name}</text>
      </g>
    }
    <House survey={@survey} bottom={@frame.near}/>
    <Pegs ground={@ground} text_size={@text_size}/>
    if @reviewed.has_landed and @reviewed.paving.is_empty() {
      <Arrival reviewed={@reviewed} limits={scene.limits}/>
    }
    for i, placed in @reviewed.layout.placed key i {
      <Piece
        placed={placed}
        number={i + 1}
        turning_circle={scene.limits.turning_circle}
        class.ghost={i >= scene.solid}
        class.faulty={@reviewed.faults.any(fault => fault.blames(i))}
      />
    }
    <path
      class="sweep door"
      d={shapes.sweep(@door.pose(), @door.width, @door.hinge, @door.swing == :outward)}
    />
    if not @reviewed.has_landed {
      <OpenEnd layout={@reviewed.layout} text_size={@text_size}/>
    }
  </svg>
}

// What has to be in view: the yard and its labels, the door, the gate, and any piece that strays.
fn frame_for(survey: Survey, ramp: [Placed], text_size: Int) -> Area {
  yard = survey.ground.area()
  var frame = Area {
    ..yard.grown(text_size * 7 / 2),
    near: -max(1300, text_size * 3),
    far: yard.far + text_size * 2,
  }

  if survey.gate.swing == :outward {
    frame = frame.around(survey.gate_pose().area_ahead(-survey.gate.width - text_size, 0))
  }

  for placed in ramp { frame = frame.around(placed.area().grown(text_size)) }
  frame
}

view Lawn(ground: Ground) {
  live shades = contours.contours(ground)

  <path class="lawn" d={shapes.outline(ground.area())}/>
  for contour in @shades { <path class="shade" d={shapes.patches(contour.patches)}/> }
}

view Boundary(survey: Survey) {
  live gate = survey.gate_pose()

  <path class="fence" d={shapes.outline(survey.ground.area())}/>
  <path class="gateway" d={shapes.across(@gate, survey.gate.width)}/>
  <path
    class="sweep gate"
    d={shapes.sweep(@gate, survey.gate.width, :left, survey.gate.swing == :inward)}
  />
}

// The labels go outside the yard where they can, so that nothing is built over them.
view Pegs(ground: Ground, text_size: Int) {
  for i, level in ground.levels key i {
    peg = ground.peg(i)
    x = peg.x + [-1, 0, 1][i % 3] * text_size * 7 / 4
    y = peg.y + [-wall_thickness - text_size, if i == 4 { text_size } else { 0 }, text_size][i / 3]
    <g class="peg">
      <circle cx={peg.x} cy={-peg.y} r={text_size / 5}/>
      <text x={x} y={-y}>{words.level(level)}</text>
    </g>
  }
}

view House(survey: Survey, bottom: Int) {
  live door = survey.door
  live front = Area { left: 0, near: bottom, right: survey.ground.width, far: 0 }

  <path class="floor" d={shapes.outline(@front)}/>
  <path class="wall" d={shapes.outline(Area { ..@front, near: -wall_thickness })}/>
  <path
    class="floor"
    d={shapes.outline(@door.pose().area_ahead(-wall_thickness - 10, @door.width))}
  />
}

view Piece(placed: Placed, number: Int, turning_circle: Int, ...g) {
  live centre = placed.area().centre()

  <g class="piece" class.landing={not placed.piece.is_section()} ...>
    <path class="deck" d={shapes.outline(placed.area())}/>
    if placed.piece.is_section() { <path class="treads" d={treads(placed)}/> }
    if placed.piece.turn() != :straight {
      pivot = placed.pivot().at
      <circle class="turning" cx={pivot.x} cy={-pivot.y} r={turning_circle / 2}/>
    }
    <text class="number" x={@centre.x} y={-@centre.y - 130}>"{number}"</text>
    <text class="slope" x={@centre.x} y={-@centre.y + 170}>{words.slope(placed.piece)}</text>
  </g>
}

// The edge that the next piece snaps on to, and how high it is.
view OpenEnd(layout: Layout, text_size: Int) {
  live reach = if layout.end.heading.dx == 0 { text_size * 3 / 2 } else { text_size * 3 }
  live label = layout.end.offset(@reach)

  <g class="open-end">
    <path d={shapes.across(layout.end, ramp_width)}/>
    <rect
      x={@label.x - text_size * 5 / 2}
      y={-@label.y - text_size}
      width={text_size * 5}
      height={text_size * 2}
      rx={text_size}
    />
    <text x={@label.x} y={-@label.y}>{words.mm(layout.drop_remaining())}</text>
  </g>
}

// The ground that has to be clear at the foot, and the way from there to the gate.
view Arrival(reviewed: Review, limits: Limits) {
  live is_faulty = reviewed.faults.any(fault => fault is :no_room_at_foot | :steep_at_foot)

  if reviewed.way is some(way) {
    <path class="swathe" d={shapes.line(way.points)} stroke-width={limits.path_width}/>
  }
  <path
    class="foot"
    class.faulty={@is_faulty}
    d={shapes.outline(foot_area(reviewed.layout.end, limits))}
  />
  if reviewed.way is some(way) { <path class="way" d={shapes.line(way.points)}/> }
}

// The pad and its path, with the finished level of the pad and of each level square.
view Paving(reviewed: Review, ground: Ground) {
  live pad = reviewed.paving[0]
  live outline = reviewed.paving.map(slab => shapes.outline(slab.area())).join("")
  live is_faulty = reviewed.faults.any(
    fault => fault is :no_room_at_foot | :pad_dug_too_deep(_) | :pad_filled_too_high(_)
  )

  // The pad's is at its far end, clear of the drop that remains.
  live labels = [@pad.entry.offset(@pad.length() - 350)]
    + if reviewed.way is some(way) { way.points[1..] } else { [] }

  <g class="paving">
    <path class="kerb" d={@outline}/>
    <path class="paved" d={@outline}/>
    for work in Work.all {
      <path class="is-{work.name}" d={shapes.patches(work.surfaces(ground, reviewed.paving))}/>
    }
    <path class="pad" class.faulty={@is_faulty} d={shapes.outline(@pad.area())}/>
    for i, at in @labels key i {
      <text x={at.x} y={-at.y}>{words.level(reviewed.paving[i].end)}</text>
    }
  </g>
}

// Shallow arrowheads, which point down the slope.
fn treads(placed: Placed) -> Text {
  var path = ""
  for along in 100..placed.piece.length() by 300 {
    (entry, side) = (placed.entry, ramp_width / 2 - 90)
    path += shapes.line([
      entry.offset(along, right: -side),
      entry.offset(along + 110),
      entry.offset(along, right: side),
    ])
  }

  path
}

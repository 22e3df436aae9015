// The yard and the ramp from above.
import ../rules/geometry { Area }
import ../rules/ground { Ground }
import ../rules/layout { Placed }
import ../rules/parts { ramp_width }
import ../rules/review { Review }
import ../rules/survey { Survey }
import ../words
import ./contours
import ./shapes

const wall_thickness = 220

pub view Plan(survey: Survey, reviewed: Review) {
  live ground = survey.ground

  // Labels outside the ramp grow with the yard, so that they stay the same size on the screen.
  live text_size = max(@ground.width, @ground.depth + 2000) / 44
  live frame = Area { ..@ground.area().grown(@text_size * 2), near: -max(1300, @text_size * 4) }

  <svg
    class="plan"
    viewBox={shapes.view_box(@frame)}
    role="img"
    aria-label="Plan of the yard"
    font-size={@text_size}
  >
    <Lawn ground={@ground}/>
    <Boundary survey={survey}/>
    <Pegs ground={@ground} text_size={@text_size}/>
    for i, obstacle in survey.obstacles key i {
      centre = obstacle.area().centre()
      <g class="obstacle">
        <path d={shapes.outline(obstacle.area())}/>
        <text x={centre.x} y={-centre.y}>{obstacle.name}</text>
      </g>
    }
    for i, placed in reviewed.layout.placed key i { <Piece placed={placed} number={i + 1}/> }
    <House survey={survey} bottom={@frame.near}/>
  </svg>
}

view Lawn(ground: Ground) {
  live shades = contours.contours(ground)

  <path class="lawn" d={shapes.outline(ground.area())}/>
  for contour in @shades { <path class="shade" d={shapes.patches(contour.patches)}/> }
}

view Boundary(survey: Survey) {
  live gate = survey.gate_pose()

  <path class="fence" d={shapes.outline(survey.ground.area())}/>
  <path class="gateway" d={shapes.across(@gate, survey.gate.width)}/>
  <path
    class="sweep gate"
    d={shapes.sweep(@gate, survey.gate.width, :left, survey.gate.swing == :inward)}
  />
}

// Each label is set in from its peg, toward the middle of the yard.
view Pegs(ground: Ground, text_size: Int) {
  for i, level in ground.levels key i {
    peg = ground.peg(i)
    x = peg.x + [1, 0, -1][i % 3] * text_size * 2
    y = peg.y + [1, 1, -1][i / 3] * text_size
    <g class="peg">
      <circle cx={peg.x} cy={-peg.y} r={text_size / 5}/>
      <text x={x} y={-y}>{words.level(level)}</text>
    </g>
  }
}

view House(survey: Survey, bottom: Int) {
  live door = survey.door
  live front = Area { left: 0, near: bottom, right: survey.ground.width, far: 0 }

  <path class="floor" d={shapes.outline(@front)}/>
  <path class="wall" d={shapes.outline(Area { ..@front, near: -wall_thickness })}/>
  <path
    class="floor"
    d={shapes.outline(@door.pose().area_ahead(-wall_thickness - 10, @door.width))}
  />
  <path
    class="sweep door"
    d={shapes.sweep(@door.pose(), @door.width, @door.hinge, @door.swing == :outward)}
  />
}

view Piece(placed: Placed, number: Int) {
  live centre = placed.area().centre()

  <g class="piece" class.landing={not placed.piece.is_section()}>
    <path class="deck" d={shapes.outline(placed.area())}/>
    if placed.piece.is_section() { <path class="treads" d={treads(placed)}/> }
    <text class="number" x={@centre.x} y={-@centre.y - 130}>"{number}"</text>
    <text class="slope" x={@centre.x} y={-@centre.y + 170}>{words.slope(placed.piece)}</text>
  </g>
}

// Shallow arrowheads, which point down the slope.
fn treads(placed: Placed) -> Text {
  var path = ""
  for along in 100..placed.piece.length() by 300 {
    (entry, side) = (placed.entry, ramp_width / 2 - 90)
    path += shapes.line([
      entry.offset(along, right: -side),
      entry.offset(along + 110),
      entry.offset(along, right: side),
    ])
  }

  path
}

// One piece of the ramp in the model, with its legs and its rails.
import ../rules/geometry { Point }
import ../rules/ground { Ground }
import ../rules/layout { Placed }
import ../rules/legs { Leg }
import ../rules/parts { ramp_width }
import ./camera { Camera, corners }
import ./contours { Spot }
import ./scenery { on_ground }

const rail_height = 900
const deck_thickness = 70

pub fn on_deck(placed: Placed, point: Point, above: Int = 0) -> Spot {
  Spot.of(point, placed.deck_at(point) + above)
}

pub view Deck(placed: Placed, number: Int, legs: List<Leg>, ground: Ground, camera: Camera, ...g) {
  live top = corners(placed.area()).map(corner => on_deck(placed, corner))
  live underside =
    corners(placed.area()).map(corner => on_deck(placed, corner, above: -deck_thickness))
  live middle = on_deck(placed, placed.area().centre())
  live standing = legs.filter(leg => leg.height > 0)

  <g class="piece" class.landing={not placed.piece.is_section()} ...>
    <path
      class="legs"
      d={
        @standing
          .map(leg => camera.line([
            on_ground(ground, leg.at),
            on_ground(ground, leg.at, above: leg.height),
          ]))
          .join("")
      }
    />
    <path class="edge" d={camera.sides(@top, @underside)}/>
    <path class="deck" d={camera.shape(@top)}/>
    <path class="treads" d={treads(placed, camera)}/>
    <path
      class="rails"
      d={railed_edges(placed).map(((from, to)) => rail(placed, from, to, camera)).join("")}
    />
    <text x={camera.x(@middle)} y={camera.y(@middle)}>"{number}"</text>
  </g>
}

fn treads(placed: Placed, camera: Camera) -> Text {
  var path = ""
  if not placed.piece.is_section() { return path }
  for along in 150..placed.piece.length() by 150 {
    ends = [-ramp_width / 2, ramp_width / 2].map(side => placed.entry.offset(along, right: side))
    path += camera.line(ends.map(point => on_deck(placed, point)))
  }

  path
}

// Every edge has a rail, but for where the ramp comes on and where it goes off.
fn railed_edges(placed: Placed) -> List<(Point, Point)> {
  (entry, length, half, turn) =
    (placed.entry, placed.piece.length(), placed.piece.width() / 2, placed.piece.turn())
  var edges = List<(Point, Point)>()
  for (side, is_exit) in [(-half, turn == :left), (half, turn == :right)] {
    railed = if is_exit { length - 2 * half } else { length }
    if railed > 0 {
      edges.push((entry.offset(0, right: side), entry.offset(railed, right: side)))
    }
  }

  if turn != :straight {
    edges.push((entry.offset(length, right: -half), entry.offset(length, right: half)))
  }

  edges
}

fn rail(placed: Placed, from: Point, to: Point, camera: Camera) -> Text {
  camera.line([
    on_deck(placed, from),
    on_deck(placed, from, above: rail_height),
    on_deck(placed, to, above: rail_height),
    on_deck(placed, to),
  ])
}

// The ramp from the side, as if it were straightened out, above the ground along its centre line.
import ../rules/ground { Ground }
import ../rules/layout { Placed }
import ../scene { Scene }
import ../words

// The drawing's own size, and the room round the ramp for labels.
const width = 640
const height = 130
const margin_left = 44
const margin_right = 70
const margin_top = 26
const margin_bottom = 22

// The house and the ground run on past each side, to fill a frame that's wider than the drawing.
const bleed = 1000

// The ramp is drawn as if it were at least this long, so that it can be seen to grow.
const least_length = 9000

// A place on the centre line, by its distance from the door.
data Station { along: Int, deck: Int, ground: Int }

// Where a piece begins and ends, and the ground at steps along it. The line bends at a turn, but
// its length is the piece's either way.
fn stations(ground: Ground, placed: Placed, start: Int) -> List<Station> {
  length = placed.piece.length()
  before_turn = length - placed.piece.width() / 2
  List.filled_by(length / 150 + 1, i => {
    along = i * 150
    point = if along <= before_turn {
      placed.entry.offset(along)
    } else {
      placed.exit().offset(along - length)
    }

    Station { along: start + along, deck: placed.deck_at(point), ground: ground.level_at(point) }
  })
}

fn stations_by_piece(scene: Scene) -> List<List<Station>> {
  var start = 0, all = List<List<Station>>()
  for placed in scene.reviewed.layout.placed {
    all.push(stations(scene.survey.ground, placed, start))
    start += placed.piece.length()
  }

  all
}

data Scale { length: Int, lowest: Int, highest: Int }

fn Scale.fitting(line: [Station]) -> Scale {
  var scale = Scale { length: least_length, lowest: line[0].ground, highest: line[0].ground + 100 }
  for station in line {
    scale.length = max(scale.length, station.along)
    scale.lowest = min(scale.lowest, min(station.deck, station.ground))
    scale.highest = max(scale.highest, max(station.deck, station.ground))
  }

  scale
}

fn Scale.x(self, along: Int) -> F64 {
  F64(margin_left * 10 + along * (width - margin_left - margin_right) * 10 / @length) / 10.0
}

fn Scale.y(self, level: Int) -> F64 {
  F64(
    margin_top * 10
      + (@highest - level) * (height - margin_top - margin_bottom) * 10 / (@highest - @lowest)
  ) / 10.0
}

pub view Profile(scene: Scene) {
  live layout = scene.reviewed.layout
  live pieces = stations_by_piece(scene)
  live door = Station {
    along: 0,
    deck: @layout.threshold,
    ground: @layout.threshold - scene.survey.door.step,
  }

  live line = [@door] + @pieces.flat_map(piece => piece)
  live end = @line[@line.size - 1]
  live scale = Scale.fitting(@line)

  <svg
    class="profile"
    viewBox="0 0 {width} {height}"
    role="img"
    aria-label="The ramp from the side"
  >
    <path class="earth" d={earth(@line, @scale)}/>
    <path
      class="wall"
      d="M{-bleed} {@scale.y(@door.deck)}H{margin_left}V{@scale.y(@door.ground)}H{-bleed}Z"
    />
    <text x={margin_left / 2} y={@scale.y(@door.deck) - 7.0}>"{scene.survey.door.step}"</text>
    for i, piece in @pieces key i {
      <Span
        from={piece[0]}
        to={piece[piece.size - 1]}
        scale={@scale}
        number={i + 1}
        class.ghost={i >= scene.solid}
        class.faulty={scene.reviewed.faults.any(fault => fault.blames(i))}
      />
    }
    if @end.deck != @end.ground {
      (x, top, bottom) = (@scale.x(@end.along), @scale.y(@end.deck), @scale.y(@end.ground))
      <g class="remaining">
        <path d="M{x} {top}V{bottom}"/>
        <text x={x + 8.0} y={(top + bottom) / 2.0}>{words.mm(@end.deck - @end.ground)}</text>
      </g>
    }
    <text class="caption" x={width - 8} y={height - 6}>
      "From the side, straightened out, with heights exaggerated"
    </text>
  </svg>
}

// The ground is drawn level beyond each end of the ramp.
fn earth(line: [Station], scale: Scale) -> Text {
  surface = line.map(station => "L{scale.x(station.along)} {scale.y(station.ground)}").join("")
  "M{-bleed} {height}V{scale.y(line[0].ground)}{surface}H{width + bleed}V{height}Z"
}

view Span(from: Station, to: Station, scale: Scale, number: Int, ...g) {
  live left = scale.x(from.along)
  live right = scale.x(to.along)

  <g class="span" class.level={from.deck == to.deck} ...>
    <path class="leg" d="M{@right} {scale.y(to.deck)}V{scale.y(to.ground)}"/>
    <path class="deck" d="M{@left} {scale.y(from.deck)}L{@right} {scale.y(to.deck)}"/>
    <text x={(@left + @right) / 2.0} y={scale.y((from.deck + to.deck) / 2) - 9.0}>"{number}"</text>
  </g>
}

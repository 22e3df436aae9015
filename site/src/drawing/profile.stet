// The ramp from the side, as if it were straightened out, above the ground along its centre line.
import ../rules/geometry { Point }
import ../rules/ground { Ground }
import ../rules/layout { Placed }
import ../scene { Scene }
import ../words
import ./earthworks { Work, centre_line }

// The drawing's own size, and the room round the ramp for labels.
const width = 640
const height = 130
const margin_left = 44
const margin_right = 70
const margin_top = 26
const margin_bottom = 22

// The house and the ground run on past each side, to fill a frame that's wider than the drawing.
const bleed = 1000

// The ramp is drawn as if it were at least this long, so that it can be seen to grow.
const least_length = 9000

// A place on the centre line, by its distance from the door.
data Station { along: Int, deck: Int, ground: Int }

// Where a piece begins and ends, and the ground at steps along it. The line bends at a turn, but
// its length is the piece's either way.
fn stations(ground: Ground, placed: Placed, start: Int) -> List<Station> {
  length = placed.piece.length()
  before_turn = length - placed.piece.width() / 2
  List.filled_by(length / 150 + 1, i => {
    along = i * 150
    point = if along <= before_turn {
      placed.entry.offset(along)
    } else {
      placed.exit().offset(along - length)
    }

    Station { along: start + along, deck: placed.deck_at(point), ground: ground.level_at(point) }
  })
}

fn stations_by_piece(scene: Scene) -> List<List<Station>> {
  var start = 0, all = List<List<Station>>()
  for placed in scene.reviewed.layout.placed {
    all.push(stations(scene.survey.ground, placed, start))
    start += placed.piece.length()
  }

  all
}

// Carries the line on over the pad and its path, where the paving is the deck.
fn paved_stations(scene: Scene, start: Int) -> List<Station> {
  line = centre_line(scene.survey, scene.reviewed)
  var along = start, found = List<Station>()
  for i in 1..line.size {
    (from, to) = (line[i - 1], line[i])
    (dx, dy) = (to.at.x - from.at.x, to.at.y - from.at.y)
    length = dx.abs() + dy.abs()
    steps = length / 150 + 1
    for step in 0..=steps {
      point = Point { x: from.at.x + dx * step / steps, y: from.at.y + dy * step / steps }
      found.push(Station {
        along: along + length * step / steps,
        deck: from.level + (to.level - from.level) * step / steps,
        ground: scene.survey.ground.level_at(point),
      })
    }

    along += length
  }

  found
}

data Scale { length: Int, lowest: Int, highest: Int }

fn Scale.fitting(line: [Station]) -> Scale {
  var scale = Scale { length: least_length, lowest: line[0].ground, highest: line[0].ground + 100 }
  for station in line {
    scale.length = max(scale.length, station.along)
    scale.lowest = min(scale.lowest, min(station.deck, station.ground))
    scale.highest = max(scale.highest, max(station.deck, station.ground))
  }

  scale
}

fn Scale.x(self, along: Int) -> F64 {
  F64(margin_left * 10 + along * (width - margin_left - margin_right) * 10 / @length) / 10.0
}

fn Scale.y(self, level: Int) -> F64 {
  F64(
    margin_top * 10
      + (@highest - level) * (height - margin_top - margin_bottom) * 10 / (@highest - @lowest)
  ) / 10.0
}

pub view Profile(scene: Scene) {
  live layout = scene.reviewed.layout
  live pieces = stations_by_piece(scene)
  live door = Station {
    along: 0,
    deck: @layout.threshold,
    ground: scene.survey.ground.level_at(scene.survey.ramp_start().at),
  }

  live line = [@door] + @pieces.flat_map(piece => piece)
  live end = @line[@line.size - 1]
  live paved = paved_stations(scene, @end.along)
  live scale = Scale.fitting(@line + @paved)

  <svg
    class="profile"
    viewBox="0 0 {width} {height}"
    role="img"
    aria-label="The ramp from the side"
  >
    <path class="earth" d={earth(@line + @paved, @scale)}/>
    if not @paved.is_empty() { <Paving line={@paved} scale={@scale}/> }
    <path
      class="wall"
      d="M{-bleed} {@scale.y(@door.deck)}H{margin_left}V{@scale.y(@door.ground)}H{-bleed}Z"
    />
    <text x={margin_left / 2} y={@scale.y(@door.deck) - 7.0}>"{scene.survey.door.step}"</text>
    for i, piece in @pieces key i {
      <Span
        from={piece[0]}
        to={piece[piece.size - 1]}
        scale={@scale}
        number={i + 1}
        class.ghost={i >= scene.solid}
        class.faulty={scene.reviewed.faults.any(fault => fault.blames(i))}
      />
    }
    if @layout.drop_remaining() != 0 {
      (x, top, bottom) = (@scale.x(@end.along), @scale.y(@end.deck), @scale.y(@layout.surface()))
      <g class="remaining">
        <path d="M{x} {top}V{bottom}"/>
        <text x={x + 8.0} y={(top + bottom) / 2.0}>{words.mm(@layout.drop_remaining())}</text>
      </g>
    }
    <text class="caption" x={width - 8} y={height - 6}>
      "From the side, straightened out, with heights exaggerated"
    </text>
  </svg>
}

// The ground is drawn level beyond each end of the ramp.
fn earth(line: [Station], scale: Scale) -> Text {
  surface = line.map(station => "L{scale.x(station.along)} {scale.y(station.ground)}").join("")
  "M{-bleed} {height}V{scale.y(line[0].ground)}{surface}H{width + bleed}V{height}Z"
}

// What lies between the paving and the ground, where that takes this work.
fn worked(work: Work, line: [Station], scale: Scale) -> Text {
  back = line.reversed().map(it => Station {
    ..it,
    deck: if work == :dig { max(it.deck, it.ground) } else { min(it.deck, it.ground) },
  })

  along_deck(line + back, scale) + "Z"
}

fn along_deck(line: [Station], scale: Scale) -> Text {
  "M" + line.map(station => "{scale.x(station.along)} {scale.y(station.deck)}").join("L")
}

// Its key also serves the plan and the model, which are always drawn above it.
view Paving(line: List<Station>, scale: Scale) {
  <g class="paving">
    for i, work in Work.all key i {
      <path class="is-{work.name}" d={worked(work, line, scale)}/>
      <rect class="is-{work.name}" x={margin_left + i * 56} y={height - 17} width="12" height="12"/>
      <text x={margin_left + i * 56 + 17} y={height - 6}>{work.label}</text>
    }
    <path class="paved" d={along_deck(line, scale)}/>
  </g>
}

view Span(from: Station, to: Station, scale: Scale, number: Int, ...g) {
  live left = scale.x(from.along)
  live right = scale.x(to.along)

  <g class="span" class.level={from.deck == to.deck} ...>
    <path class="leg" d="M{@right} {scale.y(to.deck)}V{scale.y(to.ground)}"/>
    <path class="deck" d="M{@left} {scale.y(from.deck)}L{@right} {scale.y(to.deck)}"/>
    <text x={(@left + @right) / 2.0} y={scale.y((from.deck + to.deck) / 2) - 9.0}>"{number}"</text>
  </g>
}

// The rows of the job sheet's tables.
import fields { Fields }
import ./rules/geometry { Point }
import ./rules/job { Job }
import ./rules/legs { Corner, Leg }
import ./rules/review { Review }
import ./rules/stock { catalogue, needed }
import ./rules/way { swathe }
import ./words

pub data PartRow { part: Text, size: Text, needed: Int, stocked: Int, short: Int }
pub PartRow is Fields

// Only the parts that the ramp uses are listed.
pub fn part_rows(job: Job, reviewed: Review) -> List<PartRow> {
  catalogue.filter_map(part => {
    (count, stocked) = (needed(part, job.pieces, reviewed.legs), job.stock.count(part))
    if count == 0 { return none }
    PartRow {
      part: words.part_name(part),
      size: words.part_size(part),
      needed: count,
      stocked,
      short: max(0, count - stocked),
    }
  })
}

// There's a field for each corner's leg, which is empty if the piece has none there.
pub data PieceRow {
  number: Int,
  piece: Text,
  setting: Text,
  drop: Int,
  deck: Text,
  start_left: Text,
  start_right: Text,
  end_left: Text,
  end_right: Text,
}

pub PieceRow is Fields

pub fn piece_rows(reviewed: Review) -> List<PieceRow> {
  List.filled_by(reviewed.layout.placed.size, index => {
    placed = reviewed.layout.placed[index]
    piece = placed.piece
    legs = reviewed.legs.filter(leg => leg.piece == index)
    PieceRow {
      number: index + 1,
      piece: words.piece_name(piece),
      setting: if piece.is_section() { words.slope(piece) } else { words.turn_name(piece.turn()) },
      drop: piece.drop(),
      deck: words.level(placed.bottom()),
      start_left: leg_text(legs, :start_left),
      start_right: leg_text(legs, :start_right),
      end_left: leg_text(legs, :end_left),
      end_right: leg_text(legs, :end_right),
    }
  })
}

fn leg_text(legs: [Leg], corner: Corner) -> Text {
  leg = legs.first_where(leg => leg.corner == corner) else return ""
  if leg.height < 0 { return "{-leg.height} dug in" }
  if leg.is_too_tall() { return "{leg.height} too tall" }
  "{leg.height} {leg.size()?.name else "bedded"}"
}

pub data CornerRow { corner: Text, from_left: Int, from_house: Int, level: Text, work: Text }
pub CornerRow is Fields

// The corners of the pad, and then of the level square at the end of each stretch.
pub fn corner_rows(job: Job, reviewed: Review) -> List<CornerRow> {
  var rows = List<CornerRow>()
  for index, slab in reviewed.paving {
    (name, area) = if index > 0 and reviewed.way is some(way) {
      square = swathe(way.points[index], way.points[index], job.limits)
      (if index == reviewed.paving.size - 1 { "Gate" } else { "Bend {index}" }, square)
    } else {
      ("Pad", slab.area())
    }

    for (edge, y) in [("near", area.near), ("far", area.far)] {
      for (side, x) in [("left", area.left), ("right", area.right)] {
        dig = slab.dig_at(job.survey.ground, Point { x, y })
        rows.push(CornerRow {
          corner: "{name}, {edge} {side}",
          from_left: x,
          from_house: y,
          level: words.level(slab.end),
          work: if dig > 0 { "dig {dig}" } else if dig < 0 { "fill {-dig}" } else { "none" },
        })
      }
    }
  }

  rows
}

// The rows of the job sheet's two tables.
import fields { Fields }
import ./rules/job { Job }
import ./rules/legs { Corner, Leg }
import ./rules/review { Review }
import ./rules/stock { catalogue, needed }
import ./words

pub data PartRow { part: Text, size: Text, needed: Int, stocked: Int, short: Int }
pub PartRow is Fields

// Only the parts that the ramp uses are listed.
pub fn part_rows(job: Job, reviewed: Review) -> List<PartRow> {
  catalogue.filter_map(part => {
    (count, stocked) = (needed(part, job.pieces, reviewed.legs), job.stock.count(part))
    if count == 0 { return none }
    PartRow {
      part: words.part_name(part),
      size: words.part_size(part),
      needed: count,
      stocked,
      short: max(0, count - stocked),
    }
  })
}

// There's a field for each corner's leg, which is empty if the piece has none there.
pub data PieceRow {
  number: Int,
  piece: Text,
  setting: Text,
  drop: Int,
  deck: Text,
  start_left: Text,
  start_right: Text,
  end_left: Text,
  end_right: Text,
}

pub PieceRow is Fields

pub fn piece_rows(reviewed: Review) -> List<PieceRow> {
  List.filled_by(reviewed.layout.placed.size, index => {
    placed = reviewed.layout.placed[index]
    piece = placed.piece
    legs = reviewed.legs.filter(leg => leg.piece == index)
    PieceRow {
      number: index + 1,
      piece: words.piece_name(piece),
      setting: if piece.is_section() { words.slope(piece) } else { words.turn_name(piece.turn()) },
      drop: piece.drop(),
      deck: words.level(placed.bottom()),
      start_left: leg_text(legs, :start_left),
      start_right: leg_text(legs, :start_right),
      end_left: leg_text(legs, :end_left),
      end_right: leg_text(legs, :end_right),
    }
  })
}

fn leg_text(legs: [Leg], corner: Corner) -> Text {
  leg = legs.first_where(leg => leg.corner == corner) else return ""
  if leg.height < 0 { return "{-leg.height} dug in" }
  if leg.is_too_tall() { return "{leg.height} too tall" }
  "{leg.height} {leg.size()?.name else "bedded"}"
}

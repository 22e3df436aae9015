// How measurements and parts are written.
import ./rules/geometry { Turn }
import ./rules/layout { Layout }
import ./rules/parts { Piece, ramp_width }
import ./rules/stock { Part, part_for }

pub fn mm(millimetres: Int) -> Text {
  if millimetres < 0 { "−{-millimetres} mm" } else { "{millimetres} mm" }
}

// To the nearest tenth of a metre.
pub fn metres(millimetres: Int) -> Text { "{tenths((millimetres + 50) / 100)} m" }

// These two are to the nearest tenth, from square and cubic millimetres.
pub fn area(size: Int) -> Text { "{one_place((size + 50_000) / 100_000)} m²" }

pub fn volume(size: Int) -> Text { "{one_place((size + 50_000_000) / 100_000_000)} m³" }

// A level, with its sign.
pub fn level(millimetres: Int) -> Text {
  if millimetres > 0 { "+{millimetres}" } else if millimetres < 0 { "−{-millimetres}" } else { "0" }
}

// The ratio is rounded down, so that a slope never reads as gentler than it is.
pub fn slope(piece: Piece) -> Text {
  if piece.drop() == 0 { "level" } else { "1:{tenths(piece.length() * 10 / piece.drop())}" }
}

pub fn part_name(part: Part) -> Text {
  match part {
    :section(section) => "{section.length} section"
    :landing(landing) => landing.label
    :leg(size) => size.label
  }
}

pub fn part_size(part: Part) -> Text {
  match part {
    :section(section) => "{ramp_width} × {section.length} mm"
    :landing(landing) => "{landing.width} × {landing.length} mm"
    :leg(size) => "{size.shortest} to {size.tallest} mm"
  }
}

pub fn piece_name(piece: Piece) -> Text { part_name(part_for(piece)) }

// What the ramp ends on.
pub fn surface_name(layout: Layout) -> Text {
  if layout.pad is none { "ground" } else { "pad" }
}

pub table turn_name(turn: Turn) -> Str {
  :straight => "straight on"
  :left     => "turn left"
  :right    => "turn right"
}

fn tenths(count: Int) -> Text {
  if count % 10 == 0 { "{count / 10}" } else { one_place(count) }
}

fn one_place(count: Int) -> Text { "{count / 10}.{count % 10}" }

expect slope(:section(:s2400, 200)) == "1:12"
expect slope(:section(:s2400, 201)) == "1:11.9"
expect slope(:section(:s600, 0)) == "level"

expect [metres(4800), metres(6000), metres(1249), metres(1250)]
  == ["4.8 m", "6 m", "1.2 m", "1.3 m"]

expect [level(20), level(0), level(-70)] == ["+20", "0", "−70"]
expect [area(4_850_000), area(5_049_999)] == ["4.9 m²", "5.0 m²"]
expect [volume(49_999_999), volume(250_000_000)] == ["0.0 m³", "0.3 m³"]

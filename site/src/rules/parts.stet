// The depot's catalogue, and the pieces that a ramp is made of. All sizes are in millimetres.
import ./geometry { Turn }

pub const ramp_width = 1200

pub table Section | length: Int {
  s600            | 600
  s1200           | 1200
  s1800           | 1800
  s2400           | 2400
}

// The shortest section. Every other is a whole number of these, so a flight can be laid out in
// units before it's made up from stock.
pub const unit = Section.s600

pub fn Section.units(self) -> Size { @length / unit.length }

pub table Landing | width: Int | length: Int | label: Str {
  rest            | 1200       | 1200        | "Rest landing"
  turning         | 1500       | 1500        | "Turning landing"
  large           | 1800       | 1800        | "Large landing"
  long            | 1500       | 2400        | "Long landing"
}

pub const widest_landing =
  Landing.all.map(landing => landing.width).max() else panic("there are landings")

// A section's legs are adjustable, so its drop is chosen on site.
pub type Drop = Int where 0 <= it <= 600, "Enter from 0 to 600 mm."

// A landing is level, and the ramp leaves it straight on or by one side.
pub type Piece = section(Section, Drop) | landing(Landing, Turn)

pub fn Piece.is_section(self) -> Bool { self is :section(_, _) }

pub fn Piece.length(self) -> Int {
  match self {
    :section(section, _) => section.length
    :landing(landing, _) => landing.length
  }
}

pub fn Piece.width(self) -> Int {
  if self is :landing(landing, _) { landing.width } else { ramp_width }
}

pub fn Piece.drop(self) -> Int {
  if self is :section(_, drop) { drop } else { 0 }
}

pub fn Piece.turn(self) -> Turn {
  if self is :landing(_, turn) { turn } else { :straight }
}

// A landing stays level.
pub fn Piece.with_drop(self, drop: Drop) -> Piece {
  if self is :section(section, _) { :section(section, drop) } else { self }
}

pub fn total_length(pieces: [Piece]) -> Int { pieces.sum(piece => piece.length()) }

pub fn total_drop(pieces: [Piece]) -> Int { pieces.sum(piece => piece.drop()) }

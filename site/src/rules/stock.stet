// What the depot has, and what a ramp takes from it.
import json { Json }
import ./fault { Fault }
import ./legs { Leg, LegSize }
import ./parts { Landing, Piece, Section }
import ./promises { is_in_stock }

// The most of a part that can be entered. A full depot has this many of each.
pub const full_count = 999

pub type Count = Int where 0 <= it <= full_count, "Enter from 0 to 999."
pub type Part = section(Section) | landing(Landing) | leg(LegSize)

pub const catalogue: List<Part> = [
  :section(:s600), :section(:s1200), :section(:s1800), :section(:s2400),
  :landing(:rest), :landing(:turning), :landing(:large), :landing(:long),
  :leg(:stub), :leg(:short), :leg(:medium), :leg(:tall),
]

pub data Stock { counts: Map<Part, Count> }

pub Stock is Json

pub fn Stock.count(self, part: Part) -> Count { @counts.get(part) else 0 }

// A starting point, which the surveyor replaces with what's really on the shelves.
pub fn Stock.usual() -> Stock {
  Stock { counts: Map.of(catalogue, part => (part, usual_count(part))) }
}

table usual_count(part: Part) -> Count {
  :section(:s2400)   => 3
  :section(_)        => 4
  :landing(:rest)    => 2
  :landing(:turning) => 4
  :landing(_)        => 1
  :leg(:tall)        => 12
  :leg(_)            => 16
}

pub fn part_for(piece: Piece) -> Part {
  match piece {
    :section(section, _) => :section(section)
    :landing(landing, _) => :landing(landing)
  }
}

// How many of a part it takes to build these pieces on these legs.
pub fn needed(part: Part, pieces: [Piece], legs: [Leg]) -> Int {
  claim result == match part {
    :section(section) => pieces.count(piece => piece is :section(used, _) and used == section)
    :landing(landing) => pieces.count(piece => piece is :landing(used, _) and used == landing)
    :leg(size) => legs.count(leg => size.shortest <= leg.height <= size.tallest)
  }

  if part is :leg(size) {
    legs.count(leg => size.fits(leg.height))
  } else {
    pieces.count(piece => part_for(piece) == part)
  }
}

pub fn stock_faults(pieces: [Piece], legs: [Leg], stock: Stock) -> List<Fault> {
  claim result.is_empty() == is_in_stock(pieces, legs, stock)

  short = catalogue.filter(part => needed(part, pieces, legs) > stock.count(part))
  too_tall = legs.filter(leg => leg.is_too_tall())
  prove too_tall.is_empty() == every leg in legs {
    any size: LegSize { leg.height <= size.tallest }
  }

  short.map(part => Fault.short_of(part, needed(part, pieces, legs)))
    + too_tall.map(leg => Fault.leg_too_tall(leg.piece, leg.height))
}

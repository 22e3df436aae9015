// Where the legs stand, and how tall each one is. A landing has a leg at each corner. A section
// hooks on to the piece above it, so it only has a pair at its lower end.
import ./geometry { Point }
import ./ground { Ground }
import ./layout { Placed }
import ./promises { are_legs_of, needs_leg, props_up }

// Each size of leg adjusts over a range of heights, from the ground to the top of the deck. A deck
// that's lower than the shortest leg is bedded on the ground.
pub table LegSize | shortest: Int | tallest: Int | label: Str {
  stub            | 30            | 149          | "Stub leg"
  short           | 150           | 299          | "Short leg"
  medium          | 300           | 599          | "Medium leg"
  tall            | 600           | 1199         | "Tall leg"
}

pub fn LegSize.fits(self, height: Int) -> Bool { @shortest <= height <= @tallest }

// No height falls between two sizes, where its leg would go uncounted, or is counted under two.
claim every height in LegSize.stub.shortest..=LegSize.tall.tallest {
  LegSize.all.count(size => size.fits(height)) == 1
}

// The corners are named as someone going down the ramp would see them.
pub table Corner | is_at_end: Bool | side: Int {
  start_left     | false           | -1
  start_right    | false           | 1
  end_left       | true            | -1
  end_right      | true            | 1
}

pub data Leg { piece: Size, corner: Corner, at: Point, height: Int }

// This is none if the deck is too low to need a leg, or too high for any.
pub fn Leg.size(self) -> LegSize? {
  claim every size: LegSize {
    (result == size) == (size.shortest <= @height <= size.tallest)
  }

  LegSize.all.first_where(size => size.fits(@height))
}

pub fn Leg.is_too_tall(self) -> Bool { @height > LegSize.tall.tallest }

fn leg_at(ground: Ground, placed: Placed, piece: Size, corner: Corner) -> Leg {
  claim result.piece == piece and reaches_deck(ground, placed, result)
  claim result.corner == corner and props_up(ground, placed, result)

  (ahead, deck) = if corner.is_at_end {
    (placed.piece.length(), placed.bottom())
  } else {
    (0, placed.top)
  }

  at = placed.entry.offset(ahead, right: corner.side * placed.piece.width() / 2)
  Leg { piece, corner, at, height: deck - ground.level_at(at) }
}

pub fn legs_under(ground: Ground, ramp: [Placed]) -> List<Leg> {
  // No leg is left off the list, and each has its right height.
  claim result.size == ramp.sum(placed => if placed.piece.is_section() { 2 } else { 4 })
  claim every leg in result {
    leg.piece < ramp.size and reaches_deck(ground, ramp[leg.piece], leg)
  }

  // Each piece has its own, with one at each corner that needs it.
  claim are_legs_of(ground, ramp, result)

  var legs = List<Leg>()
  for piece, placed in ramp {
    invariant every index in 0..ramp.size {
      every corner: Corner {
        legs.count(leg => leg.piece == index and leg.corner == corner)
          == if index < piece and needs_leg(ramp[index].piece, corner) { 1 } else { 0 }
      }
    }

    if not placed.piece.is_section() {
      legs.push(leg_at(ground, placed, piece, :start_left))
      legs.push(leg_at(ground, placed, piece, :start_right))
    }

    legs.push(leg_at(ground, placed, piece, :end_left))
    legs.push(leg_at(ground, placed, piece, :end_right))
  }

  legs
}

// A leg reaches from the ground where it stands to the deck above.
spec fn reaches_deck(ground: Ground, placed: Placed, leg: Leg) -> Bool {
  opaque
  ground.level_at(leg.at) + leg.height == placed.deck_at(leg.at)
}

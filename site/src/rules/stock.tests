import ./geometry { Point }

fn leg(height: Int) -> Leg {
  Leg { piece: 0, corner: :end_left, at: Point { x: 0, y: 0 }, height }
}

test "the last part on the shelf can be used, and one more can't" {
  long = Piece.section(:s2400, 100)
  expect stock_faults([long, long, long], [], Stock.usual()) == []
  expect stock_faults([long, long, long, :section(:s2400, 0)], [], Stock.usual())
    == [:short_of(:section(:s2400), 4)]
}

test "legs come from stock too, unless the deck is on the ground" {
  empty = Stock { counts: Map() }
  expect stock_faults([], [leg(0), leg(29)], empty) == []
  expect stock_faults([], [leg(150), leg(299)], empty) == [:short_of(:leg(:short), 2)]
  expect stock_faults([], [leg(1200)], Stock.usual()) == [:leg_too_tall(0, 1200)]
}

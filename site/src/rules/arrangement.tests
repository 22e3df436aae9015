test "a flight leaves the short section for a later one that needs it" {
  (short, rest) = (Piece.section(:s600, 0), Piece.landing(:rest, :straight))
  shape = List.filled(5, short) + [rest, short]
  expect from_stock(shape, [1, 1, 1, 1], 4)?.map(piece => piece.length()) == [1800, 1200, 1200, 600]
  expect from_stock(shape, [1, 0, 1, 1], 4) is none
}

const rest = Piece.landing(:rest, :straight)

fn faults_of(pieces: [Piece]) -> List<Fault> { slope_faults(pieces, Limits.usual()) }

test "a section may be exactly as steep as the limit, and not a millimetre more" {
  expect faults_of([rest, :section(:s2400, 200)]) == []
  expect faults_of([rest, :section(:s2400, 201)]) == [:too_steep(1, 12)]
}

test "a flat section doesn't make up for a steep one" {
  expect faults_of([rest, :section(:s2400, 0), :section(:s600, 51)]) == [:too_steep(2, 12)]
}

test "making a flight longer can make its earlier sections too steep" {
  steep = Piece.section(:s2400, 200)
  expect faults_of([rest, steep, steep]) == []
  expect faults_of([rest, steep, steep, :section(:s600, 40)])
    == [:too_steep(1, 15), :too_steep(2, 15)]
  expect faults_of([rest, steep, steep, rest, :section(:s600, 50)]) == []
}

test "a flight can be too long, or drop too far, however gentle it is" {
  (flat, gentle) = (Piece.section(:s2400, 0), Piece.section(:s2400, 126))
  expect faults_of([rest, flat, flat, flat, flat, :section(:s600, 0)])
    == [:flight_too_long(Flight { from: 1, to: 6 }, 10_200)]
  expect faults_of([rest, gentle, gentle, gentle, gentle])
    == [:flight_drops_too_far(Flight { from: 1, to: 5 }, 504)]
}

import ./parts { Landing }

const inward = Door { step: 300, centre: 4000, width: 900, swing: :inward, hinge: :left }
const outward = Door { ..inward, swing: :outward }
const section = Piece.section(:s1200, 100)

fn faults_of(door: Door, pieces: [Piece], shift: Shift = 0) -> List<Fault> {
  landing_faults(pieces, door, shift, Limits.usual())
}

test "the door can't open straight on to a slope" {
  expect faults_of(inward, [section]) == [:no_top_landing]
}

test "a door that opens outward takes its width from the top landing" {
  expect faults_of(inward, [:landing(:turning, :straight), section]) == []
  expect faults_of(outward, [:landing(:turning, :straight), section])
    == [:door_swings_over(0, 600, 1200)]
  expect faults_of(outward, [:landing(:long, :straight), section]) == []
}

test "two landings in a line make room for the door together" {
  rest = Piece.landing(:rest, :straight)
  expect faults_of(outward, [rest]) == []
  expect faults_of(outward, [rest, rest, section]) == []
}

test "the turning circle has to be clear of the door too" {
  expect faults_of(outward, [:landing(:long, :left)]) == []
  expect faults_of(Door { ..outward, width: 901 }, [:landing(:long, :left)])
    == [:door_swings_over(0, 1499, 1500)]
}

test "a rest landing is long enough to stop on, but too small to turn on" {
  top = Piece.landing(:turning, :left)
  expect faults_of(inward, [top, section, :landing(:rest, :straight), section]) == []
  expect faults_of(inward, [top, section, :landing(:rest, :right)]) == [:no_room_to_turn(2, 1200)]
}

test "landings round a corner don't add up" {
  limits = Limits { ..Limits.usual(), landing_length: 1800 }
  pieces: List<Piece> = [:landing(:large, :left), :landing(:turning, :straight), section]
  expect landing_faults(pieces, inward, 0, limits) == [:landing_too_short(1, 1500)]
}

test "one fault on a landing doesn't hide another" {
  expect faults_of(outward, [:landing(:rest, :left)])
    == [:no_room_to_turn(0, 1200), :door_swings_over(0, 300, 1500)]
}

test "a top landing can be shifted either way until its side comes to the doorway's" {
  (landing, furthest) =
    each((Landing.rest, 150), (Landing.turning, 300), (Landing.long, 300), (Landing.large, 450))
  (top, side) = (Piece.landing(landing, :straight), each(-1, 1))
  expect faults_of(inward, [top], shift: side * furthest) == []
  expect faults_of(inward, [top], shift: side * (furthest + 1)) == [:doorway_uncovered(1)]

  // Half a millimetre counts.
  expect faults_of(Door { ..inward, width: 901 }, [top], shift: side * furthest)
    == [:doorway_uncovered(1)]
}

test "only the first landing can span the doorway, and only it has to" {
  (rest, large) = (Piece.landing(:rest, :straight), Piece.landing(:large, :straight))
  expect faults_of(inward, [large, rest, section], shift: 400) == []
  expect faults_of(inward, [rest, large, section], shift: 400) == [:doorway_uncovered(250)]
}

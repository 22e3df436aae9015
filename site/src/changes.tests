import ./rules/helpers { blank_job, down_300 }
import ./rules/parts { Piece }
import ./rules/way { Way }

const spare = Piece.section(:s600, 50)
const too_flat = Piece.section(:s1200, 50)

// All that the card says of going from these pieces to `down_300`, which has `kept` of them.
fn card(pieces: [Piece], kept: Size, from: PadLevel? = none, to: PadLevel? = none) -> List<Text> {
  finish = Finish { pieces: down_300, kept, way: Way { points: [] }, pad: to }
  changes = Changes.of(finish, blank_job(pieces: pieces).with_pad(from))
  [changes.title()] + [changes.note()].filter_map(it => it) + changes.warnings()
}

test "adding pieces warns of any that come off first" {
  expect card([], 0) == ["Add 3 pieces, 4.8 m"]
  expect card(down_300[..2], 2) == ["Add 1 piece, 1.2 m"]
  expect card(down_300[..2] + [spare], 2) == ["Add 1 piece, 1.2 m", "Takes off piece 3 first"]
  expect card(down_300[..1] + [spare, spare, spare], 1)
    == ["Add 2 pieces, 3.6 m", "Takes off pieces 2 to 4 first"]
}

test "adding pieces only mentions a pad if hers is lost" {
  expect card([], 0, to: 10) == ["Add 3 pieces, 4.8 m"]
  expect card([], 0, from: 10, to: 10) == ["Add 3 pieces, 4.8 m"]
  expect card([], 0, from: 10) == ["Add 3 pieces, 4.8 m", "Removes your pad"]
  expect card([spare], 0, from: 10, to: 20)
    == ["Add 3 pieces, 4.8 m", "Takes off piece 1 first", "Replaces your pad"]
}

test "a piece that only gets another drop isn't said to be taken off" {
  pieces = down_300[..2] + [too_flat]
  expect card(pieces, 2) == ["Just reset the legs"]
  expect card(pieces, 2, from: 10, to: 10) == ["Just reset the legs"]
  expect card(pieces, 2, to: 10) == ["Reset the legs, and lay a pad"]
  expect card(pieces, 2, from: 10, to: 20)
    == ["Reset the legs, and change the pad's level", "Replaces your pad"]
}

test "taking off spare pieces says that nothing is added" {
  note = "Nothing is added to the ramp"
  expect card(down_300 + [spare, spare], 3) == ["Just take off pieces 4 to 5", note]
  expect card(down_300 + [spare], 3, from: 10)
    == ["Take off piece 4, and remove the pad", note, "Removes your pad"]
}

test "with the same ramp, only the pad is named" {
  expect card(down_300, 3, to: 10) == ["Just lay a pad"]
  expect card(down_300, 3, from: 10, to: 20) == ["Just change the pad's level", "Replaces your pad"]
  expect card(down_300, 3, from: 10) == ["Just remove the pad", "Removes your pad"]
}

import ./helpers { falling_yard }
import ./survey { Shift }

test "with no pieces, the whole doorstep remains" {
  layout = lay_out(falling_yard(), [])
  expect (layout.height_lost(), layout.drop_remaining()) == (0, 300)
}

test "ground that falls away adds to the remaining drop" {
  layout = lay_out(falling_yard(), [:landing(:turning, :straight), :section(:s2400, 200)])
  expect layout.end.at == Point { x: 4000, y: 3900 }

  // The ground has fallen by 3900 / 50, which is 78.
  expect (layout.height_lost(), layout.drop_remaining()) == (200, 178)
}

test "the same pieces leave less to drop if they stay near the house" {
  layout = lay_out(falling_yard(), [:landing(:turning, :right), :section(:s2400, 200)])
  expect layout.end == Pose { at: Point { x: 7150, y: 750 }, heading: :rightward }
  expect layout.drop_remaining() == 115
}

test "a long landing turns at its far end" {
  layout = lay_out(falling_yard(), [:landing(:long, :left), :section(:s600, 50)])
  expect layout.placed.map(placed => placed.area()) == [
    Area { left: 3250, near: 0, right: 4750, far: 2400 },
    Area { left: 2650, near: 1050, right: 3250, far: 2250 },
  ]
  expect layout.placed[1].deck_at(Point { x: 2950, y: 1050 }) == 275
}

test "the doorstep is measured from the ground at the door, whatever the datum" {
  var survey = falling_yard()
  for edit level in survey.ground.levels { level += 1000 }
  layout = lay_out(survey, [])
  expect (layout.threshold, layout.drop_remaining()) == (1300, 300)
}

test "a shift moves every piece along the wall, and changes no level" (
  survey: Survey,
  pieces: List<Piece>,
  shift: Shift,
) {
  var expected = lay_out(Survey { ..survey, shift: 0 }, pieces).placed
  for edit placed in expected { placed.entry.at.x += shift }
  expect lay_out(Survey { ..survey, shift }, pieces).placed == expected
}

test "with no pieces, the drop is measured where a shifted ramp would start" {
  var survey = Survey { ..falling_yard(), shift: 400 }
  survey.ground.levels = [0, -100, -200, 0, -100, -200, 0, -100, -200]
  layout = lay_out(survey, [])
  expect (layout.threshold, layout.end.at.x, layout.drop_remaining()) == (220, 4400, 308)
}

import ./helpers { falling_yard }

test "with no pieces, the whole doorstep remains" {
  layout = lay_out(falling_yard(), [])
  expect (layout.height_lost(), layout.drop_remaining()) == (0, 300)
}

test "ground that falls away adds to the remaining drop" {
  layout = lay_out(falling_yard(), [:landing(:turning, :straight), :section(:s2400, 200)])
  expect layout.end.at == Point { x: 4000, y: 3900 }

  // The ground has fallen by 3900 / 50, which is 78.
  expect (layout.height_lost(), layout.drop_remaining()) == (200, 178)
}

test "the same pieces leave less to drop if they stay near the house" {
  layout = lay_out(falling_yard(), [:landing(:turning, :right), :section(:s2400, 200)])
  expect layout.end == Pose { at: Point { x: 7150, y: 750 }, heading: :rightward }
  expect layout.drop_remaining() == 115
}

test "a long landing turns at its far end" {
  layout = lay_out(falling_yard(), [:landing(:long, :left), :section(:s600, 50)])
  expect layout.placed.map(placed => placed.area()) == [
    Area { left: 3250, near: 0, right: 4750, far: 2400 },
    Area { left: 2650, near: 1050, right: 3250, far: 2250 },
  ]
  expect layout.placed[1].deck_at(Point { x: 2950, y: 1050 }) == 275
}

test "the doorstep is measured from the ground at the door, whatever the datum" {
  var survey = falling_yard()
  for edit level in survey.ground.levels { level += 1000 }
  layout = lay_out(survey, [])
  expect (layout.threshold, layout.drop_remaining()) == (1300, 300)
}

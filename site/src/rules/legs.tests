import ./helpers { falling_yard }
import ./layout { lay_out }

test "each leg is measured to the ground under its own corner" {
  survey = falling_yard()
  layout = lay_out(survey, [:landing(:turning, :right), :section(:s2400, 200)])
  legs = legs_under(survey.ground, layout.placed)
  expect legs.map(leg => (leg.piece, leg.at.x, leg.at.y, leg.height)) == [
    (0, 3250, 0, 300), (0, 4750, 0, 300), (0, 3250, 1500, 330), (0, 4750, 1500, 330),
    (1, 7150, 1350, 127), (1, 7150, 150, 103),
  ]
}

test "a height picks its size of leg" {
  sizes = [29, 30, 149, 150, 299, 300, 599, 600, 1199, 1200].map(height => {
    Leg { piece: 0, corner: :end_left, at: Point { x: 0, y: 0 }, height }.size()
  })

  expect sizes == [none, :stub, :stub, :short, :short, :medium, :medium, :tall, :tall, none]
}

import ./helpers { falling_job }

// The ramp runs along the house, where the ground is 15 lower than at the door.
const top = Piece.landing(:turning, :right)
const flat = Piece.section(:s1200, 0)

fn drops(pieces: List<Piece>?) -> List<Int>? { pieces?.map(piece => piece.drop()) }

test "a drop that doesn't divide evenly still adds up" {
  expect share_out(100, [50, 50, 50]) == [33, 33, 34]
  expect share_out(0, [0, 0]) == [0, 0]
}

test "grading shares the drop among the new sections, and leaves the others alone" {
  pieces = [top, :section(:s1200, 100), flat, :section(:s600, 0)]
  expect drops(graded(falling_job(step: 175), pieces, 2, 12)) == [0, 100, 60, 30]
  expect drops(graded(falling_job(step: 175), pieces, 0, 12)) == [0, 76, 76, 38]
}

test "a late grading keeps the deck up for as long as it can" {
  pieces = [top, flat, flat, :section(:s600, 0)]
  expect drops(graded(falling_job(step: 115), pieces, 0, 12, spread: :late)) == [0, 0, 80, 50]
}

test "grading gives up if the sections can't drop far enough, or have dropped too far" {
  expect drops(graded(falling_job(step: 85), [top, flat], 0, 12)) == [0, 100]
  expect graded(falling_job(step: 86), [top, flat], 0, 12) is none
  expect graded(falling_job(step: 85), [top, flat], 0, 13) is none
  expect graded(falling_job(step: 10), [top, :section(:s1200, 100), flat], 2, 12) is none
}

test "no flight is graded to drop further than the limit" {
  var job = falling_job(step: 185)
  job.limits.flight_drop = 100
  pieces = [top, flat, flat, :landing(:rest, :straight), flat]
  expect drops(graded(job, pieces, 0, 12)) == [0, 50, 50, 0, 100]
}

test "a section that's snapped on by hand eases off to meet the ground" {
  job = Job { ..falling_job(step: 100), pieces: [top] }
  expect next_section(job, :s1200, 12) == :section(:s1200, 100)
  expect next_section(job, :s1200, 20) == :section(:s1200, 60)
  expect next_section(job, :s2400, 12) == :section(:s2400, 115)
}

test "a section that makes its flight a long one takes the gentler limit" {
  job = Job { ..falling_job(step: 900), pieces: [top, flat, flat, flat, flat] }
  expect next_section(job, :s600, 12) == :section(:s600, 40)
}

import ./helpers { falling_job }

test "the search hasn't ended until it has tried keeping pieces that are steeper than it would choose" {
  top = Piece.landing(:turning, :right)
  job = Job { ..falling_job(step: 400), pieces: [top, :section(:s600, 40), :section(:s600, 50)] }
  expect last_resorts(job, 12, :ground).map(bookmark => bookmark.kept) == [0]
  expect last_resorts(job, 15, :ground).map(bookmark => bookmark.kept) == [0, 3]
}

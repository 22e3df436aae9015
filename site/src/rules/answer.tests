import ./helpers { falling_job, offers }

test "a finish that's on offer becomes the job's ramp" {
  job = falling_job()
  searched = Searched(job, 12)
  expect offers(job).size == 3
  for finish in offers(job) {
    expect searched.accept(job, 12, finish) == Job { ..job, pieces: finish.pieces }
  }
}

test "a finish is neither shown nor accepted once the job or the slope has changed" {
  job = falling_job()
  searched = Searched(job, 12)
  finish = offers(job)[0]
  expect searched.answer(job, 15) == :searching and searched.accept(job, 15, finish) is none

  var changed = copy job
  match each(0..4) {
    0 => changed.survey.door.step += 1
    1 => changed.limits.flight_drop = 50
    2 => changed.stock.counts[:leg(:medium)] = 0
    else => changed.pieces.push(:landing(:long, :left))
  }

  expect searched.answer(changed, 12) == :searching and searched.accept(changed, 12, finish) is none
}

test "a finish that wasn't offered isn't accepted" {
  job = falling_job()
  searched = Searched(job, 12)
  var finish = copy offers(job)[0]
  finish.pieces.push(:section(:s600, 600))
  expect searched.accept(job, 12, finish) is none
}

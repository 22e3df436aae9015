// Why an equal finish keeps the promises in a like job. It's too much to prove in one step.
part of finish

spec fn are_alike(job: Job, other: Job) -> Bool {
  other.survey == job.survey and other.limits == job.limits and other.stock == job.stock
}

pub proof fn carries_over(job: Job, other: Job, finish: Finish, same: Finish) {
  require keeps_promises(job, finish) and same == finish
  require are_alike(job, other) and other.pieces == job.pieces
  require finish.pad is none or other.groundworks != :off
  claim keeps_promises(other, same)

  pieces_carry_over(job, other, finish, same)
  if finish.pad is some(level) {
    pad_carries_over(job, other, finish, same, level)
  } else {
    ground_carries_over(job, other, finish, same)
  }
}

proof fn pieces_carry_over(job: Job, other: Job, finish: Finish, same: Finish) {
  require are_alike(job, other)
    and same == finish
    and has_sound_pieces(job, finish.pieces, finish.pad)
  claim has_sound_pieces(other, same.pieces, same.pad)
}

proof fn ground_carries_over(job: Job, other: Job, finish: Finish, same: Finish) {
  require are_alike(job, other)
    and same == finish
    and ends_on_the_ground(job, finish.pieces, finish.way)
  claim ends_on_the_ground(other, same.pieces, same.way)
}

proof fn pad_carries_over(job: Job, other: Job, finish: Finish, same: Finish, level: PadLevel) {
  require are_alike(job, other) and same == finish
  require ends_on_a_pad(job, finish.pieces, level, finish.way, finish.paving)
  claim ends_on_a_pad(other, same.pieces, level, same.way, same.paving)

  spec layout = lay_out(other.survey, same.pieces, pad: level)
  prove same.paving[0] == finish.paving[0] and same.paving[1..] == finish.paving[1..]
  prove is_laid_path(
    other.survey,
    other.limits,
    layout.placed,
    same.paving[0],
    same.way.points,
    same.paving[1..],
  )
}

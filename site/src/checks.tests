import ./drawing/contours { contours }
import ./examples
import ./rules/finishes { find_finishes }
import ./rules/review { review }
import ./sheet_rows

test "any job that can be entered can be reviewed, explained and listed" (job: Job) {
  set_time_limit(2m)
  reviewed = review(job, job.pieces)
  expect reviewed.faults.all(fault => explain(fault, job).ends_with("."))
  expect Check.all.all(check => outcome(check, reviewed) == :passes) == reviewed.is_finished()
  expect sheet_rows.piece_rows(reviewed).sum(row => row.drop) == reviewed.layout.height_lost()
  expect contours(job.survey.ground).size <= 10
  expect find_finishes(job, 12)
    .all(finish => review(finish.applied_to(job), finish.pieces).is_finished())
}

test "the faults that are hard to reach by clicking are explained too" {
  faults: List<Fault> = [
    :leg_too_tall(0, 1250), :crosses(6, 0), :in_the_ground(1, 30), :steep_at_foot, :no_way_to_gate,
  ]
  expect faults.map(fault => explain(fault, examples.first_job())) == [
    "Piece 1 needs a leg of 1250 mm, and none is made that tall.",
    "Piece 7 runs into piece 1.",
    "Piece 2 goes 30 mm into the ground.",
    "The ground at the foot is steeper than 1:20.",
    "No way to the gate was found that's 900 mm wide and no steeper than 1:20.",
  ]
}

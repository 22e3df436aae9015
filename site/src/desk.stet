// The job that's open, and what's worked out from it. Every change to it goes through `change`.
import ./examples
import ./rules/job { Job }
import ./rules/review

pub var job = examples.first_job()

pub live survey = @job.survey
pub live ground = @survey.ground
pub live reviewed = review.review(@job, @job.pieces)

pub fn change(make_change: fn(edit Job)) { make_change(edit @job) }

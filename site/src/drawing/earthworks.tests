import test_tabs { css, wait }
import ../helpers { across_a_slope, open_job, over_a_crest, short_ramp }
import ../rules/review { review }
import ./journey { Journey }

with test_tabs

test "fill gives way to dig where the ground comes up through the paving" {
  job = over_a_crest()
  paving = review(job, job.pieces).paving
  [dug, filled] = [Work.dig, :fill].map(
    work => work.surfaces(job.survey.ground, paving).flat_map(it => it)
  ) else panic("there are two")

  // They're level at 2667, and within half a millimetre for 8 each side of that.
  expect filled.all(spot => 2400.0 <= spot.y <= 2658.0 and spot.z == 160.0)
    and filled.any(spot => spot.y == 2658.0)
  expect dug.all(spot => spot.y >= 2675.0) and dug.has(Spot { x: 550.0, y: 4000.0, z: 155.0 })
}

test "the ride follows the finished levels from the gate to the foot" {
  job = across_a_slope()
  journey = Journey.over(job.survey, review(job, job.pieces)) else panic("the job is finished")
  expect [0.0, 1700.0, 3600.0, 5500.0, 7000.0].map(gone => journey.spot_at(gone).z)
    == [-480.0, -480.0, -390.0, -300.0, -300.0]
}

test "the plan shows the pad, the path and their levels" {
  tab = open_job(across_a_slope())
  tab.click("Plan")
  expect tab.attribute(css(".stage .plan .paved"), "d")
    == "M750 -6000H2250V-7500H750ZM1050 -6300H6950V-7200H1050ZM6050 -6300H6950V-8000H6050Z"
  expect tab.texts(css(".plan .paving text")) == ["−300", "−480", "−480"]
}

test "the model and the side view show a filled pad at its level, and no dig" {
  tab = open_job(short_ramp(:pad(100)))
  tab.type("Turn the model", "0")
  expect tab.attribute(css(".model .paved"), "d")?.starts_with("M-250 1823L-1000 1823") == true
  expect tab.attribute(css(".model .is-dig"), "d") == ""
    and tab.attribute(css(".model .is-fill"), "d") != ""

  // It's level from 3600 to 5100, and down to the ground at 7100.
  line = tab.attribute(css(".stage .profile .paved"), "d") else panic("the paving is drawn")
  expect line.starts_with("M254.4 80.6")
    and line.contains("L342 80.6")
    and line.contains("L458.9 108")
  expect tab.count(css(".stage .remaining")) == 0
}

test "the drawings measure what remains to the pad" {
  tab = open_job(short_ramp(:pad(40)))
  expect tab.texts(css(".remaining")) == ["60 mm"]
    and tab.texts(css(".model .open-end")) == ["60 mm"]
}

test "a finish is previewed with its own pad, or with none" {
  (job, before, after) = each((across_a_slope().with_pad(none), 0, 1), (short_ramp(:pad(40)), 1, 0))
  tab = open_job(job)
  wait(1s)
  expect tab.count(css(".model .paving")) == before
  tab.hover(css(".offer:first-of-type"))
  expect tab.count(css(".model .paving")) == after
}

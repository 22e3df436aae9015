import test_tabs { css }
import ../helpers {
  accept_offer, by_a_drain, by_the_right_fence, checks_that, choose_earlier, enter,
  falling_to_the_right, headline, is_finished, offered, open_job, problems, rows, shift_field,
  short_ramp, start_job,
}
import ../rules/helpers as yards { blank_job, down_300 }

with test_tabs

test "a door by the fence is offered finishes once it's shifted, and none changes the shift" {
  tab = open_job(blank_job(door: 600))
  expect tab.has_text(css(".step"), "Plus is to the right, on the way out of the house.")
  expect offered(tab) == [] and tab.value(shift_field) == "0"

  enter(tab, shift_field, "+150")
  count = offered(tab).size
  expect count > 0
  for place in 1..=count {
    accept_offer(tab, place)
    expect is_finished(tab) and tab.value(shift_field) == "150"
    tab.click("Undo")
  }
}

test "the legs and the drop are measured where the ramp stands, and the threshold stays" {
  tab = open_job(falling_to_the_right(down_300[..2]))
  for (shift, left) in [("0", 100), ("−150", 97), ("150", 103)] {
    enter(tab, shift_field, shift)
    expect headline(tab) == "{left} mm left to drop"
    expect tab.has_text(css(".total"), "from +220 at the threshold")
  }

  expect rows(tab, "legs") == [
    "1 Rest landing straight on 0 +220 291 short 315 medium 291 short 315 medium",
    "2 2400 section 1:12 200 +20 91 stub 115 stub",
  ]
  expect tab.texts(css(".sum dd")) == ["300", "+ 3", "− 200"]
}

test "a shift can just miss a drain" {
  tab = open_job(by_a_drain())
  for shift in ["0", "99"] {
    enter(tab, shift_field, shift)
    expect problems(tab) == ["Piece 1 runs into “Drain”."]
  }

  enter(tab, shift_field, "100")
  expect is_finished(tab)
}

test "a shift to the left can just bring a landing inside the fence" {
  tab = open_job(by_the_right_fence())
  enter(tab, shift_field, "-249")
  expect problems(tab) == ["Piece 1 goes outside the yard."]
  enter(tab, shift_field, "-250")
  expect is_finished(tab)
}

test "a pad moves with the ramp, and keeps its level" {
  var job = short_ramp(:pad(100))
  job.survey.gate.centre = 1100
  tab = open_job(job)
  enter(tab, shift_field, "100")
  expect is_finished(tab) and tab.value("Pad level") == "100"
  expect rows(tab, "works")[..2]
    == ["Pad, near left 350 3600 +100 fill 100", "Pad, near right 1850 3600 +100 fill 100"]
}

test "a landing that's shifted off the doorway is reported, and the job isn't finished" {
  tab = open_job(blank_job(pieces: down_300))
  enter(tab, shift_field, "151")
  expect problems(tab) == ["Piece 1 leaves 1 mm of the doorway with no landing outside it."]
  expect checks_that(tab, "broken") == ["Landings"]
    and checks_that(tab, "waiting").has("Door swing")
  expect tab.count(css(".stage .plan .landing.faulty")) == 1
    and tab.count(css(".standing.ready")) == 0
  expect not offered(tab).is_empty()

  enter(tab, shift_field, "-600")
  expect offered(tab) == []
    and problems(tab) == [
      "No landing is wide enough to span the doorway with a shift of more than 450 mm.",
      "Piece 1 leaves 450 mm of the doorway with no landing outside it.",
    ]
}

test "the shift is saved and undone with the job, outlasts Clear, and is 0 in a new job" {
  tab = open_job(by_a_drain())
  enter(tab, shift_field, "100")
  tab.reload()
  for refused in ["601", "−601", "1.5", ""] {
    enter(tab, shift_field, refused)
    expect tab.value(shift_field) == "100" and is_finished(tab) and tab.is_disabled("Undo")
  }

  enter(tab, shift_field, "50")
  tab.click("Undo")
  expect tab.value(shift_field) == "100"
  tab.click("Clear")
  expect tab.value(shift_field) == "100"

  start_job(tab, :blank)
  tab.click("Build")
  expect tab.value(shift_field) == "0"
  choose_earlier(tab, "No address")
  expect tab.value(shift_field) == "100"
}

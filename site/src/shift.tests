// Sliding the ramp along the wall, on the page.
import json
import test_tabs { css, open_blank_tab, wait }
import ./helpers {
  accept_offer, checks_that, choose_earlier, enter, headline, is_finished, offered, open_file,
  open_job, problems, rows, short_ramp, start_job,
}
import ./rules/helpers as yards { blank_job, down_300 }
import ./rules/job { Job }
import ./rules/parts { Piece }
import ./rules/survey { Obstacle }

with test_tabs

const field = "Shift along the wall"

fn falling_to_the_right(pieces: [Piece]) -> Job {
  var job = blank_job(pieces: pieces)
  job.survey.ground.levels = [0, -80, -160, 0, -80, -160, 0, -80, -160]
  job
}

fn by_a_drain() -> Job {
  var job = blank_job(pieces: down_300)
  job.survey.obstacles = [Obstacle { name: "Drain", left: 3000, near: 200, width: 500, depth: 500 }]
  job
}

test "a door by the fence is offered finishes once it's shifted, and none changes the shift" {
  tab = open_job(blank_job(door: 600))
  expect tab.has_text(css(".step"), "Plus is to the right, on the way out of the house.")
  expect offered(tab) == [] and tab.value(field) == "0"

  enter(tab, field, "+150")
  count = offered(tab).size
  expect count > 0
  for place in 1..=count {
    accept_offer(tab, place)
    expect is_finished(tab) and tab.value(field) == "150"
    tab.click("Undo")
  }
}

test "the legs and the drop are measured where the ramp stands, and the threshold stays" {
  tab = open_job(falling_to_the_right(down_300[..2]))
  for (shift, left) in [("0", 100), ("−150", 97), ("150", 103)] {
    enter(tab, field, shift)
    expect headline(tab) == "{left} mm left to drop"
    expect tab.has_text(css(".total"), "from +220 at the threshold")
  }

  expect rows(tab, "legs") == [
    "1 Rest landing straight on 0 +220 291 short 315 medium 291 short 315 medium",
    "2 2400 section 1:12 200 +20 91 stub 115 stub",
  ]
  expect tab.texts(css(".sum dd")) == ["300", "+ 3", "− 200"]
}

test "a shift can just miss a drain" {
  tab = open_job(by_a_drain())
  for shift in ["0", "99"] {
    enter(tab, field, shift)
    expect problems(tab) == ["Piece 1 runs into “Drain”."]
  }

  enter(tab, field, "100")
  expect is_finished(tab)
}

fn by_the_right_fence() -> Job {
  blank_job(door: 7500, pieces: [Piece.landing(:turning, :left)] + down_300[1..])
}

test "a shift to the left can just bring a landing inside the fence" {
  tab = open_job(by_the_right_fence())
  enter(tab, field, "-249")
  expect problems(tab) == ["Piece 1 goes outside the yard."]
  enter(tab, field, "-250")
  expect is_finished(tab)
}

test "a pad moves with the ramp, and keeps its level" {
  var job = short_ramp(:pad(100))
  job.survey.gate.centre = 1100
  tab = open_job(job)
  enter(tab, field, "100")
  expect is_finished(tab) and tab.value("Pad level") == "100"
  expect rows(tab, "works")[..2]
    == ["Pad, near left 350 3600 +100 fill 100", "Pad, near right 1850 3600 +100 fill 100"]
}

test "a landing that's shifted off the doorway is reported, and the job isn't finished" {
  tab = open_job(blank_job(pieces: down_300))
  enter(tab, field, "151")
  expect problems(tab) == ["Piece 1 leaves 1 mm of the doorway with no landing outside it."]
  expect checks_that(tab, "broken") == ["Landings"]
    and checks_that(tab, "waiting").has("Door swing")
  expect tab.count(css(".stage .plan .landing.faulty")) == 1
    and tab.count(css(".standing.ready")) == 0
  expect not offered(tab).is_empty()

  enter(tab, field, "-600")
  expect offered(tab) == []
    and problems(tab) == [
      "No landing is wide enough to span the doorway with a shift of more than 450 mm.",
      "Piece 1 leaves 450 mm of the doorway with no landing outside it.",
    ]
}

test "the shift is saved and undone with the job, outlasts Clear, and is 0 in a new job" {
  tab = open_job(by_a_drain())
  enter(tab, field, "100")
  tab.reload()
  for refused in ["601", "−601", "1.5", ""] {
    enter(tab, field, refused)
    expect tab.value(field) == "100" and is_finished(tab) and tab.is_disabled("Undo")
  }

  enter(tab, field, "50")
  tab.click("Undo")
  expect tab.value(field) == "100"
  tab.click("Clear")
  expect tab.value(field) == "100"

  start_job(tab, :blank)
  tab.click("Build")
  expect tab.value(field) == "0"
  choose_earlier(tab, "No address")
  expect tab.value(field) == "100"
}

test "a downloaded job keeps its shift" {
  tab = open_job(by_a_drain())
  enter(tab, field, "100")
  tab.click("Download")
  tab.click("Undo")
  open_file(tab, tab.downloads()[0].body)
  expect tab.value(field) == "100" and is_finished(tab)
}

test "a job from before there was a shift opens with 0" {
  saved = json.encode(blank_job(pieces: down_300)).replace(`,"shift":0`, "")
  expect not saved.contains("shift")

  tab = open_blank_tab()
  tab.store(:local, "job", saved)
  tab.store(:local, "earlier", "[{saved}]")
  tab.visit("/")
  expect tab.value(field) == "0" and is_finished(tab) and tab.count(css(".unreadable")) == 0
}

test "the job sheet says how far and which way, and where the top landing's left edge is" {
  (job, shift, how_far, edge) = each(
    (blank_job(door: 600, pieces: down_300), "150", "150 mm to the right", "150 mm from"),
    (by_the_right_fence(), "-250", "250 mm to the left", "6500 mm from"),
    (blank_job(door: 600, pieces: down_300), "-20", "20 mm to the left", "20 mm beyond"),
  )

  tab = open_job(job)
  expect tab.count(css(".shifted")) == 0
  enter(tab, field, shift)
  expect tab.texts(css(".sheet .shifted")) == [
    "The ramp is shifted {how_far} of the door's middle, on the way out of the house. The top landing's left edge is {edge} the left fence.",
  ]
  expect is_finished(tab) == edge.ends_with("from")
}

test "with no top landing, the job sheet only gives the shift" {
  tab = open_job(blank_job(pieces: down_300[each(1, 3)..]))
  enter(tab, field, "40")
  expect tab.texts(css(".sheet .shifted"))
    == ["The ramp is shifted 40 mm to the right of the door's middle, on the way out of the house."]
}

test "the plan, the model and the cards move the ramp, and leave the door where it is" {
  tab = open_job(blank_job(pieces: down_300[..2]))
  tab.type("Turn the model", "0")
  doors = [".stage .sweep.door", ".model .door"]
  surveyed = doors.map(door => tab.attribute(css(door), "d"))
  enter(tab, field, "150")
  wait(1s)

  landing = "M3550 0H4750V-1200H3550Z"
  expect tab.attribute(css(".stage .plan .landing .deck"), "d") == landing
  expect tab.attribute(css(".offer:first-of-type .way + .deck"), "d") == landing
  expect tab.attribute(css(".model .landing text"), "x") == "-4150"
  expect doors.map(door => tab.attribute(css(door), "d")) == surveyed
}

test "the side view starts from the ground under the shifted ramp" {
  tab = open_job(falling_to_the_right([]))
  enter(tab, field, "450")
  expect tab.texts(css(".stage .remaining")) == ["309 mm"]
  expect tab.attribute(css(".stage .remaining path"), "d") == "M44 26V108"
}

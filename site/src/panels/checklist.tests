import test_tabs { css }
import ../helpers { checks_that, enter, headline, offered, open_plan, problems, start_job }

with test_tabs

test "nothing passes before there's a ramp to judge" {
  tab = open_plan()
  expect checks_that(tab, "waiting") == ["Meets the ground", "Way to the gate"]
  expect tab.texts(css(".open-end")) == ["247 mm"]
  tab.click("Clear")
  expect checks_that(tab, "passes") == [] and problems(tab) == []
}

test "a ramp that's finished by hand passes every check, and shows its way to the gate" {
  tab = open_plan()
  for button in ["Turning landing, turn left", "Add 2400 section", "Add 1800 section"] {
    tab.click(button)
  }

  // The foot is at (6900, 5700), where the ground is at −108. Before it, the deck is at +27.
  expect tab.value("Drop of piece 5") == "135"
  expect problems(tab) == ["There's no room to stop and turn at the foot."]
  expect tab.count(css(".stage .foot.faulty")) == 1

  tab.click("Remove piece 5")
  tab.click("Turning landing, turn left")
  tab.click("Add 1800 section")
  expect headline(tab) == "0 mm left to drop"
  expect checks_that(tab, "passes").size == 8 and problems(tab) == []
  expect tab.attribute(css(".stage .foot"), "d") == "M2850 -3900H4350V-5400H2850Z"
  expect tab.attribute(css(".stage .way"), "d") == "M3600 -4650L3600 -4650L3600 -7550L2000 -7550"
}

test "a section that's too steep is named, and marked on the plan" {
  tab = open_plan()
  enter(tab, "Drop of piece 2", "201")
  expect problems(tab)
    == ["Piece 2 slopes at 1:11.9, and the limit for a flight this long is 1:12."]
  expect checks_that(tab, "broken") == ["Slopes"]
  expect tab.texts(css(".plan .faulty .number")) == ["2"]
}

test "turning on a small landing, and running out of the yard, are both caught" {
  tab = open_plan()
  tab.click("Rest landing, turn right")
  tab.click("Add 600 section")
  expect problems(tab)
    == ["Piece 3 is 1200 mm across, and turning takes 1500 mm.", "Piece 4 goes outside the yard."]
  expect checks_that(tab, "broken") == ["Turning room", "Fits the yard"]
  expect tab.texts(css(".plan .faulty .number")) == ["3", "4"]
}

test "a ramp with no top landing isn't said to clear the door" {
  tab = open_plan()
  tab.click("Remove piece 1")
  expect problems(tab) == ["The door has to open on to a level landing."]
  expect checks_that(tab, "waiting").has("Door swing")
}

test "an obstacle and a shortage are each named" {
  tab = open_plan()
  tab.type("Way off piece 1", "left")
  expect problems(tab) == ["Piece 2 goes outside the yard."]
  tab.click("Remove piece 2")
  tab.click("Add 1800 section")
  expect problems(tab) == ["Piece 2 runs into “Bins”."]

  tab.click("Clear")
  for _ in 0..2 { tab.click("Long landing, straight on") }
  expect problems(tab) == ["Long landing: this takes 2, and the depot has 1."]
}

test "a landing that's too narrow for the flight that leaves it is named" {
  tab = open_plan()
  tab.click("Clear")
  for button in ["Long landing, turn right", "Add 600 section"] { tab.click(button) }
  tab.click("Limits")
  enter(tab, "Shortest landing", "1501")
  expect problems(tab) == [
    "Piece 1 gives 1500 mm of level deck in line with the flight below it, and a landing needs 1501 mm.",
  ]
  expect checks_that(tab, "broken") == ["Landings"]
  expect tab.texts(css(".plan .faulty .number")) == ["1"]
}

test "a landing on the ground isn't said to clear a door that sweeps it, and can be added to" {
  tab = open_plan()
  start_job(tab, :blank)
  enter(tab, "Doorstep height", "0")
  tab.type("Door opens", "outward")
  tab.click("Build")
  tab.click("Rest landing, straight on")
  expect problems(tab)
    == ["Piece 1 ends the ramp with 300 mm of clear, level deck, and a landing needs 1200 mm."]
  expect checks_that(tab, "broken") == ["Landings"]
    and checks_that(tab, "waiting") == ["Door swing"]
  expect offered(tab).first() == "Add 1 piece, 1.2 m" and tab.count(css(".offer .warning")) == 0
}

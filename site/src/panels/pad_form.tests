import test_tabs { css }
import ../helpers {
  across_a_slope, enter, headline, is_finished, open_job, over_a_crest, problems, short_ramp,
}

with test_tabs

const no_path = "No path from the pad to the gate was found."

test "a pad starts at the natural level, and finishes the job once it's raised to the foot" {
  expect not open_job(short_ramp(:off)).is_visible("Lay a pad")
  tab = open_job(short_ramp(:allowed))
  tab.click("Lay a pad")
  expect tab.value("Pad level") == "0" and headline(tab) == "100 mm left to drop"
  expect not is_finished(tab)

  enter(tab, "Pad level", "+100")
  expect headline(tab) == "0 mm left to drop" and is_finished(tab)
  expect tab.texts(css(".sum dd")) == ["300", "+ 0", "− 100", "− 200"]
  expect tab.texts(css(".legs tbody tr:has(td + td)"))[1].ends_with("100 stub 100 stub")

  tab.click("Remove the pad")
  expect headline(tab) == "100 mm left to drop" and tab.is_visible("Lay a pad")
}

test "on a slope, a pad starts at the level of the foot's middle, and not of its own" {
  tab = open_job(across_a_slope())
  expect is_finished(tab)
  tab.click("Remove the pad")
  expect problems(tab)
    == ["The ground at the gate is steeper than 1:20, so it needs a pad and a laid path."]
  tab.click("Lay a pad")
  expect tab.value("Pad level") == "-360"
}

test "a millimetre too steep, or too much fill, leaves the job unfinished" {
  tab = open_job(short_ramp(:pad(101)))
  expect problems(tab) == ["{no_path} It would be steeper than 1:20."] and not is_finished(tab)

  enter(tab, "Pad level", "100")
  tab.click("Limits")
  enter(tab, "Highest fill", "99")
  expect problems(tab) == [
    "The pad needs 100 mm of fill, and the limit is 99 mm.",
    "{no_path} It would need more than 99 mm of fill.",
  ]
  expect not is_finished(tab)
  enter(tab, "Highest fill", "100")
  expect is_finished(tab)
}

test "so does a millimetre too much dig, where the path crosses a crest" {
  tab = open_job(over_a_crest())
  tab.click("Limits")
  enter(tab, "Deepest dig", "85")
  expect is_finished(tab)
  enter(tab, "Deepest dig", "84")
  expect problems(tab) == ["{no_path} It would need more than 84 mm of dig."]
    and not is_finished(tab)
  enter(tab, "Deepest dig", "73")
  expect problems(tab)[0] == "The pad needs 74 mm of dig, and the limit is 73 mm."
}

test "a pad needs the foot's room, and its path has to meet the ground at the gate" {
  tab = open_job(across_a_slope())
  tab.click("Survey")
  enter(tab, "Gate from left fence", "2700")
  expect problems(tab)[0] == "There's no room to stop and turn at the foot."
  tab.click("Undo")
  tab.type("Gate is in the", "right")
  expect problems(tab)
    == ["The ground across the gate misses a level path by 27 mm, and the largest lip is 15 mm."]
}

test "a pad is saved, follows the foot, goes with the switch and comes back with Undo" {
  tab = open_job(short_ramp(:pad(0)))
  enter(tab, "Pad level", "100")
  tab.reload()
  tab.click("Add 600 section")
  expect tab.value("Drop of piece 3") == "0"
  enter(tab, "Drop of piece 3", "50")
  expect tab.value("Pad level") == "100" and headline(tab) == "50 mm below the pad"

  tab.click("Remove piece 3")
  tab.click("Survey")
  tab.click("Allow groundworks")
  expect headline(tab) == "100 mm left to drop"
  tab.click("Undo")
  expect tab.is_checked("Allow groundworks") and is_finished(tab)

  for _ in 0..2 { tab.click("Allow groundworks") }
  expect headline(tab) == "100 mm left to drop"
}

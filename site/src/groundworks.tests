// Planning a pad and a path on the page.
import json
import test_tabs { BrowserTab, css, open_blank_tab, open_tab }
import ./examples
import ./helpers {
  accept_first_offer, across_a_slope, enter, headline, is_finished, offered, open_job, over_a_crest,
  problems, short_ramp, start_job,
}
import ./rules/helpers as yards { level_job, steep_job }

with test_tabs

fn earth_limits(tab: BrowserTab) -> List<Text> {
  tab.click("Limits")
  ["Deepest dig", "Highest fill"].map(label => tab.value(label))
}

test "a job from before groundworks opens with them off, and both limits at 300" {
  saved = json.encode(examples.first_job())
    .replace(`,"deepest_dig":300,"highest_fill":300`, "")
    .replace(`,"groundworks":"off"`, "")
    .replace(`"step":420`, `"step":430`)
  expect not saved.contains("dig") and not saved.contains("groundworks")

  tab = open_blank_tab()
  tab.store(:local, "job", saved)
  tab.visit("/")
  tab.click("Survey")
  expect headline(tab) == "257 mm left to drop" and not tab.is_checked("Allow groundworks")
  expect earth_limits(tab) == ["300", "300"]
}

test "the switch and the limits are saved, and a new job keeps only the limits" {
  tab = open_tab("/")
  tab.click("Limits")
  for depth in ["600", "601"] { enter(tab, "Deepest dig", depth) }
  for depth in ["0", "-1"] { enter(tab, "Highest fill", depth) }
  tab.click("Survey")
  tab.click("Allow groundworks")
  tab.reload()
  tab.click("Survey")
  expect tab.is_checked("Allow groundworks")

  start_job(tab, :blank)
  expect not tab.is_checked("Allow groundworks") and earth_limits(tab) == ["600", "0"]
}

const no_path = "No path from the pad to the gate was found."

test "a pad starts at the natural level, and finishes the job once it's raised to the foot" {
  expect not open_job(short_ramp(:off)).is_visible("Lay a pad")
  tab = open_job(short_ramp(:allowed))
  tab.click("Lay a pad")
  expect tab.value("Pad level") == "0" and headline(tab) == "100 mm left to drop"
  expect not is_finished(tab)

  enter(tab, "Pad level", "+100")
  expect headline(tab) == "0 mm left to drop" and is_finished(tab)
  expect tab.texts(css(".sum dd")) == ["300", "+ 0", "− 100", "− 200"]
  expect tab.texts(css(".legs tbody tr:has(td + td)"))[1].ends_with("100 stub 100 stub")

  tab.click("Remove the pad")
  expect headline(tab) == "100 mm left to drop" and tab.is_visible("Lay a pad")
}

test "on a slope, a pad starts at the level of the foot's middle, and not of its own" {
  tab = open_job(across_a_slope())
  expect is_finished(tab)
  tab.click("Remove the pad")
  expect problems(tab)
    == ["The ground at the gate is steeper than 1:20, so it needs a pad and a laid path."]
  tab.click("Lay a pad")
  expect tab.value("Pad level") == "-360"
}

test "a millimetre too steep, or too much fill, leaves the job unfinished" {
  tab = open_job(short_ramp(:pad(101)))
  expect problems(tab) == ["{no_path} It would be steeper than 1:20."] and not is_finished(tab)

  enter(tab, "Pad level", "100")
  tab.click("Limits")
  enter(tab, "Highest fill", "99")
  expect problems(tab) == [
    "The pad needs 100 mm of fill, and the limit is 99 mm.",
    "{no_path} It would need more than 99 mm of fill.",
  ]
  expect not is_finished(tab)
  enter(tab, "Highest fill", "100")
  expect is_finished(tab)
}

test "so does a millimetre too much dig, where the path crosses a crest" {
  tab = open_job(over_a_crest())
  tab.click("Limits")
  enter(tab, "Deepest dig", "85")
  expect is_finished(tab)
  enter(tab, "Deepest dig", "84")
  expect problems(tab) == ["{no_path} It would need more than 84 mm of dig."]
    and not is_finished(tab)
  enter(tab, "Deepest dig", "73")
  expect problems(tab)[0] == "The pad needs 74 mm of dig, and the limit is 73 mm."
}

test "a pad needs the foot's room, and its path has to meet the ground at the gate" {
  tab = open_job(across_a_slope())
  tab.click("Survey")
  enter(tab, "Gate from left fence", "2700")
  expect problems(tab)[0] == "There's no room to stop and turn at the foot."
  tab.click("Undo")
  tab.type("Gate is in the", "right")
  expect problems(tab)
    == ["The ground across the gate misses a level path by 27 mm, and the largest lip is 15 mm."]
}

test "a pad is saved, follows the foot, goes with the switch and comes back with Undo" {
  tab = open_job(short_ramp(:pad(0)))
  enter(tab, "Pad level", "100")
  tab.reload()
  tab.click("Add 600 section")
  expect tab.value("Drop of piece 3") == "0"
  enter(tab, "Drop of piece 3", "50")
  expect tab.value("Pad level") == "100" and headline(tab) == "50 mm below the pad"

  tab.click("Remove piece 3")
  tab.click("Survey")
  tab.click("Allow groundworks")
  expect headline(tab) == "100 mm left to drop"
  tab.click("Undo")
  expect tab.is_checked("Allow groundworks") and is_finished(tab)

  for _ in 0..2 { tab.click("Allow groundworks") }
  expect headline(tab) == "100 mm left to drop"
}

test "a steep yard is told to try groundworks, and is then offered a finish at once" {
  var job = steep_job()
  job.groundworks = :off
  tab = open_job(job)
  expect offered(tab) == [] and tab.has_text(css(".no-finish"), "allow groundworks")

  tab.click("Survey")
  tab.click("Allow groundworks")
  expect offered(tab).size == 3 and tab.has_text(css(".offer:first-of-type"), "Least earth")
  accept_first_offer(tab)
  tab.click("Build")
  expect is_finished(tab) and headline(tab) == "0 mm left to drop" and tab.is_visible("Pad level")
  tab.click("Undo")
  expect tab.is_visible("Lay a pad")
}

test "groundworks are suggested too when the search stopped early" {
  tab = open_job(level_job(6000, 6000, 700, 3000, 3000))
  expect offered(tab) == [] and tab.is_visible("Keep looking")
  expect tab.has_text(css(".no-finish"), "allow groundworks")
}

test "the page says so if no path can end at the gate" {
  var job = steep_job()
  reason = match each(0..3) {
    0 => {
      job.survey.gate.fence = :right
      "The ground across the gate misses a level path by 27 mm, and the largest lip is 15 mm."
    }
    1 => {
      job.limits.deepest_dig = 53
      "A path needs 54 mm of dig just inside the gate, and the limit is 53 mm."
    }
    else => {
      for edit level in job.survey.ground.levels { level = -level }
      job.limits.highest_fill = 53
      "A path needs 54 mm of fill just inside the gate, and the limit is 53 mm."
    }
  }

  tab = open_job(job)
  expect offered(tab) == [] and tab.texts(css(".no-finish .groundworks")) == [reason]
  expect tab.has_text(css(".no-finish"), "ran to its end")
}

test "a card gives the dig, the fill and the earth, and says if it replaces her pad" {
  (pad, title, warnings) =
    each((none, "Just lay a pad", 0), (some(-360), "Just change the pad's level", 1))
  tab = open_job(across_a_slope().with_pad(pad))
  place = offered(tab).find(title) else panic("a pad is all that it needs")
  card = ".offer:nth-of-type({place + 1})"
  expect tab.texts(css("{card} small"))[2..] == [
    "Pad at −300, and a laid path",
    "Deepest dig 102 mm",
    "Highest fill 150 mm",
    "Moves 0.5 m³ of earth",
  ]
  expect tab.count(css("{card} .warning", text: "Replaces your pad")) == warnings
  tab.click(css(card))
  expect is_finished(tab) and tab.value("Pad level") == "-300"
}

test "a finish that needs no pad says that it removes hers, and does" {
  tab = open_job(short_ramp(:pad(50)))
  expect not offered(tab).is_empty()
  expect tab.texts(css(".offer:first-of-type .warning")) == ["Removes your pad"]
  accept_first_offer(tab)
  expect is_finished(tab) and tab.is_visible("Lay a pad")
}

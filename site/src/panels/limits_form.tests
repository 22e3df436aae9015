import test_tabs { BrowserTab, css, open_tab }
import ../helpers { accept_first_offer, enter, offered, problems }

with test_tabs

// The ramp's second flight is pieces 5 and 6, which run 3600 and drop 282.
fn limits_of_finished_ramp() -> BrowserTab {
  tab = open_tab("/")
  accept_first_offer(tab)
  tab.click("Limits")
  tab
}

test "each limit is applied to a finished ramp as soon as it's entered" {
  tab = limits_of_finished_ramp()
  for (label, text, problem) in [
    (
      "Ratio of slope 1",
      "13",
      "Piece 2 slopes at 1:12, and the limit for a flight this long is 1:13.",
    ),
    (
      "Longest flight at slope 1",
      "3599",
      "Piece 5 slopes at 1:12.7, and the limit for a flight this long is 1:15.",
    ),
    (
      "Most drop in a flight",
      "281",
      "The flight from piece 5 drops 282 mm, and needs a landing within 281 mm.",
    ),
    (
      "Shortest landing",
      "1501",
      "Piece 1 gives 1500 mm of level deck, and a landing needs 1501 mm.",
    ),
    ("Turning circle", "1501", "Piece 1 is 1500 mm across, and turning takes 1501 mm."),
    ("Steepest ground, 1 in", "100", "The ground at the gate is steeper than 1:100."),
    ("Narrowest path", "1001", "The gate is 1000 mm wide, and the limit is 1001 mm."),
    (
      "Largest lip at the foot",
      "2",
      "Part of the foot misses the ground by 3 mm, and the limit is 2 mm.",
    ),
  ] {
    enter(tab, label, text)
    expect problems(tab).has(problem) and tab.count(css(".done")) == 0
    tab.click("Undo")
    expect problems(tab) == []
  }
}

test "there are from one to four slopes, and a new one allows nothing more" {
  tab = limits_of_finished_ramp()
  tab.click("Remove slope 2")
  expect tab.is_disabled("Remove slope 1")
  enter(tab, "Longest flight at slope 1", "3000")
  for _ in 0..3 { tab.click("Add a slope") }
  expect tab.is_disabled("Add a slope")
  expect problems(tab)
    == ["The flight from piece 5 runs for 3600 mm, and needs a landing within 3000 mm."]
}

test "the tray never offers a slope that the limits have ruled out" {
  tab = open_tab("/")
  tab.click("1:15")
  tab.click("Limits")
  tab.click("Remove slope 1")
  enter(tab, "Ratio of slope 1", "18")
  tab.click("Build")
  expect tab.texts(css(".slope-choice button")) == ["1:18", "1:20", "1:25"]
  tab.click("Add 1800 section")
  expect tab.value("Drop of piece 3") == "100"
}

test "finishes do without a part that has run out, and stop when there are no legs" {
  tab = open_tab("/")
  tab.click("Depot")
  enter(tab, "Turning landings in stock", "1")
  accept_first_offer(tab)
  tab.click("Build")
  expect tab.texts(css(".pieces .name")).count(name => name == "Turning landing") == 1
  expect problems(tab) == []

  // Without that finish, only the top landing stands on medium legs.
  tab.click("Undo")
  tab.click("Depot")
  enter(tab, "Medium legs in stock", "3")
  expect problems(tab) == ["Medium leg: this takes 4, and the depot has 3."] and offered(tab) == []
}

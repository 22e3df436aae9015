import test_tabs { css, open_tab }
import ../helpers {
  accept_first_offer, across_a_slope, by_a_drain, enter, headline, is_finished, open_file, open_job,
  piece_names, shift_field, start_job,
}

with test_tabs

test "the keys undo and redo" {
  tab = open_tab("/")
  tab.click("Add 1200 section")
  tab.press("ctrl+z")
  expect piece_names(tab).size == 2
  tab.press("ctrl+shift+z")
  expect piece_names(tab).size == 3
}

test "every example can be finished" {
  tab = open_tab("/")
  for example in Example.all {
    start_job(tab, example)
    accept_first_offer(tab)
    expect headline(tab) == "0 mm left to drop" and tab.count(css(".standing.ready")) == 1
  }
}

test "a downloaded job opens again" {
  tab = open_tab("/")
  tab.click("Add 1200 section")
  tab.click("Download")
  [saved] = tab.downloads() else panic("there should be one download")
  expect saved.name == "14 Larch Road.json"
  start_job(tab, :mill_lane)
  open_file(tab, saved.body)
  expect headline(tab) == "153 mm left to drop"
}

test "a new job has no pad, and a downloaded one keeps its own" {
  tab = open_job(across_a_slope())
  tab.click("Download")
  start_job(tab, :larch_road)
  expect not tab.is_visible("Pad level")
  open_file(tab, tab.downloads()[0].body)
  expect tab.value("Pad level") == "-300" and headline(tab) == "0 mm left to drop"
}

test "a downloaded job keeps its shift" {
  tab = open_job(by_a_drain())
  enter(tab, shift_field, "100")
  tab.click("Download")
  tab.click("Undo")
  open_file(tab, tab.downloads()[0].body)
  expect tab.value(shift_field) == "100" and is_finished(tab)
}

test "a file that isn't a job, or is out of range, changes nothing" {
  tab = open_tab("/")
  too_high = json.encode(examples.first_job()).replace(`"step":420`, `"step":42000`)
  for text in ["", "a shopping list", "\{}", too_high] { open_file(tab, text.bytes) }
  expect tab.is_visible("That file isn't a job that was saved from this page.")
  expect tab.is_disabled("Undo")
}

// When finishes are searched for and withdrawn, and Keep looking.
import test_tabs { BrowserTab, becomes_true, css, wait }
import ./helpers { accept_first_offer, checks_that, offered, open_job, open_plan }
import ./rules/helpers as yards { blank_job, cramped_job, level_job }

with test_tabs

test "finishes for an earlier ramp or slope are withdrawn at once" {
  tab = open_plan()
  expect offered(tab).size == 3
  tab.click("Add 600 section")
  expect tab.count(css(".offer")) == 0 and not offered(tab).is_empty()
  tab.click("1:15")
  expect tab.count(css(".offer")) == 0
}

test "a ramp that the first search misses is offered after Keep looking" {
  (is_shallow, length) = each((false, "17.7 m"), (true, "17.1 m"))
  tab = open_job(cramped_job(is_shallow))
  expect offered(tab) == [] and tab.has_text(css(".no-finish"), "a ramp may still fit")
  expect tab.count(css(".no-finish li")) == if is_shallow { 0 } else { 1 }

  tab.click("Keep looking")
  expect becomes_true(1s, () => tab.count(css(".offer")) == 1)
  expect tab.count(css(".no-finish")) == 0
  accept_first_offer(tab)
  expect checks_that(tab, "passes").size == 8 and tab.has_text(css(".done"), "{length} of ramp")
}

test "a yard with no room for a ramp is told that the search ran to its end" {
  tab = open_job(level_job(3000, 3000, 600, 1500, 1500))
  expect offered(tab) == [] and tab.count(css(".no-finish li")) == 0
  expect tab.has_text(css(".no-finish"), "ran to its end") and not tab.is_visible("Keep looking")
}

fn is_looking(tab: BrowserTab) -> Bool {
  is_shown = tab.is_visible("Looking for a ramp…")
  expect tab.is_visible("Stop") == is_shown and not (is_shown and tab.is_visible("Keep looking"))
  is_shown
}

// It would take minutes to try every ramp in this yard.
fn start_long_look() -> BrowserTab {
  tab = open_job(blank_job(step: 1100))
  expect offered(tab) == [] and not is_looking(tab)
  tab.click("Keep looking")
  wait(50ms)
  expect is_looking(tab)
  tab
}

test "the page can be used while it looks, and Stop brings the button back" {
  tab = start_long_look()
  tab.click("Depot")
  expect tab.is_visible("600 sections in stock") and is_looking(tab)
  tab.click("Stop")
  wait(1s)
  expect not is_looking(tab)
  tab.click("Keep looking")
  expect is_looking(tab)
}

test "a change to the job or the slope ends the looking" {
  tab = start_long_look()
  tab.click(each("1:15", "Long landing, turn left"))
  expect not is_looking(tab)
  expect offered(tab) == [] and not is_looking(tab) and tab.is_visible("Keep looking")
}

test "what Keep looking found is dropped by a change, even one that's taken straight back" {
  tab = open_job(cramped_job(true))
  expect offered(tab) == []
  tab.click("Keep looking")
  expect offered(tab).size == 1

  (change, change_back) = each(("1:15", "1:12"), ("Add 600 section", "Undo"))
  tab.click(change)
  tab.click(change_back)
  expect tab.count(css(".offer")) == 0
  expect offered(tab) == [] and tab.is_visible("Keep looking")
}

test "when Keep looking runs to its end, the page says so and the button goes" {
  tab = open_job(level_job(6000, 6000, 700, 3000, 3000))
  expect offered(tab) == [] and not tab.has_text(css(".no-finish"), "ran to its end")
  tab.click("Keep looking")
  expect offered(tab) == [] and tab.has_text(css(".no-finish"), "ran to its end")
  expect not is_looking(tab) and not tab.is_visible("Keep looking")
}

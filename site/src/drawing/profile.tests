import test_tabs { css, open_tab }
import ../helpers { accept_first_offer, enter, falling_to_the_right, open_job, shift_field }

with test_tabs

test "the side view carries the deck down from the threshold, and marks the drop that remains" {
  tab = open_tab("/")

  // 9 m takes 526 units, and the 447 mm from the threshold to the lowest ground takes 82.
  expect tab.attribute(css(".stage .span.level .deck"), "d") == "M44 26L131.6 26"
  expect tab.attribute(css(".stage .span:not(.level) .deck"), "d") == "M131.6 26L271.9 62.6"
  expect tab.attribute(css(".stage .remaining path"), "d") == "M271.9 62.6V108"
  expect tab.texts(css(".remaining")) == ["247 mm"]

  // The line follows the turn, so the landing ends at its side, where the ground is at −9.
  expect tab.attribute(css(".stage .span.level .leg"), "d") == "M131.6 26V105.9"

  accept_first_offer(tab)
  expect tab.count(css(".stage .span")) == 6 and tab.count(css(".stage .remaining")) == 0
}

test "with no ramp, the side view shows the whole doorstep" {
  tab = open_tab("/")
  tab.click("Clear")
  expect tab.attribute(css(".stage .remaining path"), "d") == "M44 26V108"
  expect tab.texts(css(".remaining")) == ["420 mm"]
}

test "the side view starts from the ground under the shifted ramp" {
  tab = open_job(falling_to_the_right([]))
  enter(tab, shift_field, "450")
  expect tab.texts(css(".stage .remaining")) == ["309 mm"]
  expect tab.attribute(css(".stage .remaining path"), "d") == "M44 26V108"
}

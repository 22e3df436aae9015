import test_tabs { css, open_tab }

with test_tabs

test "clicking and typing at random breaks nothing" {
  set_time_limit(2m)
  tab = open_tab("/")
  tab.run_random_steps(80)
}

test "on a phone, nothing is cut off, and the picture stays in sight while parts are added" {
  tab = open_tab("/")
  tab.resize(360, 740)
  for step in ["Survey", "Limits", "Depot", "Build"] {
    tab.click(step)
    expect not tab.overflows_horizontally(css("html"))
      and not tab.overflows_horizontally(css(".step"))
  }

  expect not tab.overflows_horizontally(css(".parts *"))
  tab.click("Long landing, straight on")
  tab.click("Remove piece 3")
  expect tab.bounding_box(css(".stage")).y >= 0.0
}

test "the toolbar fits at any width" {
  tab = open_tab("/")
  for width in 320..1400 by 40 {
    tab.resize(width, 740)
    expect (width, tab.overflows_horizontally(css("html"))) == (width, false)
  }
}

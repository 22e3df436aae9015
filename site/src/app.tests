import test_tabs { css, open_tab }
import ./helpers { accept_first_offer, headline, offered, rows, start_job }

with test_tabs

test "the example in README.md runs as it's shown" {
  tab = open_tab("/")
  start_job(tab, :blank)
  for button in ["Build", "Rest landing, straight on", "Add 2400 section"] { tab.click(button) }
  expect headline(tab) == "100 mm left to drop" and offered(tab)[0] == "Add 1 piece, 1.2 m"

  accept_first_offer(tab)
  expect tab.texts(css(".done p"))
    == ["4.8 m of ramp, 1:12 at steepest. Then it's about 2 m to the gate."]
  expect rows(tab, "parts") == [
    "1200 section 1200 × 1200 mm 1 4",
    "2400 section 1200 × 2400 mm 1 3",
    "Rest landing 1200 × 1200 mm 1 2",
    "Stub leg 30 to 149 mm 2 16",
    "Medium leg 300 to 599 mm 4 16",
  ]
  expect rows(tab, "legs")[0].ends_with("300 medium 300 medium 300 medium 300 medium")
    and rows(tab, "legs")[1].ends_with("100 stub 100 stub")

  tab.click("Download")
  expect tab.downloads().map(file => file.name) == ["Ramp.json"]
}

test "clicking and typing at random breaks nothing" {
  set_time_limit(2m)
  tab = open_tab("/")
  tab.run_random_steps(80)
}

test "on a phone, nothing is cut off, and the picture stays in sight while parts are added" {
  tab = open_tab("/")
  tab.resize(360, 740)
  for step in ["Survey", "Limits", "Depot", "Build"] {
    tab.click(step)
    expect not tab.overflows_horizontally(css("html"))
      and not tab.overflows_horizontally(css(".step"))
  }

  expect not tab.overflows_horizontally(css(".parts *"))
  tab.click("Long landing, straight on")
  tab.click("Remove piece 3")
  expect tab.bounding_box(css(".stage")).y >= 0.0
}

test "the toolbar fits at any width" {
  tab = open_tab("/")
  for width in 320..1400 by 40 {
    tab.resize(width, 740)
    expect (width, tab.overflows_horizontally(css("html"))) == (width, false)
  }
}

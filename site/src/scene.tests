// Previews of the part or the finish that's being pointed at.
import test_tabs { css }
import ./helpers { accept_first_offer, headline, offered, open_plan }

with test_tabs

test "pointing at a finish or a part shows it on the plan, and changes nothing" {
  tab = open_plan()
  expect offered(tab).size == 3
  tab.hover(css(".offer:first-of-type"))
  expect tab.texts(css(".plan .ghost .number")) == ["3", "4", "5", "6"]
  tab.hover("Add 600 section")
  expect tab.texts(css(".plan .ghost .number")) == ["3"]
  expect headline(tab) == "247 mm left to drop"
  tab.hover(css("h1"))
  expect tab.count(css(".plan .ghost")) == 0 and tab.is_disabled("Undo")
}

test "a preview ends when its finish is taken, or goes away" {
  tab = open_plan()
  accept_first_offer(tab)
  expect tab.count(css(".plan .ghost")) == 0
  tab.click("Undo")
  expect tab.count(css(".plan .ghost")) == 0
}

test "a part's preview ends when the keyboard leaves the Build tab" {
  tab = open_plan()
  tab.hover("Add 600 section")
  expect tab.count(css(".plan .ghost")) == 1
  tab.press_in("Build", "left")
  expect tab.is_visible("600 sections in stock") and tab.count(css(".plan .ghost")) == 0
}

test "whatever the keyboard changes, nothing is left of what was being pointed at" {
  tab = open_plan()
  tab.click("Add 600 section")
  expect not offered(tab).is_empty()

  // This pointer never leaves, as a real one doesn't when its button goes away.
  pointed_at = each("Add 600 section", "Long landing, turn left", css(".offer:last-of-type"))
  tab.fire_event(pointed_at, "pointerenter")
  expect tab.count(css(".plan .ghost")) > 0

  (control, key) = each(
    ("1:20", "enter"),
    ("Build", "left"),
    ("Build", "home"),
    ("Undo", "enter"),
    ("Remove piece 2", "enter"),
    ("Clear", "enter"),
  )

  tab.press_in(control, key)
  expect tab.count(css(".plan .ghost")) == 0
}

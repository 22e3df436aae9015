import test_tabs { css, open_tab }
import ../helpers { enter, headline, piece_names }

with test_tabs

test "each section carries the height down, and the drop is measured to the ground at its end" {
  tab = open_tab("/")

  // At (6150, 750) the ground is at −20, and the deck is at 427 − 200.
  expect headline(tab) == "247 mm left to drop"
  expect tab.texts(css(".sum dd")) == ["420", "+ 27", "− 200"]
  expect tab.attribute(css(".gauge .bar div"), "style")?.contains("44%") == true

  // At (7350, 750) it's at −26.
  tab.click("Add 1200 section")
  expect headline(tab) == "153 mm left to drop"
  expect tab.texts(css(".sum dd")) == ["420", "+ 33", "− 300"]
  expect piece_names(tab) == ["Turning landing", "2400 section 1:12", "1200 section 1:12"]
}

test "turning a landing swings the rest of the ramp on to other ground" {
  tab = open_tab("/")
  tab.type("Way off piece 1", "straight")

  // At (3000, 3900) the ground is at −58.
  expect headline(tab) == "285 mm left to drop"
}

test "ground that rises takes away from the drop" {
  tab = open_tab("/")
  tab.click("Remove piece 2")
  tab.type("Way off piece 1", "left")
  tab.click("Add 1200 section")
  tab.click("Add 600 section")

  // At (450, 750) the ground is at +7, like the door's. A section further, at the fence, it's +9.
  tab.click("Add 600 section")
  expect tab.texts(css(".sum div"))
    == ["Doorstep 420", "Ground rises by the ramp's end − 2", "Sections drop − 200"]
}

test "a new section takes the chosen slope, and its drop can be changed" {
  tab = open_tab("/")
  tab.click("1:20")
  tab.click("Add 1200 section")
  expect tab.value("Drop of piece 3") == "60"
  enter(tab, "Drop of piece 3", "400")
  expect headline(tab) == "147 mm below the ground"
  expect piece_names(tab)[2] == "1200 section 1:3"
}

test "a drop that isn't a sensible number changes nothing" {
  tab = open_tab("/")
  for text in ["", "-5", "601", "lots"] {
    enter(tab, "Drop of piece 2", text)
    expect headline(tab) == "247 mm left to drop"
  }
}

test "the tray counts what's left in the depot" {
  tab = open_tab("/")
  tab.click("Large landing, turn left")
  tab.click("Large landing, straight on")
  expect tab.texts(css(".spare"))
    == ["4 left", "4 left", "4 left", "2 left", "2 left", "3 left", "1 short", "1 left"]
}

test "clearing the ramp can be undone and redone" {
  tab = open_tab("/")
  expect tab.is_disabled("Undo")
  tab.click("Clear")
  expect headline(tab) == "420 mm left to drop"
    and tab.is_visible("Start with a landing outside the door.")
  tab.click("Undo")
  expect piece_names(tab) == ["Turning landing", "2400 section 1:12"]
  tab.click("Redo")
  expect piece_names(tab) == [] and tab.is_disabled("Redo")
}

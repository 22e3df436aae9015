import test_tabs { BrowserTab, css, open_tab }
import ../helpers {
  accept_first_offer, checks_that, enter, headline, offered, piece_names, problems,
}

with test_tabs

fn open_survey() -> BrowserTab {
  tab = open_tab("/")
  tab.click("Survey")
  tab
}

test "the doorstep, the door's place and the yard's size each change the drop" {
  tab = open_survey()
  enter(tab, "Doorstep height", "500")
  expect headline(tab) == "327 mm left to drop"

  // The door's ground is now at 0, and the end's, at (7650, 750), is at −27.
  enter(tab, "Door from left fence", "4500")
  expect headline(tab) == "327 mm left to drop"
  expect tab.attribute(css(".stage .landing .deck"), "d") == "M3750 0H5250V-1500H3750Z"

  // The end is now halfway between −14 at the house and −84 at the middle pegs.
  enter(tab, "House to street", "3000")
  expect headline(tab) == "349 mm left to drop"
  enter(tab, "Width", "7000")
  expect tab.attribute(css(".stage .fence"), "d") == "M0 0H7000V-3000H0Z"
}

test "each level goes to its own peg" {
  tab = open_survey()
  enter(tab, "Level: House, right", "-320")
  enter(tab, "Level: Street, left", "5")
  expect tab.texts(css(".peg text"))
    == ["+20", "0", "−320", "−40", "−70", "−90", "+5", "−130", "−160"]

  // The end is 11/30 of the way to that peg and 3/16 of the way out, so its ground is at −110.
  expect headline(tab) == "337 mm left to drop"
}

test "a measurement that's out of range is turned down, with the range" {
  tab = open_survey()
  tab.type("Doorstep height", "4200")
  tab.focus("Door width")
  expect tab.is_visible("Doorstep height wasn't changed. Enter from 0 to 2000 mm.")
  enter(tab, "Width", "4.5")
  expect tab.is_visible("Width wasn't changed. Enter a whole number.")
  expect tab.value("Doorstep height") == "420" and headline(tab) == "247 mm left to drop"
}

test "a measurement that's still being typed is kept when the tab changes" {
  tab = open_survey()
  tab.type("Doorstep height", "400")
  tab.click("Build")
  expect headline(tab) == "227 mm left to drop"
}

test "a door that opens outward needs a longer top landing, which the finishes have" {
  tab = open_survey()
  tab.type("Door opens", "outward")
  expect problems(tab) == ["Piece 1 has 600 mm clear of the door's swing, and needs 1500 mm."]
  expect checks_that(tab, "broken") == ["Door swing"]
  expect tab.attribute(css(".stage .sweep.door"), "d") == "M2550 0L2550 -900A900 900 0 0 1 3450 0"

  tab.type("Hinges", "right")
  enter(tab, "Door width", "800")
  expect tab.attribute(css(".stage .sweep.door"), "d") == "M3400 0L3400 -800A800 800 0 0 0 2600 0"

  expect not offered(tab).is_empty()
  expect tab.texts(css(".offer:first-of-type .warning")) == ["Takes off pieces 1 to 2 first"]
  accept_first_offer(tab)
  tab.click("Build")
  expect piece_names(tab)[0] == "Long landing" and problems(tab) == []
}

test "the gate can be in any fence, and the ramp mustn't block it" {
  tab = open_survey()
  tab.type("Gate is in the", "right")
  enter(tab, "Gate from house", "1600")
  enter(tab, "Gate width", "3000")
  expect tab.attribute(css(".stage .gateway"), "d") == "M9000 -100L9000 -3100"
  expect problems(tab) == ["Piece 2 stops the gate from opening."]
  tab.type("Gate opens", "outward")
  expect problems(tab) == []
}

test "when no finish is found, the page says so, and why" {
  tab = open_survey()
  enter(tab, "Gate width", "800")
  expect offered(tab) == [] and tab.count(css(".no-finish")) == 1
  expect problems(tab) == ["The gate is 800 mm wide, and the limit is 900 mm."]
}

test "an obstacle can be added, moved under the ramp and removed" {
  tab = open_survey()
  tab.click("Add a drain, bin or bed")
  enter(tab, "Name of obstacle 3", "Manhole")
  for (label, text) in [
    ("From left fence", "5000"), ("From house", "1000"), ("Across", "700"),
    ("Front to back", "400"),
  ] {
    tab.type(css("[aria-label='Manhole'] [aria-label='{label}']"), text)
    tab.press("enter")
  }

  expect tab.attribute(css(".stage g.obstacle:nth-of-type(3) path"), "d")
    == "M5000 -1000H5700V-1400H5000Z"
  expect problems(tab) == ["Piece 2 runs into “Manhole”."]
  tab.click("Remove obstacle 1")
  expect tab.value("Name of obstacle 2") == "Manhole"
  tab.click("Remove obstacle 2")
  expect problems(tab) == [] and tab.texts(css(".plan .obstacle")) == ["Rose bed"]
}

import test_tabs { css, open_tab, wait }
import ../helpers { enter, open_job, shift_field }
import ../rules/helpers as yards { blank_job, down_300 }

with test_tabs

test "the model stands each deck and leg at its own height" {
  tab = open_tab("/")
  tab.type("Turn the model", "0")

  // Seen squarely, a point is drawn at −x across, and at 0.53 y − 0.848 z down.
  section = ".model .piece:not(.landing)"
  expect tab.attribute(css("{section} .deck"), "d") == "M-3750 -283L-6150 -113L-6150 523L-3750 353Z"
  expect tab.attribute(css("{section} .legs"), "d") == "M-6150 742L-6150 523M-6150 88L-6150 -113"
  expect tab.texts(css(".model .open-end")) == ["247 mm"]
}

test "the model shows previews and faults, as the plan does" {
  tab = open_tab("/")
  tab.hover("Rest landing, turn left")
  expect tab.count(css(".model .ghost.faulty")) == 1
  tab.click("Rest landing, turn left")
  expect tab.texts(css(".model .faulty text")) == ["3"]
  expect tab.count(css(".model .ghost")) == 0 and tab.count(css(".model .faulty")) == 1
}

test "dragging turns the model, as far as its limit" {
  tab = open_tab("/")
  tab.point_at(css(".model-frame"), 300.0, 200.0)
  tab.pointer_down()
  tab.point_at(css(".model-frame"), 220.0, 200.0)
  expect tab.value("Turn the model") == "8"
  tab.point_at(css(".model-frame"), 600.0, 200.0)
  tab.pointer_up()
  tab.point_at(css(".model-frame"), 100.0, 200.0)
  expect tab.value("Turn the model") == "60"
}

test "the survey brings up the plan" {
  tab = open_tab("/")
  expect tab.is_visible(css(".model")) and not tab.is_visible(css(".plan"))
  tab.click("Survey")
  expect tab.is_visible(css(".plan")) and not tab.is_visible(css(".model"))
}

test "the plan, the model and the cards move the ramp, and leave the door where it is" {
  tab = open_job(blank_job(pieces: down_300[..2]))
  tab.type("Turn the model", "0")
  doors = [".stage .sweep.door", ".model .door"]
  surveyed = doors.map(door => tab.attribute(css(door), "d"))
  enter(tab, shift_field, "150")
  wait(1s)

  landing = "M3550 0H4750V-1200H3550Z"
  expect tab.attribute(css(".stage .plan .landing .deck"), "d") == landing
  expect tab.attribute(css(".offer:first-of-type .way + .deck"), "d") == landing
  expect tab.attribute(css(".model .landing text"), "x") == "-4150"
  expect doors.map(door => tab.attribute(css(door), "d")) == surveyed
}

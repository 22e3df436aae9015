import test_tabs { BrowserTab, css, wait }
import ./helpers { accept_first_offer, enter, open_plan, short_ramp }
import ./rules/review { review }

with test_tabs

// How far across the picture she is. Seen squarely, that's about minus her distance from the left
// fence.
fn across(tab: BrowserTab) -> Text? { tab.attribute(css(".rider circle"), "cx") }

fn start_ride() -> BrowserTab {
  tab = open_plan()
  tab.set_frame_rate(10)
  accept_first_offer(tab)
  tab.click("Try the ride home")
  tab.type("Turn the model", "0")
  tab
}

test "the ride goes from the gate to the door, and can be taken again" {
  tab = start_ride()
  expect across(tab) == "-2000"

  // After 10 m she's on the second flight.
  wait(4600ms)
  expect across(tab) == "-7500"
  wait(10s)
  expect (across(tab)?.to_int() else 0) + 3000 is -110..=110
  tab.click("Try the ride home")
  expect across(tab) == "-2000"
}

test "changing the ramp ends the ride, and there's none until it's finished again" {
  tab = start_ride()
  wait(2s)
  enter(tab, "Drop of piece 6", "10")
  expect tab.count(css(".rider")) == 0
  tab.click("Undo")
  wait(2s)
  expect across(tab) == "-2000"
}

test "the ride goes up the middle of a shifted ramp, and then lines up with the door" {
  var job = short_ramp(:pad(100))
  (job.survey.shift, job.survey.gate.centre) = (100, 1100)
  journey = Journey.over(job.survey, review(job, job.pieces)) else panic("it's finished")
  expect journey.spots.all(spot => spot.x == if spot.y >= 1200.0 { 1100.0 } else { 1000.0 })
  expect journey.spot_at(journey.length()).y == 550.0
}

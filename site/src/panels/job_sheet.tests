import test_tabs { BoundingBox, BrowserTab, css, open_tab, wait }
import ../helpers {
  accept_first_offer, across_a_slope, by_the_right_fence, enter, is_finished, open_job, open_plan,
  over_a_crest, rows, shift_field, short_ramp,
}
import ../rules/helpers as yards { blank_job, down_300 }

with test_tabs

test "the sheet lists each piece's drop and legs, and the drops add up to the height lost" {
  tab = open_tab("/")
  accept_first_offer(tab)

  // Each height is the deck's level less the ground's at that corner. The first is 427 − 10.
  expect rows(tab, "legs") == [
    "1 Turning landing turn right 0 +427 417 medium 424 medium 441 medium 449 medium",
    "2 2400 section 1:12 200 +227 258 short 237 short",
    "3 600 section 1:12.7 47 +180 214 short 193 short",
    "4 Turning landing turn left 0 +180 216 short 190 short 223 short 197 short",
    "5 2400 section 1:12.7 188 −8 71 stub 76 stub",
    "6 1200 section 1:12.7 94 −102 3 dug in 3 bedded",
  ]
  expect tab.texts(css(".total")) == [
    "The sections drop 529 mm in all, from +427 at the threshold to −102. The ground there is at −102.",
  ]
}

test "the sheet lists the parts to load, legs included" {
  tab = open_tab("/")
  accept_first_offer(tab)
  expect rows(tab, "parts") == [
    "600 section 1200 × 600 mm 1 4",
    "1200 section 1200 × 1200 mm 1 4",
    "2400 section 1200 × 2400 mm 2 3",
    "Turning landing 1500 × 1500 mm 2 4",
    "Stub leg 30 to 149 mm 2 16",
    "Short leg 150 to 299 mm 8 16",
    "Medium leg 300 to 599 mm 4 16",
  ]
  expect tab.count(css(".standing.ready")) == 1
}

test "a sheet that isn't fit to build from says so" {
  tab = open_tab("/")
  tab.click("Depot")
  enter(tab, "Medium legs in stock", "1")
  expect tab.texts(css(".standing")) == [
    "Not ready to build. The ramp doesn't end at the ground. Medium leg: this takes 4, and the depot has 1.",
  ]
  expect rows(tab, "parts").last() == "Medium leg 300 to 599 mm 4 1, so 3 short"

  tab.click("Survey")
  enter(tab, "Doorstep height", "1190")
  expect rows(tab, "legs")[0].ends_with("1187 tall 1194 tall 1211 too tall 1219 too tall")
}

test "with no ramp, the tables say that they're empty" {
  tab = open_tab("/")
  tab.click("Clear")
  expect tab.is_visible("There are no parts yet.") and tab.is_visible("There are no pieces yet.")
}

test "the sheet sets out the pad and the last square, and follows the foot" {
  expect open_job(short_ramp(:allowed)).count(css(".works")) == 0
  tab = open_job(short_ramp(:pad(100)))
  expect rows(tab, "works") == [
    "Pad, near left 250 3600 +100 fill 100",
    "Pad, near right 1750 3600 +100 fill 100",
    "Pad, far left 250 5100 +100 fill 100",
    "Pad, far right 1750 5100 +100 fill 100",
    "Gate, near left 550 7100 0 none",
    "Gate, near right 1450 7100 0 none",
    "Gate, far left 550 8000 0 none",
    "Gate, far right 1450 8000 0 none",
  ]
  expect tab.texts(css(".works dd")) == ["0 mm", "100 mm", "4.9 m²", "0.0 m³", "0.3 m³"]

  tab.click("Add 600 section")
  expect rows(tab, "works").size == 4
    and rows(tab, "works")[0] == "Pad, near left 250 4200 +100 fill 100"
  expect tab.has_text(css(".works"), "this is only the pad")
}

test "the sheet gives the deepest dig, though it's at no corner" {
  tab = open_job(over_a_crest())
  expect tab.texts(css(".works dd")) == ["85 mm", "16 mm", "5.9 m²", "0.3 m³", "0.0 m³"]
}

test "the sheet sets out each bend" {
  tab = open_job(across_a_slope())
  expect tab.texts(css(".works dd"))[..2] == ["102 mm", "150 mm"] and rows(tab, "works").size == 12
  expect rows(tab, "works")[4..8] == [
    "Bend 1, near left 6050 6300 −480 dig 102",
    "Bend 1, near right 6950 6300 −480 dig 102",
    "Bend 1, far left 6050 7200 −480 dig 48",
    "Bend 1, far right 6950 7200 −480 dig 48",
  ]
}

test "the job sheet says how far and which way, and where the top landing's left edge is" {
  (job, shift, how_far, edge) = each(
    (blank_job(door: 600, pieces: down_300), "150", "150 mm to the right", "150 mm from"),
    (by_the_right_fence(), "-250", "250 mm to the left", "6500 mm from"),
    (blank_job(door: 600, pieces: down_300), "-20", "20 mm to the left", "20 mm beyond"),
  )

  tab = open_job(job)
  expect tab.count(css(".shifted")) == 0
  enter(tab, shift_field, shift)
  expect tab.texts(css(".sheet .shifted")) == [
    "The ramp is shifted {how_far} of the door's middle, on the way out of the house. The top landing's left edge is {edge} the left fence.",
  ]
  expect is_finished(tab) == edge.ends_with("from")
}

test "with no top landing, the job sheet only gives the shift" {
  tab = open_job(blank_job(pieces: down_300[each(1, 3)..]))
  enter(tab, shift_field, "40")
  expect tab.texts(css(".sheet .shifted"))
    == ["The ramp is shifted 40 mm to the right of the door's middle, on the way out of the house."]
}

test "a long ramp is listed whole" {
  tab = open_tab("/")
  for _ in 0..28 { tab.click("Add 600 section") }
  expect rows(tab, "legs").size == 30
}

test "the printed plan shows the whole yard, even after zooming in" {
  tab = open_plan()
  tab.click("Zoom in")
  wait(1s)
  tab.set_printing(true)
  (yard, side_view) = (tab.bounding_box(css(".plan .fence")), tab.bounding_box(css(".profile")))
  expect yard.y >= 0.0 and yard.y + yard.height <= side_view.y
}

test "the printed plan leaves out a finish that's only being pointed at" {
  tab = open_plan()
  wait(1s)

  // A real printout doesn't move the pointer, but `set_printing` would take the card from under it.
  tab.fire_event(css(".offer:first-of-type"), "pointerenter")
  tab.set_printing(true)
  expect tab.texts(css(".plan .number")) == ["1", "2"]
}

type Browsing =
  | turn_model
  | show_plan
  | zoom_in
  | pan
  | point_at_part
  | point_at_finish
  | open_survey

fn browse(tab: BrowserTab, step: Browsing) {
  match step {
    :turn_model => {
      tab.click("3D")
      tab.type("Turn the model", "-40")
    }
    :show_plan => tab.click("Plan")
    :zoom_in => {
      tab.click("Plan")
      tab.click("Zoom in")
    }
    :pan => {
      browse(tab, :zoom_in)
      tab.press_in("The plan", "left")
    }
    :point_at_part => tab.fire_event("Long landing, turn left", "pointerenter")
    :point_at_finish => tab.fire_event(css(".offer:last-of-type"), "pointerenter")
    :open_survey => tab.click("Survey")
  }

  wait(1s)
}

// All the words, and where each drawing has the fence and the decks.
fn printout(tab: BrowserTab) -> (List<Text>, List<BoundingBox>) {
  tab.set_printing(true)
  printed = (tab.texts(css("main")), tab.bounding_boxes(css(".fence, .deck")))
  tab.set_printing(false)
  printed
}

test "a printout depends on the job alone, and not on how it's being looked at" {
  set_time_limit(2m)
  tab = open_tab("/")
  wait(1s)
  untouched = printout(tab)
  browse(tab, each(Browsing.all))
  expect printout(tab) == untouched
}

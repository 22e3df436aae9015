import test_tabs { BrowserTab, becomes_true, css, wait }
import ../helpers {
  accept_first_offer, checks_that, enter, headline, is_finished, open_job, open_plan, offered,
  piece_names,
}
import ../rules/helpers as yards { blank_job, cramped_job, down_300, level_job }
import ../rules/job { Job }
import ../rules/stock { catalogue }

with test_tabs

test "a finish does what its card says" {
  tab = open_plan()
  expect offered(tab) == ["Add 4 pieces, 5.7 m", "Add 4 pieces, 6.6 m", "Add 6 pieces, 8.1 m"]
  expect tab.texts(css(".offer:first-of-type small"))
    == ["1:12 at steepest", "Then 7.2 m to the gate"]
  expect tab.texts(css(".offer .merits")) == ["Shortest Fewest turns", "", "Nearest the gate"]
  expect tab.count(css(".offer:first-of-type .added")) == 4

  // It ends at (7500, 5100), where the ground is at −102, so 329 remains after the first 200.
  accept_first_offer(tab)
  expect [2, 3, 5, 6].map(number => tab.value("Drop of piece {number}"))
    == ["200", "47", "188", "94"]
  expect headline(tab) == "0 mm left to drop" and checks_that(tab, "passes").size == 8
  expect tab.texts(css(".done p"))
    == ["9.6 m of ramp, 1:12 at steepest. Then it's about 7.2 m to the gate."]
  expect offered(tab) == []

  tab.click("Undo")
  expect piece_names(tab).size == 2 and offered(tab).size == 3
}

test "pointing at a finish or a part shows it on the plan, and changes nothing" {
  tab = open_plan()
  expect offered(tab).size == 3
  tab.hover(css(".offer:first-of-type"))
  expect tab.texts(css(".plan .ghost .number")) == ["3", "4", "5", "6"]
  tab.hover("Add 600 section")
  expect tab.texts(css(".plan .ghost .number")) == ["3"]
  expect headline(tab) == "247 mm left to drop"
  tab.hover(css("h1"))
  expect tab.count(css(".plan .ghost")) == 0 and tab.is_disabled("Undo")
}

test "a preview ends when its finish is taken, or goes away" {
  tab = open_plan()
  accept_first_offer(tab)
  expect tab.count(css(".plan .ghost")) == 0
  tab.click("Undo")
  expect tab.count(css(".plan .ghost")) == 0
}

test "a part's preview ends when the keyboard leaves the Build tab" {
  tab = open_plan()
  tab.hover("Add 600 section")
  expect tab.count(css(".plan .ghost")) == 1
  tab.press_in("Build", "left")
  expect tab.is_visible("600 sections in stock") and tab.count(css(".plan .ghost")) == 0
}

test "whatever the keyboard changes, nothing is left of what was being pointed at" {
  tab = open_plan()
  tab.click("Add 600 section")
  expect not offered(tab).is_empty()

  // This pointer never leaves, as a real one doesn't when its button goes away.
  pointed_at = each("Add 600 section", "Long landing, turn left", css(".offer:last-of-type"))
  tab.fire_event(pointed_at, "pointerenter")
  expect tab.count(css(".plan .ghost")) > 0

  (control, key) = each(
    ("1:20", "enter"),
    ("Build", "left"),
    ("Build", "home"),
    ("Undo", "enter"),
    ("Remove piece 2", "enter"),
    ("Clear", "enter"),
  )

  tab.press_in(control, key)
  expect tab.count(css(".plan .ghost")) == 0
}

test "finishes for an earlier ramp or slope are withdrawn at once" {
  tab = open_plan()
  expect offered(tab).size == 3
  tab.click("Add 600 section")
  expect tab.count(css(".offer")) == 0 and not offered(tab).is_empty()
  tab.click("1:15")
  expect tab.count(css(".offer")) == 0
}

test "finishes follow the chosen slope" {
  tab = open_plan()
  tab.click("Clear")
  tab.click("1:15")
  accept_first_offer(tab)
  slopes = tab.texts(css(".pieces small")).map(text => text.trim()[2..].to_float() else 0.0)
  expect not slopes.is_empty() and slopes.all(ratio => ratio >= 15.0)
}

test "a finish says so if it takes a piece off" {
  tab = open_plan()
  tab.click("Rest landing, turn left")
  expect not offered(tab).is_empty()
  expect tab.texts(css(".offer:first-of-type .warning")) == ["Takes off piece 3 first"]
}

test "a ramp that's only a little out has its legs reset" {
  tab = open_plan()
  accept_first_offer(tab)
  parts = piece_names(tab).size
  enter(tab, "Drop of piece 6", "50")
  expect headline(tab) == "44 mm left to drop" and offered(tab) == ["Just reset the legs"]
  accept_first_offer(tab)
  expect headline(tab) == "0 mm left to drop" and piece_names(tab).size == parts
}

test "when stock is what's lacking, ordering what the page says makes a finish possible" {
  tab = open_plan()
  tab.click("Depot")
  enter(tab, "Medium legs in stock", "1")
  expect offered(tab) == [] and tab.texts(css(".no-finish li")) == ["3 × Medium leg"]
  enter(tab, "Medium legs in stock", "4")
  expect not offered(tab).is_empty()
}

test "no landing is ordered when the one on the shelf would do" {
  var job = blank_job(step: 200)
  for part in catalogue {
    if part is not :leg(_) {
      job.stock.counts[part] = if part == :landing(:large) { 1 } else { 0 }
    }
  }

  tab = open_job(job)
  expect offered(tab) == [] and tab.texts(css(".no-finish li")) == ["1 × 2400 section"]
  tab.click("Depot")
  enter(tab, "2400 sections in stock", "1")
  expect offered(tab).first() == "Add 2 pieces, 4.2 m"
}

test "with no short legs, a 6 m ramp is offered that steps over their heights" {
  (width, middle) = each((3000, 1500), (8000, 4000))
  var job = level_job(width, 9000, 400, middle, middle)
  job.stock.counts[:leg(:short)] = 0
  tab = open_job(job)
  expect offered(tab).first() == "Add 4 pieces, 6 m" and tab.count(css(".no-finish")) == 0

  accept_first_offer(tab)
  expect [2, 3, 4].map(number => tab.value("Drop of piece {number}")) == ["100", "200", "100"]
  expect checks_that(tab, "passes").size == 8
}

test "a ramp that the first search misses is offered after Keep looking" {
  (is_shallow, length) = each((false, "17.7 m"), (true, "17.1 m"))
  tab = open_job(cramped_job(is_shallow))
  expect offered(tab) == [] and tab.has_text(css(".no-finish"), "a ramp may still fit")
  expect tab.count(css(".no-finish li")) == if is_shallow { 0 } else { 1 }

  tab.click("Keep looking")
  expect becomes_true(1s, () => tab.count(css(".offer")) == 1)
  expect tab.count(css(".no-finish")) == 0
  accept_first_offer(tab)
  expect checks_that(tab, "passes").size == 8 and tab.has_text(css(".done"), "{length} of ramp")
}

test "a yard with no room for a ramp is told that the search ran to its end" {
  tab = open_job(level_job(3000, 3000, 600, 1500, 1500))
  expect offered(tab) == [] and tab.count(css(".no-finish li")) == 0
  expect tab.has_text(css(".no-finish"), "ran to its end") and not tab.is_visible("Keep looking")
}

fn is_looking(tab: BrowserTab) -> Bool {
  is_shown = tab.is_visible("Looking for a ramp…")
  expect tab.is_visible("Stop") == is_shown and not (is_shown and tab.is_visible("Keep looking"))
  is_shown
}

// It would take minutes to try every ramp in this yard.
fn start_long_look() -> BrowserTab {
  tab = open_job(blank_job(step: 1100))
  expect offered(tab) == [] and not is_looking(tab)
  tab.click("Keep looking")
  wait(50ms)
  expect is_looking(tab)
  tab
}

test "the page can be used while it looks, and Stop brings the button back" {
  tab = start_long_look()
  tab.click("Depot")
  expect tab.is_visible("600 sections in stock") and is_looking(tab)
  tab.click("Stop")
  wait(1s)
  expect not is_looking(tab)
  tab.click("Keep looking")
  expect is_looking(tab)
}

test "a change to the job or the slope ends the looking" {
  tab = start_long_look()
  tab.click(each("1:15", "Long landing, turn left"))
  expect not is_looking(tab)
  expect offered(tab) == [] and not is_looking(tab) and tab.is_visible("Keep looking")
}

test "what Keep looking found is dropped by a change, even one that's taken straight back" {
  tab = open_job(cramped_job(true))
  expect offered(tab) == []
  tab.click("Keep looking")
  expect offered(tab).size == 1

  (change, change_back) = each(("1:15", "1:12"), ("Add 600 section", "Undo"))
  tab.click(change)
  tab.click(change_back)
  expect tab.count(css(".offer")) == 0
  expect offered(tab) == [] and tab.is_visible("Keep looking")
}

test "when Keep looking runs to its end, the page says so and the button goes" {
  tab = open_job(level_job(6000, 6000, 700, 3000, 3000))
  expect offered(tab) == [] and not tab.has_text(css(".no-finish"), "ran to its end")
  tab.click("Keep looking")
  expect offered(tab) == [] and tab.has_text(css(".no-finish"), "ran to its end")
  expect not is_looking(tab) and not tab.is_visible("Keep looking")
}

test "a piece that a finish would put straight back is counted as kept" {
  job = Job { ..level_job(5500, 7000, 700, 4500, 2000), pieces: [:landing(:rest, :straight)] }
  tab = open_job(job)
  expect offered(tab) == ["Add 9 pieces, 14.4 m"] and tab.count(css(".offer .warning")) == 0
  expect tab.count(css(".offer .added")) == 9

  tab.click("Plan")
  tab.hover(css(".offer"))
  expect tab.texts(css(".plan .ghost .number")) == List.filled_by(9, i => "{i + 2}")
}

test "spare pieces are just taken off, whatever slope is chosen" {
  (spare, card) = each((1, "Just take off piece 4"), (2, "Just take off pieces 4 to 5"))
  extras: List<Piece> = [:section(:s600, 50), :landing(:turning, :left)]
  tab = open_job(Job {
    ..level_job(4000, 7500, 300, 2000, 2000),
    pieces: down_300 + extras[..spare],
  })

  tab.click(each("1:12", "1:15"))
  expect offered(tab) == [card] and tab.has_text(css(".offer"), "Nothing is added")
  expect tab.count(css(".offer .added")) == 0

  accept_first_offer(tab)
  expect piece_names(tab).size == 3
  expect [2, 3].map(number => tab.value("Drop of piece {number}")) == ["200", "100"]
  expect is_finished(tab) and tab.has_text(css(".done"), "4.8 m of ramp")
}

test "a spare landing isn't swapped for a piece that isn't needed" {
  pieces = down_300 + [Piece.landing(:rest, :straight)]
  tab = open_job(blank_job(pieces: pieces))
  expect offered(tab) == ["Just take off piece 4"]
}

test "taking off a spare piece says so if it removes the pad too" {
  pieces = down_300 + [Piece.section(:s600, 50)]
  tab = open_job(Job { ..level_job(4000, 7500, 300, 2000, 2000), pieces, groundworks: :pad(-50) })
  expect offered(tab) == ["Take off piece 4, and remove the pad"]
  accept_first_offer(tab)
  expect is_finished(tab) and not tab.is_visible("Pad level")
}

test "no piece is taken off a ramp that only has a pad to spare" {
  pieces = down_300 + [Piece.landing(:rest, :straight)]
  tab = open_job(Job { ..level_job(2000, 8500, 300, 1000, 1000), pieces, groundworks: :pad(-50) })
  tab.click("1:20")
  expect offered(tab) == ["Just remove the pad"]
}

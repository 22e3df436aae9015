import test_tabs { css }
import ../helpers {
  accept_first_offer, accept_offer, across_a_slope, checks_that, enter, headline, is_finished,
  offered, open_job, open_plan, piece_names, short_ramp,
}
import ../rules/helpers as yards { blank_job, down_300, down_the_slope, level_job, steep_job }
import ../rules/job { Job }
import ../rules/stock { catalogue }

with test_tabs

test "a finish does what its card says" {
  tab = open_plan()
  expect offered(tab) == ["Add 4 pieces, 5.7 m", "Add 4 pieces, 6.6 m", "Add 6 pieces, 8.1 m"]
  expect tab.texts(css(".offer:first-of-type small"))
    == ["1:12 at steepest", "Then 7.2 m to the gate"]
  expect tab.texts(css(".offer .merits")) == ["Shortest Fewest turns", "", "Nearest the gate"]
  expect tab.count(css(".offer:first-of-type .added")) == 4

  // It ends at (7500, 5100), where the ground is at −102, so 329 remains after the first 200.
  accept_first_offer(tab)
  expect [2, 3, 5, 6].map(number => tab.value("Drop of piece {number}"))
    == ["200", "47", "188", "94"]
  expect headline(tab) == "0 mm left to drop" and checks_that(tab, "passes").size == 8
  expect tab.texts(css(".done p"))
    == ["9.6 m of ramp, 1:12 at steepest. Then it's about 7.2 m to the gate."]
  expect offered(tab) == []

  tab.click("Undo")
  expect piece_names(tab).size == 2 and offered(tab).size == 3
}

test "with no doorstep, a landing alone is offered" {
  tab = open_job(blank_job(step: 0))
  expect offered(tab)[0] == "Add 1 piece, 1.2 m"
  expect tab.texts(css(".offer:first-of-type small")) == ["all level", "Then 5.6 m to the gate"]
}

test "finishes follow the chosen slope" {
  tab = open_plan()
  tab.click("Clear")
  tab.click("1:15")
  accept_first_offer(tab)
  slopes = tab.texts(css(".pieces small")).map(text => text.trim()[2..].to_float() else 0.0)
  expect not slopes.is_empty() and slopes.all(ratio => ratio >= 15.0)
}

test "a finish says so if it takes a piece off" {
  tab = open_plan()
  tab.click("Rest landing, turn left")
  expect not offered(tab).is_empty()
  expect tab.texts(css(".offer:first-of-type .warning")) == ["Takes off piece 3 first"]
}

test "a longer finish that takes nothing off is offered too, and says that it keeps most" {
  var job = level_job(8000, 9000, 400, 4000, 4000)
  job.pieces = [:landing(:rest, :straight), :section(:s1200, 40)]
  job.stock.counts[:leg(:short)] = 0
  tab = open_job(job)
  expect offered(tab)[0] == "Add 3 pieces, 4.8 m" and offered(tab)[2] == "Add 4 pieces, 6.3 m"
  expect tab.texts(css(".offer:first-of-type .warning")) == ["Takes off piece 2 first"]
  expect tab.count(css(".offer:nth-of-type(3) .warning")) == 0
    and tab.has_text(css(".offer:nth-of-type(3) .merits"), "Keeps most of yours")
}

test "a ramp that's only a little out has its legs reset" {
  tab = open_plan()
  accept_first_offer(tab)
  parts = piece_names(tab).size
  enter(tab, "Drop of piece 6", "50")
  expect headline(tab) == "44 mm left to drop" and offered(tab) == ["Just reset the legs"]
  accept_first_offer(tab)
  expect headline(tab) == "0 mm left to drop" and piece_names(tab).size == parts
}

test "resetting the legs can do away with a pad" {
  pieces = down_300[..2] + [Piece.section(:s1200, 50)]
  tab = open_job(blank_job(pieces: pieces).with_pad(20))
  expect offered(tab) == ["Reset the legs, and remove the pad"]
  expect tab.texts(css(".offer .warning")) == ["Removes your pad"]

  accept_first_offer(tab)
  expect [2, 3].map(number => tab.value("Drop of piece {number}")) == ["200", "100"]
  expect is_finished(tab) and tab.is_visible("Lay a pad")
}

test "resetting the legs can bring a ramp down to a new pad" {
  tab = open_job(Job { ..steep_job(), pieces: down_the_slope.map(piece => piece.with_drop(100)) })
  expect offered(tab)[1] == "Reset the legs, and lay a pad"
  expect tab.texts(css(".offer:nth-of-type(2) small"))[2..5]
    == ["Pad at −300, and a laid path", "Deepest dig 102 mm", "Highest fill 150 mm"]

  accept_offer(tab, 2)
  expect [2, 3].map(number => tab.value("Drop of piece {number}")) == ["200", "200"]
}

test "when stock is what's lacking, ordering what the page says makes a finish possible" {
  tab = open_plan()
  tab.click("Depot")
  enter(tab, "Medium legs in stock", "1")
  expect offered(tab) == [] and tab.texts(css(".no-finish li")) == ["3 × Medium leg"]
  enter(tab, "Medium legs in stock", "4")
  expect not offered(tab).is_empty()
}

test "an order lists each part that's lacking" {
  var job = blank_job()
  for part in catalogue {
    if part is :landing(_) | :leg(:medium) { job.stock.counts[part] = 0 }
  }

  tab = open_job(job)
  expect offered(tab) == []
  expect tab.texts(css(".no-finish li")) == ["1 × Rest landing", "4 × Medium leg"]
}

test "a ramp that misses the lip by a millimetre isn't finished, and no stock would help it" {
  tab = open_job(Job { ..level_job(3000, 7500, 315, 1500, 1500), pieces: down_300 })
  expect is_finished(tab)

  tab.click("Survey")
  enter(tab, "Doorstep height", "316")
  expect not is_finished(tab) and offered(tab) == []
  expect tab.has_text(css(".no-finish"), "The search ran to its end.")
    and tab.has_text(css(".no-finish"), "Nothing was found with more stock either.")
}

test "no landing is ordered when the one on the shelf would do" {
  var job = blank_job(step: 200)
  for part in catalogue {
    if part is not :leg(_) {
      job.stock.counts[part] = if part == :landing(:large) { 1 } else { 0 }
    }
  }

  tab = open_job(job)
  expect offered(tab) == [] and tab.texts(css(".no-finish li")) == ["1 × 2400 section"]
  tab.click("Depot")
  enter(tab, "2400 sections in stock", "1")
  expect offered(tab).first() == "Add 2 pieces, 4.2 m"
}

test "with no short legs, a 6 m ramp is offered that steps over their heights" {
  (width, middle) = each((3000, 1500), (8000, 4000))
  var job = level_job(width, 9000, 400, middle, middle)
  job.stock.counts[:leg(:short)] = 0
  tab = open_job(job)
  expect offered(tab).first() == "Add 4 pieces, 6 m" and tab.count(css(".no-finish")) == 0

  accept_first_offer(tab)
  expect [2, 3, 4].map(number => tab.value("Drop of piece {number}")) == ["100", "200", "100"]
  expect checks_that(tab, "passes").size == 8
}

test "a piece that a finish would put straight back is counted as kept" {
  job = Job { ..level_job(5500, 7000, 700, 4500, 2000), pieces: [:landing(:rest, :straight)] }
  tab = open_job(job)
  expect offered(tab) == ["Add 9 pieces, 14.4 m"] and tab.count(css(".offer .warning")) == 0
  expect tab.count(css(".offer .added")) == 9

  tab.click("Plan")
  tab.hover(css(".offer"))
  expect tab.texts(css(".plan .ghost .number")) == List.filled_by(9, i => "{i + 2}")
}

test "spare pieces are just taken off, whatever slope is chosen" {
  (spare, card) = each((1, "Just take off piece 4"), (2, "Just take off pieces 4 to 5"))
  extras: List<Piece> = [:section(:s600, 50), :landing(:turning, :left)]
  tab = open_job(Job {
    ..level_job(4000, 7500, 300, 2000, 2000),
    pieces: down_300 + extras[..spare],
  })

  tab.click(each("1:12", "1:15"))
  expect offered(tab) == [card] and tab.has_text(css(".offer"), "Nothing is added")
  expect tab.count(css(".offer .added")) == 0

  accept_first_offer(tab)
  expect piece_names(tab).size == 3
  expect [2, 3].map(number => tab.value("Drop of piece {number}")) == ["200", "100"]
  expect is_finished(tab) and tab.has_text(css(".done"), "4.8 m of ramp")
}

test "a spare landing isn't swapped for a piece that isn't needed" {
  pieces = down_300 + [Piece.landing(:rest, :straight)]
  tab = open_job(blank_job(pieces: pieces))
  expect offered(tab) == ["Just take off piece 4"]
}

test "taking off a spare piece says so if it removes the pad too" {
  pieces = down_300 + [Piece.section(:s600, 50)]
  tab = open_job(Job { ..level_job(4000, 7500, 300, 2000, 2000), pieces, groundworks: :pad(-50) })
  expect offered(tab) == ["Take off piece 4, and remove the pad"]
  accept_first_offer(tab)
  expect is_finished(tab) and not tab.is_visible("Pad level")
}

test "no piece is taken off a ramp that only has a pad to spare" {
  pieces = down_300 + [Piece.landing(:rest, :straight)]
  tab = open_job(Job { ..level_job(2000, 8500, 300, 1000, 1000), pieces, groundworks: :pad(-50) })
  tab.click("1:20")
  expect offered(tab) == ["Just remove the pad"]
}

test "a steep yard is told to try groundworks, and is then offered a finish at once" {
  var job = steep_job()
  job.groundworks = :off
  tab = open_job(job)
  expect offered(tab) == [] and tab.has_text(css(".no-finish"), "allow groundworks")

  tab.click("Survey")
  tab.click("Allow groundworks")
  expect offered(tab).size == 3 and tab.has_text(css(".offer:first-of-type"), "Least earth")
  accept_first_offer(tab)
  tab.click("Build")
  expect is_finished(tab) and headline(tab) == "0 mm left to drop" and tab.is_visible("Pad level")
  tab.click("Undo")
  expect tab.is_visible("Lay a pad")
}

test "groundworks are suggested too when the search stopped early" {
  tab = open_job(level_job(6000, 6000, 700, 3000, 3000))
  expect offered(tab) == [] and tab.is_visible("Keep looking")
  expect tab.has_text(css(".no-finish"), "allow groundworks")
}

test "the page says so if no path can end at the gate" {
  var job = steep_job()
  reason = match each(0..3) {
    0 => {
      job.survey.gate.fence = :right
      "The ground across the gate misses a level path by 27 mm, and the largest lip is 15 mm."
    }
    1 => {
      job.limits.deepest_dig = 53
      "A path needs 54 mm of dig just inside the gate, and the limit is 53 mm."
    }
    else => {
      for edit level in job.survey.ground.levels { level = -level }
      job.limits.highest_fill = 53
      "A path needs 54 mm of fill just inside the gate, and the limit is 53 mm."
    }
  }

  tab = open_job(job)
  expect offered(tab) == [] and tab.texts(css(".no-finish .groundworks")) == [reason]
  expect tab.has_text(css(".no-finish"), "ran to its end")
}

test "a card gives the dig, the fill and the earth, and says if it replaces her pad" {
  (pad, title, warnings) =
    each((none, "Just lay a pad", 0), (some(-360), "Just change the pad's level", 1))
  tab = open_job(across_a_slope().with_pad(pad))
  place = offered(tab).find(title) else panic("a pad is all that it needs")
  card = ".offer:nth-of-type({place + 1})"
  expect tab.texts(css("{card} small"))[2..] == [
    "Pad at −300, and a laid path",
    "Deepest dig 102 mm",
    "Highest fill 150 mm",
    "Moves 0.5 m³ of earth",
  ]
  expect tab.count(css("{card} .warning", text: "Replaces your pad")) == warnings
  tab.click(css(card))
  expect is_finished(tab) and tab.value("Pad level") == "-300"
}

test "a finish that needs no pad says that it removes hers, and does" {
  tab = open_job(short_ramp(:pad(50)))
  expect not offered(tab).is_empty()
  expect tab.texts(css(".offer:first-of-type .warning")) == ["Removes your pad"]
  accept_first_offer(tab)
  expect is_finished(tab) and tab.is_visible("Lay a pad")
}

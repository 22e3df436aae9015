import ./helpers { from_house }

// A pad that begins this far from the house, and a straight path that falls to 0 at 7100.
fn pad_and_path(foot: Int, level: Int) -> List<Slab> {
  pad = Slab { entry: from_house(foot), width: 1500, run: 1500, start: level, end: level }
  entry = from_house(foot + 300)
  [pad, Slab { entry, width: 900, lead: 1200, run: 5600 - foot, trail: 900, start: level, end: 0 }]
}

test "ground that's under both the pad and the path is counted once" {
  earth = Earth.under(Ground { width: 2000, depth: 8000, levels: [0; 9] }, pad_and_path(3600, 100))
  paved = 1500 * 1500 + 900 * 2900
  expect earth == Earth { highest_fill: 100, paved, filled: 1500 * 1500 * 100 + 900 * 2000 * 50 }
}

test "the deepest dig may be on a crest between the corners, and dig isn't set against fill" {
  ground = Ground { width: 2000, depth: 8000, levels: [0, 0, 0, 240, 240, 240, 0, 0, 0] }
  earth = Earth.under(ground, pad_and_path(2400, 160))
  expect (earth.deepest_dig, earth.highest_fill) == (85, 16)

  // The pad's first 267 is filled. It has 68 litres of dig, and the path has 7, 194 and 22.
  expect (earth.dug / 1_000_000, earth.filled) == (291, 3_200_000)
}

test "a depth is rounded once, and isn't the gap between two rounded levels" {
  ground = Ground { width: 2000, depth: 8000, levels: [0, 0, 0, 0, 0, 0, 2, 2, 2] }
  path = pad_and_path(3600, 100)[1]

  // The ground is at 0.556, and the path at 99.4.
  point = Point { x: 1000, y: 5112 }
  expect (ground.level_at(point), path.level_at(point), path.dig_at(ground, point)) == (1, 99, -99)
}

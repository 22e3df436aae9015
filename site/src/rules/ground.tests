const hollow = Ground {
  width: 8000,
  depth: 6000,
  levels: [0, 0, 80, -90, -300, -90, -120, -120, -120],
}

fn level(x: Int, y: Int) -> Int { hollow.level_at(Point { x, y }) }

test "the ground changes evenly between the pegs" {
  expect level(4000, 3000) == -300
  expect level(4000, 1000) == -100
  expect level(7000, 0) == 60

  // Halfway between four pegs, it's their average: (0 + 80 - 300 - 90) / 4 is -77.5.
  expect level(6000, 1500) == -77
}

test "beyond a fence, the level is that at the fence" {
  expect level(9000, 0) == 80
  expect level(-1, 7000) == -120
}

test "a hollow is steep even if the edges of the area are level with each other" {
  valley = Ground { ..hollow, levels: [0, -210, 0, 0, -210, 0, 0, -210, 0] }
  expect valley.is_gentle(valley.area(), 19)
  expect not valley.is_gentle(valley.area(), 20)
}

test "a bank only counts against an area that reaches on to it" {
  bank = Ground { ..hollow, levels: [0, 0, 0, 0, 0, 0, -600, -600, -600] }
  terrace = Area { left: 1000, near: 1000, right: 2000, far: 3000 }
  expect bank.is_gentle(terrace, 100)
  expect not bank.is_gentle(Area { ..terrace, far: 3001 }, 6)
}

test "ground that's exactly at the limit is gentle, wherever it's measured" (near: u8, length: u8) {
  even = Ground { width: 4000, depth: 4000, levels: [0, 0, 0, -100, -100, -100, -200, -200, -200] }
  area = Area { left: 0, near: 1900 + Int(near), right: 900, far: 1901 + Int(near) + Int(length) }
  expect even.is_gentle(area, 20)
  expect not even.is_gentle(area, 21)
}

test "ground is judged down its line of fall, whichever way that runs" {
  // It falls 30 in 1000 along the house and 40 in 1000 away from it, which makes 50 in 1000.
  tilted = Ground {
    width: 2000,
    depth: 2000,
    levels: [0, -30, -60, -40, -70, -100, -80, -110, -140],
  }

  expect tilted.is_gentle(tilted.area(), 20)
  expect not tilted.is_gentle(tilted.area(), 21)
}

test "the steepest ground that can be entered is refused without overflowing" {
  cliffs = Ground {
    width: 30_000,
    depth: 30_000,
    levels: [5000, -5000, 5000, -5000, 5000, -5000, 5000, -5000, 5000],
  }

  expect not cliffs.is_gentle(cliffs.area(), 100)
}

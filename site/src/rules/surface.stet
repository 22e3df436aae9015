// What the ground is, with nothing rounded. These definitions never run, and share nothing with the
// code in ground.stet, which is proved to agree with them.
import ./geometry { Area }
import ./ground { Ground }

// A quarter of the yard: where its edges are, and the level at the peg in each corner.
pub spec data Quarter {
  left: Int,
  right: Int,
  near: Int,
  far: Int,
  near_left: Int,
  near_right: Int,
  far_left: Int,
  far_right: Int,
}

// Columns count from the left fence, and rows from the house.
pub spec fn quarter(ground: Ground, column: Int, row: Int) -> Quarter {
  require 0 <= column < 2 and 0 <= row < 2

  Quarter {
    left: ground.width * column / 2,
    right: ground.width * (column + 1) / 2,
    near: ground.depth * row / 2,
    far: ground.depth * (row + 1) / 2,
    near_left: ground.levels[3 * row + column],
    near_right: ground.levels[3 * row + column + 1],
    far_left: ground.levels[3 * (row + 1) + column],
    far_right: ground.levels[3 * (row + 1) + column + 1],
  }
}

pub spec fn Quarter.size(self) -> Int { (@right - @left) * (@far - @near) }

pub spec fn Quarter.has(self, x: Int, y: Int) -> Bool {
  @left <= x <= @right and @near <= y <= @far
}

// The level at a point, multiplied by the quarter's size. Each peg counts for as much as the
// rectangle between the point and the opposite peg.
pub spec fn Quarter.height(self, x: Int, y: Int) -> Int {
  @near_left * (@right - x) * (@far - y)
    + @near_right * (x - @left) * (@far - y)
    + @far_left * (@right - x) * (y - @near)
    + @far_right * (x - @left) * (y - @near)
}

// Half a millimetre is rounded up.
pub spec fn Quarter.rounds_to(self, x: Int, y: Int, level: Int) -> Bool {
  opaque
  -@size() < 2 * (level * @size() - @height(x, y)) <= @size()
}

// This is the ground's level at a point of the yard, to the nearest millimetre.
pub spec fn is_level_at(ground: Ground, x: Int, y: Int, level: Int) -> Bool {
  opaque
  every column in 0..2 {
    every row in 0..2 {
      if quarter(ground, column, row).has(x, y) {
        quarter(ground, column, row).rounds_to(x, y, level)
      }
    }
  }
}

// This is the level in units of which a millimetre has so many `parts`, rounded down.
pub spec fn Quarter.floors_to(self, x: Int, y: Int, parts: Int, level: Int) -> Bool {
  opaque
  0 <= @height(x, y) * parts - level * @size() < @size()
}

pub spec fn is_fine_level_at(ground: Ground, x: Int, y: Int, parts: Int, level: Int) -> Bool {
  opaque
  every column in 0..2 {
    every row in 0..2 {
      if quarter(ground, column, row).has(x, y) {
        quarter(ground, column, row).floors_to(x, y, parts, level)
      }
    }
  }
}

// The rise in a millimetre along the house and in one away from it give, by Pythagoras, the rise in
// a millimetre up the line of fall.
pub spec fn Quarter.is_gentle_at(self, x: Int, y: Int, ratio: Int) -> Bool {
  opaque
  across = (@height(x + 1, y) - @height(x, y)) * ratio
  out = (@height(x, y + 1) - @height(x, y)) * ratio
  across * across + out * out <= @size() * @size()
}

// An area that only touches the quarter along an edge has no ground in it.
pub spec fn Quarter.is_gentle_over(self, area: Area, ratio: Int) -> Bool {
  opaque
  if area.left < @right and @left < area.right and area.near < @far and @near < area.far {
    every x in max(area.left, @left)..=min(area.right, @right) {
      every y in max(area.near, @near)..=min(area.far, @far) { @is_gentle_at(x, y, ratio) }
    }
  } else {
    true
  }
}

// No point of an area is steeper than 1 in `ratio`, in any direction.
pub spec fn is_nowhere_steep(ground: Ground, area: Area, ratio: Int) -> Bool {
  opaque
  every column in 0..2 {
    every row in 0..2 { quarter(ground, column, row).is_gentle_over(area, ratio) }
  }
}

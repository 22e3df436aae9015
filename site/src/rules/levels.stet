// A choice of levels, from `low` to `high`.
pub data Levels { low: Int, high: Int }

pub fn Levels.only(level: Int) -> Levels { Levels { low: level, high: level } }

pub fn Levels.nearest(self, level: Int) -> Int { level.clamp(@low, @high) }

pub fn common(a: Levels, b: Levels) -> Levels? {
  (low, high) = (max(a.low, b.low), min(a.high, b.high))
  if low <= high { Levels { low, high } } else { none }
}

// The same levels in as few ranges as can be, from the lowest.
pub fn merged(ranges: [Levels]) -> List<Levels> {
  var fewer = List<Levels>()
  for range in ranges.sorted_by(it => it.low) {
    if fewer.last() is some(last) and range.low <= last.high + 1 {
      fewer[fewer.size - 1].high = max(last.high, range.high)
    } else {
      fewer.push(range)
    }
  }

  fewer
}

expect merged([Levels.only(9), Levels.only(7), Levels { low: 1, high: 6 }, Levels.only(3)])
  == [Levels { low: 1, high: 7 }, Levels.only(9)]

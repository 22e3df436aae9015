// A choice of levels, from `low` to `high`.
pub data Levels { low: Int, high: Int }

pub fn Levels.only(level: Int) -> Levels { Levels { low: level, high: level } }

pub fn Levels.nearest(self, level: Int) -> Int { level.clamp(@low, @high) }

pub fn common(a: Levels, b: Levels) -> Levels? {
  (low, high) = (max(a.low, b.low), min(a.high, b.high))
  if low <= high { Levels { low, high } } else { none }
}

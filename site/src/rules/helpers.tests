// A yard that's easy to work out by hand, for the tests of the rules.
import ./ground { Ground }
import ./job { Job }
import ./limits { Limits }
import ./stock { Stock }
import ./survey { Door, Gate, Survey }

// It's 10 m square, and falls 1 in 50 toward the street. The door is 4 m from the left fence.
pub fn falling_yard(step: Int = 300) -> Survey {
  Survey {
    ground: Ground {
      width: 10_000,
      depth: 10_000,
      levels: [0, 0, 0, -100, -100, -100, -200, -200, -200],
    },
    door: Door { step, centre: 4000, width: 900, swing: :inward, hinge: :left },
    gate: Gate { fence: :street, centre: 8000, width: 1000, swing: :inward },
  }
}

pub fn falling_job(step: Int = 300) -> Job {
  Job { survey: falling_yard(step: step), limits: Limits.usual(), stock: Stock.usual() }
}

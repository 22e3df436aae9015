// Yards to start from.
import ./rules/ground { Ground }
import ./rules/job { Job }
import ./rules/limits { Limits }
import ./rules/stock { Stock }
import ./rules/survey { Door, Gate, Obstacle, Survey }

// What the first visit shows: a ramp that has been begun, and needs finishing.
pub fn first_job() -> Job {
  Job {
    address: "14 Larch Road",
    survey: larch_road(),
    limits: Limits.usual(),
    stock: Stock.usual(),
    pieces: [:landing(:turning, :right), :section(:s2400, 200)],
  }
}

fn larch_road() -> Survey {
  Survey {
    ground: Ground {
      width: 9000,
      depth: 8000,
      levels: [20, 0, -20, -40, -70, -90, -110, -130, -160],
    },
    door: Door { step: 420, centre: 3000, width: 900, swing: :inward, hinge: :left },
    gate: Gate { fence: :street, centre: 2000, width: 1000, swing: :inward },
    obstacles: [
      Obstacle { name: "Bins", left: 100, near: 200, width: 800, depth: 1400 },
      Obstacle { name: "Rose bed", left: 4600, near: 7000, width: 4200, depth: 800 },
    ],
  }
}

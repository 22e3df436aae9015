// Yards to start from.
import ./rules/ground { Ground }
import ./rules/job { Job }
import ./rules/limits { Limits }
import ./rules/stock { Stock }
import ./rules/survey { Door, Gate, Obstacle, Survey }

pub table Example | address: Str    | title: Str {
  blank           | ""              | "A blank survey"
  larch_road      | "14 Larch Road" | "Example: a yard that falls to the street"
  mill_lane       | "3 Mill Lane"   | "Example: a high step and an outward door"
  hill_view       | "27 Hill View"  | "Example: a yard that rises to a side gate"
}

pub table survey_of(example: Example) -> Survey {
  :blank      => blank()
  :larch_road => larch_road()
  :mill_lane  => mill_lane()
  :hill_view  => hill_view()
}

// What the first visit shows: a ramp that has been begun, and needs finishing.
pub fn first_job() -> Job {
  Job {
    address: Example.larch_road.address,
    survey: larch_road(),
    limits: Limits.usual(),
    stock: Stock.usual(),
    pieces: [:landing(:turning, :right), :section(:s2400, 200)],
  }
}

fn larch_road() -> Survey {
  Survey {
    ground: Ground {
      width: 9000,
      depth: 8000,
      levels: [20, 0, -20, -40, -70, -90, -110, -130, -160],
    },
    door: Door { step: 420, centre: 3000, width: 900, swing: :inward, hinge: :left },
    gate: Gate { fence: :street, centre: 2000, width: 1000, swing: :inward },
    obstacles: [
      Obstacle { name: "Bins", left: 100, near: 200, width: 800, depth: 1400 },
      Obstacle { name: "Rose bed", left: 4600, near: 7000, width: 4200, depth: 800 },
    ],
  }
}

fn mill_lane() -> Survey {
  Survey {
    ground: Ground {
      width: 11_000,
      depth: 9000,
      levels: [0, 0, 10, -60, -50, -30, -140, -110, -70],
    },
    door: Door { step: 760, centre: 8500, width: 900, swing: :outward, hinge: :right },
    gate: Gate { fence: :street, centre: 9000, width: 1100, swing: :inward },
    obstacles: [
      Obstacle { name: "Shed", left: 200, near: 6600, width: 2400, depth: 2200 },
      Obstacle { name: "Drain", left: 6200, near: 200, width: 700, depth: 600 },
    ],
  }
}

fn hill_view() -> Survey {
  Survey {
    ground: Ground { width: 7000, depth: 9500, levels: [0, 0, -20, 130, 110, 80, 330, 300, 250] },
    door: Door { step: 480, centre: 2200, width: 850, swing: :inward, hinge: :right },
    gate: Gate { fence: :right, centre: 8000, width: 1000, swing: :outward },
    obstacles: [Obstacle { name: "Pond", left: 3800, near: 2800, width: 2200, depth: 1800 }],
  }
}

fn blank() -> Survey {
  Survey {
    ground: Ground { width: 8000, depth: 8000, levels: [0; 9] },
    door: Door { step: 300, centre: 4000, width: 900, swing: :inward, hinge: :left },
    gate: Gate { fence: :street, centre: 4000, width: 1000, swing: :inward },
  }
}

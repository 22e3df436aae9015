// The council's limits. Sizes are in millimetres, and a ratio of 12 is a slope of 1 in 12.
import json { Json }

pub const max_bands = 4

pub type Ratio = Int where 4 <= it <= 100, "Enter a whole number from 4 to 100."
pub type FlightLength = Int where 600 <= it <= 15_000, "Enter from 600 to 15000 mm."
pub type FlightDrop = Int where 50 <= it <= 2000, "Enter from 50 to 2000 mm."
pub type Clearance = Int where 600 <= it <= 3000, "Enter from 600 to 3000 mm."
pub type PathWidth = Int where 600 <= it <= 1200, "Enter from 600 to 1200 mm."
pub type Lip = Int where 0 <= it <= 25, "Enter from 0 to 25 mm."
pub type EarthDepth = Int where 0 <= it <= 600, "Enter from 0 to 600 mm."

// A flight is a run of sections between landings. One that's no longer than `longest` may be as
// steep as 1 in `ratio`.
pub data Band { ratio: Ratio, longest: FlightLength }

pub data Limits {
  bands: List<Band>,
  flight_drop: FlightDrop,
  landing_length: Clearance,
  turning_circle: Clearance,
  // These are for the ground, from the foot of the ramp to the gate.
  ground_ratio: Ratio,
  path_width: PathWidth,
  // How far any part of the foot may be above or below the ground.
  lip: Lip,
  // These are for a pad and its path.
  deepest_dig: EarthDepth = 300,
  highest_fill: EarthDepth = 300,
} where 1 <= bands.size <= max_bands

pub Limits is Json

// A starting point, which the surveyor replaces with her own council's figures.
pub fn Limits.usual() -> Limits {
  Limits {
    bands: [Band { ratio: 12, longest: 5000 }, Band { ratio: 15, longest: 10_000 }],
    flight_drop: 500,
    landing_length: 1200,
    turning_circle: 1500,
    ground_ratio: 20,
    path_width: 900,
    lip: 15,
  }
}

// The steepest slope that's allowed for a flight of this length, or none if it's too long for any.
// The bands may be in any order.
pub fn Limits.steepest_for(self, length: Int) -> Ratio? {
  claim (result is none) == @bands.all(band => band.longest < length)
  claim if result is some(ratio) {
    (any band in @bands { band.longest >= length and band.ratio == ratio })
      and (every band in @bands { band.longest < length or band.ratio >= ratio })
  }

  @bands.filter(band => band.longest >= length).min_by(band => band.ratio)?.ratio
}

pub fn Limits.longest_flight(self) -> Int {
  @bands.map(band => band.longest).max() else panic("there's always a band")
}

// The slopes to choose among for new sections, from the steepest that any band allows.
pub fn Limits.slope_choices(self) -> List<Ratio> {
  steepest = @steepest_for(0) else panic("there's always a band")
  gentler: List<Ratio> = [12, 15, 20, 25]
  [steepest] + gentler.filter(ratio => ratio > steepest)
}

test "a flight gets the steepest band that it's short enough for, in whatever order they're entered" {
  var limits = Limits.usual()
  for _ in 0..2 {
    expect [5000, 5001, 10_000, 10_001].map(length => limits.steepest_for(length))
      == [12, 15, 15, none]
    limits.bands.reverse()
  }
}

// What the surveyor measures on site, and where she starts the ramp, in millimetres.
import ./geometry { Area, Point, Pose }
import ./ground { Ground }
import ./places { along_from_gate, in_from_gate, is_in }
import ./surface { is_level_at }

pub type Distance = Int where 0 <= it <= 30_000, "Enter from 0 to 30000 mm."
pub type Extent = Int where 100 <= it <= 30_000, "Enter from 100 to 30000 mm."
pub type StepHeight = Int where 0 <= it <= 2000, "Enter from 0 to 2000 mm."
pub type DoorWidth = Int where 600 <= it <= 1200, "Enter from 600 to 1200 mm."
pub type GateWidth = Int where 600 <= it <= 4000, "Enter from 600 to 4000 mm."
pub type Shift = Int where -600 <= it <= 600, "Enter from -600 to 600 mm."

pub type Swing = inward | outward
pub type Hinge = left | right

// `step` is the height of the threshold above the ground at the middle of the door, and `centre` is
// measured from the left fence. An outward door swings over the ramp.
pub data Door { step: StepHeight, centre: Distance, width: DoorWidth, swing: Swing, hinge: Hinge }

pub type Fence = left | street | right

// `centre` is measured from the left fence if the gate is on the street, and otherwise from the
// house. An inward gate swings into the yard.
pub data Gate { fence: Fence, centre: Distance, width: GateWidth, swing: Swing }

// Something that can't be built over, such as a drain cover. `left` and `near` are its distances
// from the left fence and from the house.
pub data Obstacle { name: Text, left: Distance, near: Distance, width: Extent, depth: Extent }

// `shift` is how far the middle of the first piece is to the right of the middle of the door. It's
// chosen and not measured, but it's kept here so that no ramp can be laid out without it.
pub data Survey {
  ground: Ground,
  door: Door,
  gate: Gate,
  obstacles: List<Obstacle> = [],
  shift: Shift = 0,
}

// The middle of the threshold, facing out.
pub fn Door.pose(self) -> Pose {
  Pose { at: Point { x: @centre, y: 0 }, heading: :streetward }
}

// How far the door reaches over the top landing as it opens.
pub fn Door.reach(self) -> Int {
  if @swing == :outward { @width } else { 0 }
}

// How far a landing of this width can be shifted either way, and still span the doorway.
pub fn Door.furthest_shift(self, landing_width: Int) -> Int { (landing_width - @width) / 2 }

pub fn Obstacle.area(self) -> Area {
  claim every point: Point {
    is_in(result, point) == (0 <= point.x - @left <= @width and 0 <= point.y - @near <= @depth)
  }

  Area { left: @left, near: @near, right: @left + @width, far: @near + @depth }
}

// Where the first piece snaps on to the wall, facing out.
pub fn Survey.ramp_start(self) -> Pose {
  claim result.at.x == @door.centre + @shift and result.at.y == 0 and result.heading == :streetward

  Pose { ..@door.pose(), at: @door.pose().offset(0, right: @shift) }
}

// The level of the threshold, which the ramp starts at whatever its shift.
pub fn Survey.threshold(self) -> Int {
  claim is_level_at(@ground, @door.centre, 0, result - @door.step)

  @ground.level_at(@door.pose().at) + @door.step
}

// The middle of the gateway, facing into the yard.
pub fn Survey.gate_pose(self) -> Pose {
  match @gate.fence {
    :left => Pose { at: Point { x: 0, y: @gate.centre }, heading: :rightward }
    :right => Pose { at: Point { x: @ground.width, y: @gate.centre }, heading: :leftward }
    :street => Pose { at: Point { x: @gate.centre, y: @ground.depth }, heading: :houseward }
  }
}

// The natural level at the middle of the gate, which is where a laid path ends.
pub fn Survey.gate_level(self) -> Int { @ground.level_at(@gate_pose().at) }

// The square that the gate sweeps as it opens, if that's inside the yard.
pub fn Survey.gate_sweep(self) -> Area? {
  claim (result is not none) == (@gate.swing == :inward)
  claim if result is some(sweep) {
    every point: Point {
      is_in(sweep, point)
        == (0 <= in_from_gate(self, point) <= @gate.width
          and 2 * along_from_gate(self, point).abs() <= @gate.width + 1)
    }
  }

  if @gate.swing == :outward { return none }
  @gate_pose().area_ahead(@gate.width, @gate.width)
}

// The ways in which a ramp can be wrong. A piece is named by its position in the ramp, from 0.
import ./path { Hitch }
import ./stock { Part }

// The sections from `from` up to, but not including, `to`.
pub data Flight { from: Size, to: Size }

pub type Fault =
  | too_steep(piece: Size, steepest: Int)
  | flight_too_long(flight: Flight, length: Int)
  | flight_drops_too_far(flight: Flight, drop: Int)
  | no_top_landing
  | doorway_uncovered(gap: Int)
  | landing_too_short(piece: Size, level: Int)
  | landing_too_narrow(piece: Size, width: Int)
  | last_landing_too_short(piece: Size, level: Int)
  | door_swings_over(piece: Size, level: Int, needed: Int)
  | no_room_to_turn(piece: Size, room: Int)
  | short_of(part: Part, needed: Int)
  | leg_too_tall(piece: Size, height: Int)
  | outside_yard(piece: Size)
  | hits_obstacle(piece: Size, obstacle: Size)
  | crosses(piece: Size, earlier: Size)
  | blocks_gate(piece: Size)
  | in_the_ground(piece: Size, depth: Int)
  | lip_at_foot(height: Int)
  | no_room_at_foot
  | steep_at_foot
  | no_way_to_gate
  | pad_dug_too_deep(depth: Int)
  | pad_filled_too_high(height: Int)
  | no_path(hitch: Hitch)
  | door_off_wall
  | shifted_too_far(furthest: Int)
  | gate_off_fence
  | gate_too_narrow
  | gate_obstructed
  | steep_at_gate
  | lip_at_gate(height: Int)
  | gate_dug_too_deep(depth: Int)
  | gate_filled_too_high(height: Int)

// Whether carrying the ramp on to somewhere else might put this right.
pub fn Fault.is_about_the_ending(self) -> Bool {
  self is :last_landing_too_short(_, _)
    | :lip_at_foot(_)
    | :no_room_at_foot
    | :steep_at_foot
    | :no_way_to_gate
    | :pad_dug_too_deep(_)
    | :pad_filled_too_high(_)
    | :no_path(_)
}

// Whether other sections and drops, between the same landings, might put this right.
pub fn Fault.is_about_heights(self) -> Bool {
  self is :short_of(:leg(_), _) | :leg_too_tall(_, _) | :in_the_ground(_, _)
}

// Whether this is the fault of the piece at `index`.
pub fn Fault.blames(self, index: Size) -> Bool {
  match self {
    :flight_too_long(flight, _) | :flight_drops_too_far(flight, _) =>
      flight.from <= index < flight.to
    :too_steep(piece, _) | :landing_too_short(piece, _) | :door_swings_over(piece, _, _) =>
      piece == index
    :landing_too_narrow(piece, _) | :last_landing_too_short(piece, _) => piece == index
    :no_room_to_turn(piece, _) | :leg_too_tall(piece, _) | :outside_yard(piece) => piece == index
    :hits_obstacle(piece, _)
      | :crosses(piece, _)
      | :blocks_gate(piece)
      | :in_the_ground(piece, _) => piece == index
    :no_top_landing | :doorway_uncovered(_) => index == 0
    else => false
  }
}

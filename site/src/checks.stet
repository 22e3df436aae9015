// Sorts a review's faults under the headings that the surveyor sees, and says each in a sentence.
import ./rules/fault { Fault, Flight }
import ./rules/job { Job }
import ./rules/limits { Limits }
import ./rules/path { Hitch }
import ./rules/review { Review }
import ./words { mm }

pub table Check | label: Str {
  slopes        | "Slopes"
  landings      | "Landings"
  door          | "Door swing"
  turning       | "Turning room"
  yard          | "Fits the yard"
  stock         | "In stock"
  foot          | "Meets the ground"
  gate          | "Way to the gate"
}

pub table Outcome | label: Str {
  passes          | "passes"
  broken          | "fails"
  waiting         | "not yet"
}

fn check_for(fault: Fault) -> Check {
  match fault {
    :too_steep(_, _) | :flight_too_long(_, _) | :flight_drops_too_far(_, _) => :slopes
    :no_top_landing | :landing_too_short(_, _) => :landings
    :landing_too_narrow(_, _) | :last_landing_too_short(_, _) => :landings
    :doorway_uncovered(_) | :shifted_too_far(_) => :landings
    :door_swings_over(_, _, _) => :door
    :no_room_to_turn(_, _) => :turning
    :outside_yard(_) | :hits_obstacle(_, _) | :crosses(_, _) | :blocks_gate(_) => :yard
    :in_the_ground(_, _) | :door_off_wall => :yard
    :short_of(_, _) | :leg_too_tall(_, _) => :stock
    :lip_at_foot(_) | :no_room_at_foot | :steep_at_foot => :foot
    :pad_dug_too_deep(_) | :pad_filled_too_high(_) => :foot
    :no_path(_) | :lip_at_gate(_) | :gate_dug_too_deep(_) | :gate_filled_too_high(_) => :gate
    :no_way_to_gate | :gate_off_fence | :gate_too_narrow | :gate_obstructed | :steep_at_gate =>
      :gate
  }
}

// A check doesn't pass until there's something for it to judge.
pub fn outcome(check: Check, reviewed: Review) -> Outcome {
  if reviewed.faults.any(fault => check_for(fault) == check) { return :broken }

  pieces = reviewed.layout.placed.map(placed => placed.piece)
  has_left_top = pieces.any(piece => piece.is_section() or piece.turn() != :straight)
  opens_on_landing =
    not reviewed.faults.any(fault => fault is :no_top_landing | :doorway_uncovered(_))
  is_judged = match check {
    :slopes => pieces.any(piece => piece.is_section())
    :landings | :door => has_left_top and opens_on_landing
    :turning | :yard | :stock => not pieces.is_empty()
    :foot | :gate => false
  }

  // If the top landing is also the last, the door's swing may be what makes it too short.
  ends_short = reviewed.faults.any(fault => fault is :last_landing_too_short(_, _))
  if check == :door and ends_short and not has_left_top { return :waiting }

  if is_judged or (reviewed.has_landed and opens_on_landing) { :passes } else { :waiting }
}

pub fn explain(fault: Fault, job: Job) -> Text {
  limits = job.limits
  match fault {
    :too_steep(at, steepest) => "{piece(at)} slopes at {words.slope(job.pieces[at])}, and the limit for a flight this long is 1:{steepest}."
    :flight_too_long(flight, length) => "{flight_name(flight)} runs for {mm(length)}, and needs a landing within {mm(limits.longest_flight())}."
    :flight_drops_too_far(flight, drop) =>
      "{flight_name(flight)} drops {mm(drop)}, and needs a landing within {mm(limits.flight_drop)}."
    :no_top_landing => "The door has to open on to a level landing."
    :doorway_uncovered(gap) =>
      "{piece(0)} leaves {mm(gap)} of the doorway with no landing outside it."
    :shifted_too_far(furthest) =>
      "No landing is wide enough to span the doorway with a shift of more than {mm(furthest)}."
    :landing_too_short(at, level) => "{piece(at)} gives {mm(level)} of level deck, and a landing needs {mm(limits.landing_length)}."
    :landing_too_narrow(at, width) => "{piece(at)} gives {mm(width)} of level deck in line with the flight below it, and a landing needs {mm(limits.landing_length)}."
    :last_landing_too_short(at, level) => "{piece(at)} ends the ramp with {mm(level)} of clear, level deck, and a landing needs {mm(limits.landing_length)}."
    :door_swings_over(at, level, needed) =>
      "{piece(at)} has {mm(level)} clear of the door's swing, and needs {mm(needed)}."
    :no_room_to_turn(at, room) =>
      "{piece(at)} is {mm(room)} across, and turning takes {mm(limits.turning_circle)}."
    :short_of(part, needed) =>
      "{words.part_name(part)}: this takes {needed}, and the depot has {job.stock.count(part)}."
    :leg_too_tall(at, height) =>
      "{piece(at)} needs a leg of {mm(height)}, and none is made that tall."
    :outside_yard(at) => "{piece(at)} goes outside the yard."
    :hits_obstacle(at, obstacle) => "{piece(at)} runs into “{job.survey.obstacles[obstacle].name}”."
    :crosses(at, earlier) => "{piece(at)} runs into piece {earlier + 1}."
    :blocks_gate(at) => "{piece(at)} stops the gate from opening."
    :in_the_ground(at, depth) => "{piece(at)} goes {mm(depth)} into the ground."
    :lip_at_foot(height) =>
      "Part of the foot misses the ground by {mm(height)}, and the limit is {mm(limits.lip)}."
    :no_room_at_foot => "There's no room to stop and turn at the foot."
    :steep_at_foot => "The ground at the foot is steeper than 1:{limits.ground_ratio}."
    :no_way_to_gate => "No way to the gate was found that's {mm(limits.path_width)} wide and no steeper than 1:{limits.ground_ratio}."
    :pad_dug_too_deep(depth) =>
      "The pad needs {mm(depth)} of dig, and the limit is {mm(limits.deepest_dig)}."
    :pad_filled_too_high(height) =>
      "The pad needs {mm(height)} of fill, and the limit is {mm(limits.highest_fill)}."
    :no_path(hitch) => "No path from the pad to the gate was found. {explain_hitch(hitch, limits)}"
    :door_off_wall => "The door is beyond the edge of the yard."
    :gate_off_fence => "The gate is beyond the end of its fence."
    :gate_too_narrow =>
      "The gate is {mm(job.survey.gate.width)} wide, and the limit is {mm(limits.path_width)}."
    :gate_obstructed => "There's no room for a wheelchair just inside the gate."
    :steep_at_gate if job.groundworks != :off => "The ground at the gate is steeper than 1:{limits.ground_ratio}, so it needs a pad and a laid path."
    :steep_at_gate => "The ground at the gate is steeper than 1:{limits.ground_ratio}."
    :lip_at_gate(height) => "The ground across the gate misses a level path by {mm(height)}, and the largest lip is {mm(limits.lip)}."
    :gate_dug_too_deep(depth) => "A path needs {mm(depth)} of dig just inside the gate, and the limit is {mm(limits.deepest_dig)}."
    :gate_filled_too_high(height) => "A path needs {mm(height)} of fill just inside the gate, and the limit is {mm(limits.highest_fill)}."
  }
}

fn explain_hitch(hitch: Hitch, limits: Limits) -> Text {
  (dig, fill) = ("{mm(limits.deepest_dig)} of dig", "{mm(limits.highest_fill)} of fill")
  match hitch {
    :room => "There's no room for one that's {mm(limits.path_width)} wide."
    :steepness => "It would be steeper than 1:{limits.ground_ratio}."
    :dig => "It would need more than {dig}."
    :fill => "It would need more than {fill}."
    :dig_and_fill => "It would need more than {dig}, and more than {fill}."
  }
}

fn piece(index: Size) -> Text { "Piece {index + 1}" }

fn flight_name(flight: Flight) -> Text { "The flight from piece {flight.from + 1}" }

// The room that's left in the yard, as a search adds pieces to a ramp.
import ./geometry { Area }
import ./layout { Placed }
import ./survey { Survey }

// `taken` has everything that a piece can't run into, the ramp's own pieces included.
pub type Space { yard: Area, taken: List<Area> }

pub fn Space.around(survey: Survey, ramp: [Placed]) -> Space {
  var taken = ramp.map(placed => placed.area()) + survey.obstacles.map(obstacle => obstacle.area())
  if survey.gate_sweep() is some(swing) { taken.push(swing) }
  Space { yard: survey.ground.area(), taken }
}

pub fn Space.has_room_for(self, area: Area) -> Bool {
  @yard.contains(area) and not @taken.any(other => other.overlaps(area))
}

pub fn Space.occupy(edit self, area: Area) { @taken.push(area) }

pub fn Space.vacate_last(edit self) { _ = @taken.pop() }

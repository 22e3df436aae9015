import ./helpers { falling_yard }
import ./layout { lay_out }
import ./parts { Piece }
import ./survey { Obstacle }

fn faults_of(survey: Survey, pieces: [Piece]) -> List<Fault> {
  room_faults(survey, lay_out(survey, pieces).placed, 15)
}

test "a ramp may touch the fence, but not cross it" {
  var survey = falling_yard()
  pieces: List<Piece> = [:landing(:turning, :left), :section(:s2400, 0), :section(:s600, 0)]
  survey.door.centre = 3750
  expect faults_of(survey, pieces) == []
  survey.door.centre = 3749
  expect faults_of(survey, pieces) == [:outside_yard(2)]
}

test "a ramp can't cover a drain" {
  var survey = falling_yard()
  survey.obstacles = [
    Obstacle { name: "Bins", left: 0, near: 0, width: 500, depth: 500 },
    Obstacle { name: "Drain", left: 4599, near: 2000, width: 500, depth: 500 },
  ]
  expect faults_of(survey, [:landing(:turning, :straight), :section(:s1200, 0)])
    == [:hits_obstacle(1, 1)]
}

test "a ramp can double back beside itself, but can't run into itself" {
  right = Piece.landing(:turning, :right)
  pieces: List<Piece> = [
    :landing(:turning, :straight),
    :section(:s1800, 0),
    right,
    right,
    :section(:s1200, 0),
    right,
  ]
  expect faults_of(falling_yard(), pieces) == []
  expect faults_of(falling_yard(), pieces + [:section(:s600, 0)]) == [:crosses(6, 0)]
}

test "a ramp can't stand where the gate swings" {
  var survey = falling_yard()
  survey.gate.centre = 4000
  long = Piece.section(:s2400, 0)
  pieces: List<Piece> = [:landing(:long, :straight), long, long, long]
  expect faults_of(survey, pieces) == [:blocks_gate(3)]
  survey.gate.swing = :outward
  expect faults_of(survey, pieces) == []
}

test "a hump under the middle of a section is noticed, though both its ends are clear" {
  var survey = falling_yard(step: 100)
  survey.ground = Ground { width: 8000, depth: 4800, levels: [0, 0, 0, 130, 130, 130, 0, 0, 0] }
  expect faults_of(survey, [:landing(:rest, :straight), :section(:s2400, 0)])
    == [:in_the_ground(1, 30)]
}

// Snaps the pieces together from the door, and carries the height down them.
import ./geometry { Area, Point, Pose }
import ./job { PadLevel }
import ./parts { Piece, ramp_width, total_drop }
import ./places { ahead_of, has_turned, is_in, is_under, right_of }
import ./survey { Survey }

// A piece in its place. `entry` is the middle of the edge that's nearer the door, and `top` is the
// deck's level there.
pub data Placed { piece: Piece, entry: Pose, top: Int }

pub fn Placed.bottom(self) -> Int { @top - @piece.drop() }

pub fn Placed.area(self) -> Area {
  claim every point: Point { is_in(result, point) == is_under(self, point) }

  @entry.area_ahead(@piece.length(), @piece.width())
}

// The middle of the square at the far end, which is where a wheelchair turns on a landing.
pub fn Placed.pivot(self) -> Pose { @entry.forward(@piece.length() - @piece.width() / 2) }

// Where the next piece snaps on.
pub fn Placed.exit(self) -> Pose {
  spec length = @piece.length()
  spec half = @piece.width() / 2
  claim has_turned(@entry, @piece.turn(), result)
  claim (ahead_of(@entry, result.at), right_of(@entry, result.at)) == match @piece.turn() {
    :straight => (length, 0)
    :left => (length - half, -half)
    :right => (length - half, half)
  }

  @pivot().turn(@piece.turn()).forward(@piece.width() / 2)
}

// The deck's level above a point of this piece, to the millimetre.
pub fn Placed.deck_at(self, point: Point) -> Int {
  // It falls evenly from the top, and is rounded up.
  spec length = @piece.length()
  spec fall = @piece.drop() * ahead_of(@entry, point)
  claim if is_under(self, point) { 0 <= fall - (@top - result) * length < length }

  (from, heading) = (@entry.at, @entry.heading)
  along = (point.x - from.x) * heading.dx + (point.y - from.y) * heading.dy
  @top - @piece.drop() * along / @piece.length()
}

// `end` is the middle of the ramp's open edge, and `deck` and `ground` are the levels there.
// If there's a `pad`, it begins at that edge.
pub data Layout {
  placed: List<Placed>,
  threshold: Int,
  end: Pose,
  deck: Int,
  ground: Int,
  pad: PadLevel?,
}

// The level that the ramp has to come down to.
pub fn Layout.surface(self) -> Int {
  if @pad is some(level) { level } else { @ground }
}

pub fn Layout.height_lost(self) -> Int { @threshold - @deck }

// This is negative if the ramp has gone below that.
pub fn Layout.drop_remaining(self) -> Int { @deck - @surface() }

pub fn lay_out(survey: Survey, pieces: [Piece], pad: PadLevel? = none) -> Layout {
  // The section drops add up exactly to the height lost.
  claim result.threshold == survey.threshold()
  claim result.height_lost() == total_drop(pieces)

  // The remaining drop is measured to the pad, or else to the ground where the ramp actually ends.
  claim result.end
    == if result.placed.last() is some(last) { last.exit() } else { survey.ramp_start() }
  claim result.pad == pad
  claim result.drop_remaining()
    == survey.threshold() - total_drop(pieces) - match pad {
      some(level) => level
      none => survey.ground.level_at(result.end.at)
    }

  // The ramp is made of these pieces, and has no gap or step at the door or at any joint.
  claim result.placed.map(placed => placed.piece) == pieces
  claim is_joined(survey, result.placed)
  claim if result.placed.last() is some(last) { last.bottom() == result.deck }

  threshold = survey.threshold()
  var placed = List<Placed>(), end = survey.ramp_start(), deck = threshold
  for piece in pieces {
    next = Placed { piece, entry: end, top: deck }
    (end, deck) = (next.exit(), next.bottom())
    placed.push(next)
  }

  Layout { placed, threshold, end, deck, ground: survey.ground.level_at(end.at), pad }
}

spec fn is_joined(survey: Survey, placed: [Placed]) -> Bool {
  every i in 0..placed.size {
    if i == 0 {
      placed[i].entry == survey.ramp_start() and placed[i].top == survey.threshold()
    } else {
      placed[i].entry == placed[i - 1].exit() and placed[i].top == placed[i - 1].bottom()
    }
  }
}

// The next piece always starts on the edge of this one, facing away from it, whichever way it
// turns.
pub proof fn exits_at_an_edge(placed: Placed) {
  spec (area, exit) = (placed.area(), placed.exit())
  claim area.contains(exit.area_ahead(0, ramp_width))
  claim not area.overlaps(exit.area_ahead(1, ramp_width))
}

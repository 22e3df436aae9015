// A rectangle of paving: the pad, or one stretch of a laid path with the square at each end.
import ./geometry { Area, Point, Pose }
import ./ground { Ground }
import ./limits { Limits }
import ./places {
  ahead_of, is_all_worked_within, is_in, is_inside_fences, is_on, is_paved_at, is_worked_within,
  overburden, paved_height,
}
import ./promises { has_no_step }
import ./surface { Quarter, is_fine_level_at, quarter }

part proofs/slab

pub type Run = Int where it > 0

// It's level across its width. From its `entry` it stays at the level `start` for the length
// `lead`, slopes evenly for the length `run`, and then stays at `end` for the length `trail`.
pub data Slab {
  entry: Pose,
  width: Size,
  lead: Size = 0,
  run: Run,
  trail: Size = 0,
  start: Int,
  end: Int,
}

pub fn Slab.length(self) -> Int { @lead + @run + @trail }

pub fn Slab.area(self) -> Area {
  claim every point: Point { is_in(result, point) == is_on(self, point) }

  @entry.area_ahead(@length(), @width)
}

// Each of these is flat.
pub fn Slab.parts(self) -> [Area; 3] {
  claim are_parts_of(self, result[0], result[1], result[2])

  [
    @entry.area_ahead(@lead, @width),
    @entry.forward(@lead).area_ahead(@run, @width),
    @entry.forward(@lead + @run).area_ahead(@trail, @width),
  ]
}

// The finished level, multiplied by the run so that nothing is rounded.
pub fn Slab.height_at(self, point: Point) -> Int {
  claim result == paved_height(self, point)

  @start * @run + (@end - @start) * (@entry.distance_ahead(point) - @lead).clamp(0, @run)
}

// The finished level, to the nearest millimetre.
pub fn Slab.level_at(self, point: Point) -> Int {
  (2 * @height_at(point) + @run).floor_div(2 * @run)
}

// The finished level over a part of the slab, or none if it slopes there.
pub fn Slab.level_over(self, area: Area) -> Int? {
  claim if result is some(level) {
    (level == @start or level == @end) and every point: Point {
      if is_in(area, point) { is_paved_at(self, point, level) }
    }
  }

  (from, to) = @entry.extent_of(area)
  if @start == @end or to <= @lead { return @start }
  if from >= @lead + @run { @end } else { none }
}

// Wherever they overlap or touch, both are level, and at the same level.
pub fn Slab.is_flush_with(self, other: Slab) -> Bool {
  claim if result { has_no_step(self, other) }

  shared = @area().shared_with(other.area()) else return true
  @level_over(shared) is some(level) and other.level_over(shared) == level
}

// How far the ground has to be dug, to the nearest millimetre. It's negative where it's filled.
pub fn Slab.dig_at(self, ground: Ground, point: Point) -> Int {
  claim is_dug_by(ground, self, point, result)

  natural = ground.fine_level_at(point, 2 * @run)
  dig = (natural - 2 * @height_at(point) + @run).floor_div(2 * @run)
  proof rounds_once(ground, self, point, natural, dig)
  dig
}

// Either is negative if there's none of it.
pub fn Slab.most_dig_and_fill(self, ground: Ground) -> (Int, Int) {
  // No point of it is dug or filled by more.
  claim every dig: Int {
    every fill: Int {
      if is_inside_fences(ground, self) and dig >= result.0 and fill >= result.1 {
        is_all_worked_within(ground, self, dig, fill)
      }
    }
  }

  [lead, slope, trail] = @parts()
  (a, b, c) = (@most_over(ground, lead), @most_over(ground, slope), @most_over(ground, trail))
  most = (max(a.0, max(b.0, c.0)), max(a.1, max(b.1, c.1)))
  prove every dig: Int {
    every fill: Int {
      if is_inside_fences(ground, self) and dig >= most.0 and fill >= most.1 {
        is_all_worked_within(ground, self, dig, fill)
      }
    }
  } by {
    key_points_are_enough(ground, self, lead, slope, trail, dig, fill)
  }

  most
}

fn Slab.most_over(self, ground: Ground, part: Area) -> (Int, Int) {
  claim passes_at_key_points(ground, self, part, result.0, result.1)

  digs = ground.key_points(part).map(point => @dig_at(ground, point))
  (some(most), some(least)) = (digs.max(), digs.min()) else panic("an area has nine key points")
  (most, -least)
}

pub fn Slab.is_within(self, ground: Ground, limits: Limits) -> Bool {
  claim if result and is_inside_fences(ground, self) {
    is_all_worked_within(ground, self, limits.deepest_dig, limits.highest_fill)
  }

  (dig, fill) = @most_dig_and_fill(ground)
  dig <= limits.deepest_dig and fill <= limits.highest_fill
}

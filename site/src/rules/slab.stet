// A rectangle of paving: the pad, or one stretch of a laid path with the square at each end.
import ./geometry { Area, Point, Pose }
import ./ground { Ground }
import ./limits { Limits }

pub type Run = Int where it > 0

// It's level across its width. From its `entry` it stays at the level `start` for the length
// `lead`, slopes evenly for the length `run`, and then stays at `end` for the length `trail`.
pub data Slab {
  entry: Pose,
  width: Size,
  lead: Size = 0,
  run: Run,
  trail: Size = 0,
  start: Int,
  end: Int,
}

pub fn Slab.length(self) -> Int { @lead + @run + @trail }

pub fn Slab.area(self) -> Area { @entry.area_ahead(@length(), @width) }

// Each of these is flat.
pub fn Slab.parts(self) -> [Area; 3] {
  [
    @entry.area_ahead(@lead, @width),
    @entry.forward(@lead).area_ahead(@run, @width),
    @entry.forward(@lead + @run).area_ahead(@trail, @width),
  ]
}

// The finished level, multiplied by the run so that nothing is rounded.
pub fn Slab.height_at(self, point: Point) -> Int {
  @start * @run + (@end - @start) * (@entry.distance_ahead(point) - @lead).clamp(0, @run)
}

// The finished level, to the nearest millimetre.
pub fn Slab.level_at(self, point: Point) -> Int {
  (2 * @height_at(point) + @run).floor_div(2 * @run)
}

// The finished level over a part of the slab, or none if it slopes there.
pub fn Slab.level_over(self, area: Area) -> Int? {
  (from, to) = @entry.extent_of(area)
  if @start == @end or to <= @lead { return @start }
  if from >= @lead + @run { @end } else { none }
}

// Wherever they overlap or touch, both are level, and at the same level.
pub fn Slab.is_flush_with(self, other: Slab) -> Bool {
  shared = @area().shared_with(other.area()) else return true
  @level_over(shared) is some(level) and other.level_over(shared) == level
}

// How far the ground has to be dug, to the nearest millimetre. It's negative where it's filled.
pub fn Slab.dig_at(self, ground: Ground, point: Point) -> Int {
  (ground.fine_level_at(point, 2 * @run) - 2 * @height_at(point) + @run).floor_div(2 * @run)
}

// Either is negative if there's none of it.
pub fn Slab.most_dig_and_fill(self, ground: Ground) -> (Int, Int) {
  digs = @parts().flat_map(part => ground.key_points(part)).map(point => @dig_at(ground, point))
  (some(most), some(least)) = (digs.max(), digs.min()) else panic("an area has nine key points")
  (most, -least)
}

pub fn Slab.is_within(self, ground: Ground, limits: Limits) -> Bool {
  (dig, fill) = @most_dig_and_fill(ground)
  dig <= limits.deepest_dig and fill <= limits.highest_fill
}

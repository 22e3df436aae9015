// Tries every arrangement of landings and flights, from the shortest. There are too many for a long
// ramp, so it stops after a set amount of work, and leaves a bookmark to carry on from. Whatever it
// proposes is checked before it's offered.
import ./arrival { foot_area }
import ./branch { Branch, Tip }
import ./footing { Footing }
import ./geometry { Pose, Turn }
import ./grading { Spread, graded }
import ./ground { Ground }
import ./job { Job }
import ./landings { faults_at }
import ./levels { Levels }
import ./limits { Ratio }
import ./pad_ending { graded_to_pad, refitted_to_pad, suited_to_pad }
import ./parts { Landing, Piece, Section, ramp_width, unit }
import ./refit { refitted }
import ./review { review }
import ./space { Space }

// Work is counted in arrangements. Grading or reviewing one takes as long as trying several.
const usual_work = 50_000
const work_of_grading = 10
const work_of_review = 50
const work_of_path = 500

// Each pass allows this much more length than the last.
const widening = 900

type Sweep {
  job: Job,
  kept: Size,
  ratio: Ratio,
  footing: Footing,
  // The most that a flight can drop, by its number of units.
  drops: List<Int>,
  highest_ground: Int,
  ground_rise: Int,
  spare_sections: List<Int>,
  // These four follow the arrangement that's being tried.
  pieces: List<Piece>,
  space: Space,
  spare_landings: List<Int>,
  spare_units: Int,
  work_left: Int,
  // Refits have as much work again, so that they never cost the sweep a ramp that needs none.
  refit_work_left: Int,
  // The passes so far have tried every arrangement up to this length.
  done: Int,
  longest: Int = 0,
  // Whether this pass left anything out for being too long.
  was_cut_short: Bool,
  best: List<Piece>? = none,
  is_refitted: Bool = false,
  // Until it's back at this arrangement, the sweep skips what an earlier one has tried.
  skip_to: List<Piece>?,
  stopped_at: Bookmark? = none,
}

// A sweep that adds to the first `kept` pieces has tried everything up to the length `done`, and
// had come to this `arrangement` in its next pass.
pub data Bookmark {
  kept: Size,
  footing: Footing = :ground,
  done: Int = 0,
  arrangement: List<Piece>? = none,
  was_cut_short: Bool = false,
}

// If there's neither a ramp nor a bookmark, it has tried every arrangement.
pub data Swept { best: List<Piece>?, is_refitted: Bool, stopped_at: Bookmark? }

// The shortest ramp that adds to the job's first `kept` pieces, and is shorter than `to_beat`.
pub fn shortest_under(
  job: Job,
  kept: Size,
  ratio: Ratio,
  to_beat: Int,
  work: Int = usual_work,
  footing: Footing = :ground,
) -> Swept {
  sweep_from(Bookmark { kept, footing }, job, ratio, to_beat, work)
}

pub fn sweep_from(bookmark: Bookmark, job: Job, ratio: Ratio, to_beat: Int, work: Int) -> Swept {
  require bookmark.kept <= job.pieces.size

  kept = bookmark.kept
  start = Branch.start(job, job.pieces[..kept])
  sections = Section.all.map(section => start.spare(job, :section(section)))
  var sweep = Sweep {
    job,
    kept,
    ratio,
    footing: bookmark.footing,
    drops: flight_drops(job, ratio),
    highest_ground: job.survey.ground.levels.max() else panic("there are nine pegs"),
    ground_rise: most_rise_in_a_metre(job.survey.ground),
    spare_sections: sections,
    pieces: start.pieces,
    space: start.space,
    spare_landings: Landing.all.map(landing => start.spare(job, :landing(landing))),
    spare_units: Section.all.sum(section => sections[Int(section)] * section.units()),
    work_left: work,
    refit_work_left: work,
    done: max(start.tip.length, bookmark.done),
    was_cut_short: bookmark.was_cut_short,
    skip_to: bookmark.arrangement,
  }

  tip = start.tip
  while sweep.best is none and sweep.work_left > 0 and sweep.done < to_beat - 1 {
    reach = min(sweep.done + widening, to_beat - 1)
    sweep.longest = reach
    if kept > 0 { sweep.add_flights(tip) }
    sweep.add_landings(tip)
    if not sweep.was_cut_short { break }
    (sweep.done, sweep.was_cut_short) = (reach, false)
  }

  Swept { best: sweep.best, is_refitted: sweep.is_refitted, stopped_at: sweep.stopped_at }
}

fn flight_drops(job: Job, ratio: Ratio) -> List<Int> {
  List.filled_by(job.limits.longest_flight() / unit.length + 1, units => {
    length = units * unit.length
    steepest = job.limits.steepest_for(length) else panic("some band allows this length")
    min(length / max(steepest, ratio), job.limits.flight_drop)
  })
}

// A ramp only runs along the house or away from it, so the line of fall doesn't matter here.
fn most_rise_in_a_metre(ground: Ground) -> Int {
  var most = 0
  for peg, level in ground.levels {
    across = if peg % 3 > 0 { (level - ground.levels[peg - 1]).abs() } else { 0 }
    out = if peg >= 3 { (level - ground.levels[peg - 3]).abs() } else { 0 }
    most = max(most, (across * 1000).ceil_div(ground.width / 2))
    most = max(most, (out * 1000).ceil_div(ground.depth / 2))
  }

  most
}

fn Sweep.add_landings(edit self, tip: Tip) {
  for index, landing in Landing.all {
    if @spare_landings[index] <= 0 or not @allows(tip.length + landing.length) { continue }
    area = tip.end.area_ahead(landing.length, landing.width)
    if not @space.has_room_for(area) { continue }

    @spare_landings[index] -= 1
    @space.occupy(area)
    for turn in Turn.all {
      piece = Piece.landing(landing, turn)
      next = tip.after(piece)
      @pieces.push(piece)
      if @is_allowed(@pieces.size - 1) and @visit(next) {
        @add_flights(next)
        @add_landings(next)
      }

      _ = @pieces.pop()
    }

    @space.vacate_last()
    @spare_landings[index] += 1
  }
}

fn Sweep.add_flights(edit self, tip: Tip) {
  before = @pieces.size
  for units in 1..min(@drops.size, @spare_units + 1) {
    length = units * unit.length
    if not @allows(tip.length + length) { break }
    area = tip.end.area_ahead(length, ramp_width)
    @pieces.push(:section(unit, 0))
    if not @space.has_room_for(area) or (units == 1 and not @is_allowed(before - 1)) { break }

    next = Tip {
      ..tip,
      end: tip.end.forward(length),
      length: tip.length + length,
      lowest: tip.lowest - @drops[units],
    }

    @spare_units -= units
    @space.occupy(area)
    if @visit(next) { @add_landings(next) }
    @space.vacate_last()
    @spare_units += units
  }

  @pieces.truncate(before)
}

fn Sweep.allows(edit self, length: Int) -> Bool {
  if length > @longest { @was_cut_short = true }
  length <= @longest and @work_left > 0
}

fn Sweep.is_allowed(self, index: Size) -> Bool {
  faults_at(@pieces, index, @job.survey.door, @job.survey.shift, @job.limits).is_empty()
}

// Tries ending the ramp here, and says whether it's worth carrying on.
fn Sweep.visit(edit self, tip: Tip) -> Bool {
  if @skip_to is some(bookmarked) { return @catch_up(copy bookmarked, tip) }

  is_promising = @try_tip(tip)
  if (@work_left <= 0 or @refit_work_left <= 0) and @stopped_at is none {
    @stopped_at = Bookmark {
      kept: @kept,
      footing: @footing,
      done: @done,
      arrangement: @pieces,
      was_cut_short: @was_cut_short,
    }
  }

  is_promising
}

fn Sweep.catch_up(edit self, bookmarked: [Piece], tip: Tip) -> Bool {
  if @pieces.size > bookmarked.size or @pieces != bookmarked[..@pieces.size] { return false }
  if @pieces.size < bookmarked.size { return true }

  // This one gets all the work that it needs, or the sweep might never get past it.
  (work, refit_work) = (@work_left, @refit_work_left)
  (@skip_to, @work_left, @refit_work_left) = (none, Int.max_value(), Int.max_value())
  is_promising = @try_tip(tip)
  (@work_left, @refit_work_left) = (work, refit_work)
  is_promising
}

fn Sweep.try_tip(edit self, tip: Tip) -> Bool {
  @work_left -= 1

  // The top landing's height is fixed, so if it can't stand, nor can any ramp that starts with it.
  if @pieces.size == 1 and review(@job, @pieces).faults.any(fault => fault.is_about_heights()) {
    return false
  }

  level = @job.survey.ground.level_at(tip.end.at)

  // This is the lowest ground that it could end over.
  lowest = tip.lowest - if @footing == :pad { @job.limits.highest_fill } else { 0 }
  if lowest <= level {
    match @footing {
      :ground => if @suits_a_foot(tip.end, level) { @try_ending(tip.length) }
      :pad => if tip.length > @done and @suits_a_pad(tip) { @try_pad(tip.length) }
    }

    return true
  }

  // At best, the deck goes on falling at its full slope, and the ground rises to meet it. Rounding
  // may save it a millimetre.
  to_meet = (lowest - level - 1) * @ratio * 1000 / (1000 + @ground_rise * @ratio)
  to_highest = (lowest - @highest_ground) * @ratio
  to_highest <= @spare_units * unit.length and @allows(tip.length + max(to_meet, to_highest))
}

// A quick test, which saves reviewing most of the arrangements.
fn Sweep.suits_a_foot(self, end: Pose, level: Int) -> Bool {
  area = foot_area(end, @job.limits)
  @space.has_room_for(area)
    and @job.survey.ground.is_gentle(area, @job.limits.ground_ratio)
    and [-ramp_width / 2, ramp_width / 2].all(side => {
      (@job.survey.ground.level_at(end.offset(0, right: side)) - level).abs() <= @job.limits.lip
    })
}

fn Sweep.try_ending(edit self, length: Int) {
  @work_left -= work_of_grading
  added = from_stock(@pieces[@kept..], @spare_sections, Section.all.size) else return
  flat = @pieces[..@kept] + added
  var may_refit = true
  for spread in Spread.all {
    pieces = graded(@job, flat, @kept, @ratio, spread: spread) else break
    @work_left -= work_of_review
    found = review(@job, pieces)
    if found.is_finished() {
      (@best, @is_refitted, @longest) = (pieces, false, length - 1)
    }

    if found.is_finished() or found.way is none { return }
    may_refit = found.faults.all(fault => fault.is_about_heights())
  }

  if not may_refit or length <= @done or @refit_work_left <= 0 { return }
  if refitted(@job, flat, @kept, @ratio, edit @refit_work_left) is some(pieces) {
    (@best, @is_refitted, @longest) = (pieces, true, length - 1)
  }
}

fn Sweep.suits_a_pad(self, tip: Tip) -> Bool {
  @space.has_room_for(foot_area(tip.end, @job.limits))
    and suited_to_pad(@job, tip.end, Levels { low: tip.lowest, high: tip.highest }) is not none
}

fn Sweep.try_pad(edit self, length: Int) {
  @work_left -= work_of_path
  added = from_stock(@pieces[@kept..], @spare_sections, Section.all.size) else return
  pieces = graded_to_pad(@job, @pieces[..@kept] + added, @kept, @ratio) else return
  found = @footing.review(@job, pieces)
  if found.is_finished() {
    (@best, @is_refitted, @longest) = (pieces, false, length - 1)
  } else if found.faults.all(fault => fault.is_about_heights())
      and @refit_work_left > 0
      and refitted_to_pad(@job, pieces, @kept, @ratio, edit @refit_work_left) is some(refit) {
    (@best, @is_refitted, @longest) = (refit, true, length - 1)
  }
}

// Makes up each flight from the spare sections, using long ones where that leaves enough for the
// later flights. The first flight may only use the shortest so many `sizes`.
fn from_stock(shape: [Piece], spare: [Int], sizes: Size) -> List<Piece>? {
  first = shape.first() else return []
  if not first.is_section() {
    return [first] + try from_stock(shape[1..], spare, Section.all.size)
  }

  flight = shape.find_where(piece => not piece.is_section()) else shape.size
  for size in reverse 0..sizes {
    section = Section.all[size]
    units = section.units()
    if spare[size] <= 0 or units > flight { continue }

    var left = copy spare
    left[size] -= 1
    if from_stock(shape[units..], left, size + 1) is some(rest) {
      return [Piece.section(section, 0)] + rest
    }
  }

  none
}

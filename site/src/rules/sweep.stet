// Tries every arrangement of landings and flights, from the shortest. There are too many for a long
// ramp, so it stops after a set amount of work, and leaves a bookmark to carry on from. Whatever it
// proposes is checked before it's offered.
import ./arrangement { Arrangement }
import ./branch { Tip }
import ./descent { Descent }
import ./footing { Footing }
import ./geometry { Turn }
import ./goal { Attempt, Goal }
import ./grading { Spread }
import ./job { Job }
import ./limits { Ratio }
import ./parts { Landing, Piece, ramp_width, total_length, unit }
import ./refit { refitted }
import ./review { review }

// Work is counted in arrangements.
const usual_work = 50_000

// Each pass allows this much more length than the last.
const widening = 900

// A sweep that adds to the first `kept` pieces has tried everything up to the length `done`, and
// had come to this `arrangement` in its next pass.
pub data Bookmark {
  kept: Size,
  footing: Footing = :ground,
  done: Int = 0,
  arrangement: List<Piece>? = none,
  was_cut_short: Bool = false,
}

// If there's neither a ramp nor a bookmark, it has tried every arrangement.
pub data Swept {
  best: List<Piece>? = none,
  is_refitted: Bool = false,
  stopped_at: Bookmark? = none,
}

// The first three never change.
type Sweep {
  goal: Goal,
  effort: Effort,
  descent: Descent,
  trial: Arrangement,
  pass: Pass,
  work: Work,
  swept: Swept = Swept {},
}

data Pass {
  // The passes before this one have tried every arrangement up to this length.
  done: Int,
  longest: Int = 0,
  // Whether this one has left anything out for being too long.
  was_cut_short: Bool,
  // Until it's back at this arrangement, it skips what an earlier sweep has tried.
  skip_to: List<Piece>?,
}

// Refits have as much work again, so that they never cost the sweep a ramp that needs none.
data Work { left: Int, for_refits: Int }

// How hard the sweep tries an ending. On a pad, grading includes the search for a path, which is
// too slow to repeat. Any change here moves where the work runs out, and so changes what's found.
data Effort {
  work_of_grading: Int,
  work_of_review: Int,
  // Whether it drops late if an even slope won't do. Grading to a pad has tried that already.
  tries_late: Bool,
  // Whether a later pass attempts the endings that an earlier one has.
  repeats: Bool,
  // Each section's drop is rounded down, so others may just reach the ground. But if no level suits
  // a pad, a refit would find none either.
  refits_unsloped: Bool,
}

fn effort_for(footing: Footing) -> Effort {
  match footing {
    :ground => Effort {
      work_of_grading: 10,
      work_of_review: 50,
      tries_late: true,
      repeats: true,
      refits_unsloped: true,
    }
    :pad => Effort {
      work_of_grading: 500,
      work_of_review: 0,
      tries_late: false,
      repeats: false,
      refits_unsloped: false,
    }
  }
}

// The shortest ramp that meets the goal, and is shorter than `to_beat`.
pub fn shortest_under(goal: Goal, to_beat: Int, work: Int = usual_work) -> Swept {
  start = Bookmark { kept: goal.kept, footing: goal.footing }
  sweep_from(start, goal.job, goal.ratio, to_beat, work)
}

pub fn sweep_from(bookmark: Bookmark, job: Job, ratio: Ratio, to_beat: Int, work: Int) -> Swept {
  require bookmark.kept <= job.pieces.size

  goal = Goal { job, kept: bookmark.kept, ratio, footing: bookmark.footing }
  start = goal.start()
  var sweep = Sweep {
    goal,
    effort: effort_for(goal.footing),
    descent: Descent.toward(goal),
    trial: Arrangement.of(job, start),
    pass: Pass {
      done: max(start.tip.length, bookmark.done),
      was_cut_short: bookmark.was_cut_short,
      skip_to: bookmark.arrangement,
    },
    work: Work { left: work, for_refits: work },
  }

  while sweep.swept.best is none and sweep.work.left > 0 and sweep.pass.done < to_beat - 1 {
    reach = min(sweep.pass.done + widening, to_beat - 1)
    sweep.pass.longest = reach
    if goal.kept > 0 { sweep.add_flights(start.tip) }
    sweep.add_landings(start.tip)
    if not sweep.pass.was_cut_short { break }
    (sweep.pass.done, sweep.pass.was_cut_short) = (reach, false)
  }

  sweep.swept
}

fn Sweep.add_landings(edit self, tip: Tip) {
  for index, landing in Landing.all {
    if @trial.spare_landings[index] <= 0 or not @allows(tip.length + landing.length) { continue }
    area = tip.end.area_ahead(landing.length, landing.width)
    if not @trial.space.has_room_for(area) { continue }

    @trial.spare_landings[index] -= 1
    @trial.space.occupy(area)
    for turn in Turn.all {
      piece = Piece.landing(landing, turn)
      next = tip.after(piece)
      @trial.pieces.push(piece)
      if @trial.is_allowed_at(@goal.job, @trial.pieces.size - 1) and @visit(next) {
        @add_flights(next)
        @add_landings(next)
      }

      _ = @trial.pieces.pop()
    }

    @trial.space.vacate_last()
    @trial.spare_landings[index] += 1
  }
}

fn Sweep.add_flights(edit self, tip: Tip) {
  before = @trial.pieces.size
  for units in 1..min(@descent.drops.size, @trial.spare_units + 1) {
    length = units * unit.length
    if not @allows(tip.length + length) { break }
    area = tip.end.area_ahead(length, ramp_width)
    @trial.pieces.push(:section(unit, 0))
    if not @trial.space.has_room_for(area)
        or (units == 1 and not @trial.is_allowed_at(@goal.job, before - 1)) {
      break
    }

    next = Tip {
      ..tip,
      end: tip.end.forward(length),
      length: tip.length + length,
      lowest: tip.lowest - @descent.drops[units],
    }

    @trial.spare_units -= units
    @trial.space.occupy(area)
    if @visit(next) { @add_landings(next) }
    @trial.space.vacate_last()
    @trial.spare_units += units
  }

  @trial.pieces.truncate(before)
}

fn Sweep.allows(edit self, length: Int) -> Bool {
  if length > @pass.longest { @pass.was_cut_short = true }
  length <= @pass.longest and @work.left > 0
}

// Tries ending the ramp here, and says whether it's worth carrying on.
fn Sweep.visit(edit self, tip: Tip) -> Bool {
  if @pass.skip_to is some(bookmarked) { return @catch_up(copy bookmarked, tip) }

  is_promising = @try_tip(tip)
  if (@work.left <= 0 or @work.for_refits <= 0) and @swept.stopped_at is none {
    @swept.stopped_at = Bookmark {
      kept: @goal.kept,
      footing: @goal.footing,
      done: @pass.done,
      arrangement: @trial.pieces,
      was_cut_short: @pass.was_cut_short,
    }
  }

  is_promising
}

fn Sweep.catch_up(edit self, bookmarked: [Piece], tip: Tip) -> Bool {
  size = @trial.pieces.size
  if size > bookmarked.size or @trial.pieces != bookmarked[..size] { return false }
  if size < bookmarked.size { return true }

  // This one gets all the work that it needs, or the sweep might never get past it.
  @pass.skip_to = none
  work = replace(edit @work, Work { left: Int.max_value(), for_refits: Int.max_value() })
  is_promising = @try_tip(tip)
  @work = work
  is_promising
}

fn Sweep.try_tip(edit self, tip: Tip) -> Bool {
  @work.left -= 1

  // The top landing's height is fixed, so if it can't stand, nor can any ramp that starts with it.
  if @trial.pieces.size == 1
      and review(@goal.job, @trial.pieces).faults.any(fault => fault.is_about_heights()) {
    return false
  }

  shortfall = @goal.shortfall(tip)
  if shortfall <= 0 {
    if @could_end(tip) { @try_ending(tip.length) }
    return true
  }

  sloping = @descent.least_sloping(tip)
  sloping <= @trial.spare_units * unit.length
    and @allows(tip.length + max(sloping, @descent.least_length(shortfall)))
}

fn Sweep.could_end(self, tip: Tip) -> Bool {
  (@effort.repeats or tip.length > @pass.done)
    and @goal.has_place_for_foot(@trial.space, tip)
    and @goal.footing.is_even_across(@goal.job, tip.end)
}

fn Sweep.try_ending(edit self, length: Int) {
  @work.left -= @effort.work_of_grading
  flat = @trial.made_up(@goal.kept) else return
  var attempt = @attempt(flat, :even)
  if @effort.tries_late and attempt is :misfit(_) | :unsound { attempt = @attempt(flat, :late) }
  if attempt is :finished(pieces) { return @record(pieces, is_refitted: false) }

  may_refit = attempt is :misfit(_) or (attempt is :unsloped and @effort.refits_unsloped)
  if not may_refit or length <= @pass.done or @work.for_refits <= 0 { return }
  if refitted(@goal, flat, edit @work.for_refits) is some(pieces) {
    @record(pieces, is_refitted: true)
  }
}

fn Sweep.attempt(edit self, flat: [Piece], spread: Spread) -> Attempt {
  attempt = @goal.attempt(flat, spread: spread)
  if attempt is not :unsloped { @work.left -= @effort.work_of_review }
  attempt
}

// From here on, only a shorter ramp is worth trying.
fn Sweep.record(edit self, pieces: [Piece], is_refitted: Bool) {
  (@swept.best, @swept.is_refitted) = (pieces, is_refitted)
  @pass.longest = total_length(pieces) - 1
}

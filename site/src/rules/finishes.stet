// The finishes that the page offers, and which kind wins. own_parts.stet and proposals.stet suggest
// ramps, and the check in finish.stet decides. The exported functions run as Wasm.
import ./finish { Finish, all_that_pass }
import ./footing { Footing }
import ./job { Job }
import ./limits { Ratio }
import ./order { with_full_depot }
import ./own_parts
import ./promises { keeps_promises }
import ./proposals { continuations, resumed_sweeps, thorough_search }
import ./sweep { Bookmark }

// If there are no `finishes`, the search can go on from its `bookmarks`, or else it ran to its end.
pub data Findings { finishes: List<Finish>, bookmarks: List<Bookmark> = [] }

// Ways to finish the job's ramp, whose new sections are no steeper than 1 in `ratio`.
export fn first_look(job: Job, ratio: Ratio) -> Findings {
  // Each obeys every slope and landing limit, uses only parts in stock, and ends on the ground or
  // on a pad.
  claim every finish in result.finishes { keeps_promises(job, finish) }

  // Digging is a last resort.
  spec switched_off = look(Job { ..job, groundworks: :off }, ratio, :ground)
  claim if job.groundworks == :off or not switched_off.finishes.is_empty() {
    result == switched_off
  }

  on_ground = look(Job { ..job, groundworks: :off }, ratio, :ground)
  if job.groundworks == :off or not on_ground.finishes.is_empty() { return on_ground }

  on_pad = look(job.with_pad(none), ratio, :pad)
  Findings { ..on_pad, bookmarks: on_ground.bookmarks + on_pad.bookmarks }
}

// The first of these steps that has anything to offer wins.
fn look(job: Job, ratio: Ratio, footing: Footing) -> Findings {
  claim every finish in result.finishes { keeps_promises(job, finish) }

  // 1. Her own parts, with their legs reset or a pad laid.
  regraded = all_that_pass(job, footing, own_parts.regraded(job, ratio, footing))
  if not regraded.is_empty() { return Findings { finishes: regraded } }

  // 2. All that the searches find, if any of it keeps all her parts.
  proposed = thorough_search(job, ratio, footing)
  finishes = all_that_pass(job, footing, proposed.ramps)
  searched = Findings { finishes, bookmarks: proposed.bookmarks }
  if searched.finishes.any(finish => finish.keeps_every_part(job.pieces)) { return searched }

  // 3. Her own ramp, less a pad or a few pieces that it has to spare.
  trimmed = all_that_pass(job, footing, own_parts.trimmed(job, footing))
  if not trimmed.is_empty() { return Findings { finishes: trimmed } }

  // 4. What the searches found by taking pieces off, if anything.
  searched
}

// Keep looking. Each footing gets its turn, since the sweep for the first may never end.
export fn further_look(job: Job, ratio: Ratio, bookmarks: List<Bookmark>) -> Findings {
  claim every finish in result.finishes { keeps_promises(job, finish) }

  var left = List<Bookmark>()
  for footing in Footing.all {
    proposed =
      resumed_sweeps(job.with_pad(none), ratio, bookmarks.filter(it => it.footing == footing))
    finishes = all_that_pass(job, footing, proposed.ramps)
    if not finishes.is_empty() { return Findings { finishes } }
    left.extend(proposed.bookmarks)
  }

  Findings { finishes: [], bookmarks: left }
}

// What's found without Keep looking.
pub fn find_finishes(job: Job, ratio: Ratio) -> List<Finish> {
  claim every finish in result { keeps_promises(job, finish) }

  first_look(job, ratio).finishes
}

// What could be built if nothing were out of stock, by her own parts or else by the quick search.
// It's the same whatever the job's stock is.
export fn finishes_from_full_depot(job: Job, ratio: Ratio, footing: Footing) -> List<Finish> {
  if not footing.is_allowed_in(job) { return [] }

  full = with_full_depot(job.with_pad(none))
  regraded = all_that_pass(full, footing, own_parts.regraded(full, ratio, footing))
  if not regraded.is_empty() { return regraded }
  all_that_pass(full, footing, continuations(full, ratio, footing).ramps)
}

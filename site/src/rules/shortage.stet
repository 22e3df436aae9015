// Works out whether it's the depot that stands in the way, when no finish is found.
import ./finish { Finish }
import ./finishes { find_finishes, finishes_from_full_depot }
import ./footing { Footing }
import ./job { Job }
import ./limits { Ratio }
import ./order { Cut, Shortage, after_cut, restocked, top_up, with_full_depot }
import ./review { review }
import ./stock { full_count }

// It's empty if even a full depot has no finish.
pub fn parts_to_order(job: Job, ratio: Ratio) -> List<Shortage> {
  // An order is enough, and has nothing to spare.
  claim result.is_empty() or is_enough(job, ratio, result)
  claim every line in 0..result.size {
    not is_enough(job, ratio, after_cut(result, Cut { line, items: 1 }))
  }

  // If a full depot would get a finish at once, there's a finish already or an order.
  claim if is_enough(job, ratio, top_up(job)) { is_enough(job, ratio, result) }

  ample = ample_order(job, ratio) else return []
  pared(job, ratio, ample)
}

// Whether the page would offer a finish once the order had come, without Keep looking.
fn is_enough(job: Job, ratio: Ratio, order: [Shortage]) -> Bool {
  not find_finishes(restocked(job, order), ratio).is_empty()
}

// An order that's enough, though it may have items to spare. Having the parts for a ramp doesn't
// mean that the search will find it, so this takes the first of three that turns out to be enough.
fn ample_order(job: Job, ratio: Ratio) -> List<Shortage>? {
  claim if result is some(order) {
    is_enough(job, ratio, order)
  } else {
    not is_enough(job, ratio, top_up(job))
  }

  // 1. What's lacking for a ramp that the quick search finds in a full depot. This is the fastest,
  // and it's the only one that compares a ramp on the ground with one on a pad.
  quickly_found = Footing.all.flat_map(footing => finishes_from_full_depot(job, ratio, footing))
  if least_lacking(job, quickly_found) is some(order) and is_enough(job, ratio, order) {
    return order
  }

  // 2. The same for the whole search, since a cramped yard's ramp is often only found by the long
  // sweep. If that finds nothing either, the depot isn't what stands in the way.
  lacking = try least_lacking(job, find_finishes(with_full_depot(job), ratio))
  if is_enough(job, ratio, lacking) { return lacking }

  // 3. Everything, since with less the search may spend its work before it comes to that ramp.
  top_up(job)
}

// The fewest extra parts that would build one of these.
fn least_lacking(job: Job, finishes: [Finish]) -> List<Shortage>? {
  claim (result is none) == finishes.is_empty()

  orders = finishes.map(finish => {
    review(finish.applied_to(job), finish.pieces).faults.filter_map(fault => {
      :short_of(part, needed) = fault else return none
      Shortage { part, count: needed - job.stock.count(part) }
    })
  })

  orders.min_by(order => order.sum(shortage => shortage.count))
}

// Takes items off an order for as long as the rest would do.
fn pared(job: Job, ratio: Ratio, ample: [Shortage]) -> List<Shortage> {
  proved require is_enough(job, ratio, ample)
  claim is_enough(job, ratio, result)
  claim every line in 0..result.size {
    not is_enough(job, ratio, after_cut(result, Cut { line, items: 1 }))
  }

  var order: List<Shortage> = ample
  var first: Size = 0
  loop {
    // A cut is only made once a search has shown that the rest will do.
    invariant is_enough(job, ratio, order)

    cuts = deep_cuts(job, order) + single_cuts(order, first)
    cut = cuts.first_where(it => is_enough(job, ratio, after_cut(order, it))) else return order
    first = if fills_the_depot(job, order[cut.line]) { 0 } else { cut.line }
    order = after_cut(order, cut)
  }
}

fn fills_the_depot(job: Job, shortage: Shortage) -> Bool {
  job.stock.count(shortage.part) + shortage.count == full_count
}

// A line that fills the depot has hundreds to spare, and each cut costs a search. So it's first cut
// down to 0, 1, 2, 4 and so on.
fn deep_cuts(job: Job, order: [Shortage]) -> List<Cut> {
  var cuts = List<Cut>()
  for line, shortage in order {
    var left = 0
    while fills_the_depot(job, shortage) and left < shortage.count {
      cuts.push(Cut { line, items: shortage.count - left })
      left = max(1, 2 * left)
    }
  }

  cuts
}

// The search can find with less stock what it missed with more, so every line is tried each time.
// Those before `first` have been tried already, and are the least likely.
fn single_cuts(order: [Shortage], first: Size) -> List<Cut> {
  claim every line in 0..order.size { result.has(Cut { line, items: 1 }) }

  cuts = List.filled_by(order.size, line => Cut { line, items: 1 })
  cuts[first..] + cuts[..first]
}

// Works out whether it's the depot that stands in the way, when no finish is found.
import ./finish { Finish }
import ./finishes { find_finishes, finishes_from_full_depot }
import ./footing { Footing }
import ./job { Job }
import ./limits { Ratio }
import ./review { review }
import ./stock { Part, catalogue }

pub data Shortage { part: Part, count: Int }

// Whether the page would offer a finish once the order had come, without Keep looking.
fn is_enough(job: Job, ratio: Ratio, order: [Shortage]) -> Bool {
  not find_finishes(restocked(job, order), ratio).is_empty()
}

fn restocked(job: Job, order: [Shortage]) -> Job {
  claim identical(result, Job { ..job, stock: result.stock })
  claim every part: Part {
    result.stock.count(part) == job.stock.count(part) + count_of(part, order)
  }

  var more = copy job
  for shortage in order {
    more.stock.counts[shortage.part] = more.stock.count(shortage.part) + shortage.count
  }

  more
}

// The order that would leave the depot with 999 of every part.
fn top_up(job: Job) -> List<Shortage> {
  claim every part: Part { job.stock.count(part) + count_of(part, result) == 999 }

  var order = List<Shortage>()
  for i, part in catalogue {
    invariant every other: Part {
      count_of(other, order)
        == if catalogue[..i].has(other) { 999 - job.stock.count(other) } else { 0 }
    }

    count = 999 - job.stock.count(part)
    if count > 0 { order.push(Shortage { part, count }) }
  }

  order
}

// The order with one item taken off this line.
fn one_fewer(order: [Shortage], line: Size) -> List<Shortage> {
  require line < order.size
  claim every part: Part {
    count_of(part, result) == count_of(part, order) - if part == order[line].part { 1 } else { 0 }
  }

  var fewer: List<Shortage> = order
  if fewer[line].count == 1 { _ = fewer.remove(line) } else { fewer[line].count -= 1 }
  fewer
}

spec fn count_of(part: Part, order: [Shortage]) -> Int {
  order.sum(shortage => if shortage.part == part { shortage.count } else { 0 })
}

// It takes items off an ample order for as long as the rest would do. It's empty if even a full
// depot has no finish.
pub fn parts_to_order(job: Job, ratio: Ratio) -> List<Shortage> {
  // An order is enough, and has nothing to spare.
  claim result.is_empty() or is_enough(job, ratio, result)
  claim every line in 0..result.size { not is_enough(job, ratio, one_fewer(result, line)) }

  // If a full depot would get a finish at once, there's a finish already or an order.
  claim if is_enough(job, ratio, top_up(job)) { is_enough(job, ratio, result) }

  var order = ample_order(job, ratio) else return []
  var line: Size = 0
  loop {
    // An item only goes once a search has shown that the rest will do.
    invariant is_enough(job, ratio, order)

    line = line_to_spare(job, ratio, order, line) else return order
    order = one_fewer(order, line)
  }
}

// The search can find with less stock what it missed with more, so every line is tried each time.
// Those before `first` have been tried already, and are the least likely.
fn line_to_spare(job: Job, ratio: Ratio, order: [Shortage], first: Size) -> Size? {
  claim if result is some(line) {
    line < order.size and is_enough(job, ratio, one_fewer(order, line))
  } else {
    every line in 0..order.size { not is_enough(job, ratio, one_fewer(order, line)) }
  }

  for line in first..order.size {
    if is_enough(job, ratio, one_fewer(order, line)) { return line }
  }

  for line in 0..min(first, order.size) {
    if is_enough(job, ratio, one_fewer(order, line)) { return line }
  }

  none
}

// An order that's enough, though it may have items to spare. It's usually what's lacking for a ramp
// that a full depot would build.
fn ample_order(job: Job, ratio: Ratio) -> List<Shortage>? {
  claim if result is some(order) {
    is_enough(job, ratio, order)
  } else {
    not is_enough(job, ratio, top_up(job))
  }

  quickly_found = Footing.all.flat_map(footing => finishes_from_full_depot(job, ratio, footing))
  if least_lacking(job, quickly_found) is some(order) and is_enough(job, ratio, order) {
    return order
  }

  everything = top_up(job)
  lacking = try least_lacking(job, find_finishes(restocked(job, everything), ratio))

  // With less than everything, the search may spend its work before it comes to that ramp.
  if is_enough(job, ratio, lacking) { lacking } else { pared(job, ratio, everything) }
}

// The fewest extra parts that would build one of these.
fn least_lacking(job: Job, finishes: [Finish]) -> List<Shortage>? {
  claim (result is none) == finishes.is_empty()

  orders = finishes.map(finish => {
    review(finish.applied_to(job), finish.pieces).faults.filter_map(fault => {
      :short_of(part, needed) = fault else return none
      Shortage { part, count: needed - job.stock.count(part) }
    })
  })

  orders.min_by(order => order.sum(shortage => shortage.count))
}

// Cuts each line to the first of 0, 1, 2, 4 and so on that would do, since taking off hundreds of
// items one at a time would need a search for each.
fn pared(job: Job, ratio: Ratio, ample: [Shortage]) -> List<Shortage> {
  proved require is_enough(job, ratio, ample)
  claim is_enough(job, ratio, result)

  var order: List<Shortage> = ample
  for line in ample {
    var count = 0
    while count < line.count {
      var cut = order.filter(other => other.part != line.part)
      if count > 0 { cut.push(Shortage { ..line, count }) }
      if is_enough(job, ratio, cut) {
        order = cut
        break
      }

      count = max(1, 2 * count)
    }
  }

  order
}

// Orders for more parts, and what they'd do to the depot.
import ./job { Job }
import ./stock { Part, catalogue, full_count }

// One line of an order.
pub data Shortage { part: Part, count: Int }

pub spec fn count_of(part: Part, order: [Shortage]) -> Int {
  order.sum(shortage => if shortage.part == part { shortage.count } else { 0 })
}

pub fn restocked(job: Job, order: [Shortage]) -> Job {
  claim identical(result, Job { ..job, stock: result.stock })
  claim every part: Part {
    result.stock.count(part) == job.stock.count(part) + count_of(part, order)
  }

  var more = copy job
  for shortage in order {
    more.stock.counts[shortage.part] = more.stock.count(shortage.part) + shortage.count
  }

  more
}

// The order that would fill the depot.
pub fn top_up(job: Job) -> List<Shortage> {
  claim every part: Part { job.stock.count(part) + count_of(part, result) == full_count }

  var order = List<Shortage>()
  for i, part in catalogue {
    invariant every other: Part {
      count_of(other, order)
        == if catalogue[..i].has(other) { full_count - job.stock.count(other) } else { 0 }
    }

    count = full_count - job.stock.count(part)
    if count > 0 { order.push(Shortage { part, count }) }
  }

  order
}

pub fn with_full_depot(job: Job) -> Job { restocked(job, top_up(job)) }

// So many items, to come off one line of an order.
pub data Cut { line: Size, items: Int }

pub fn after_cut(order: [Shortage], cut: Cut) -> List<Shortage> {
  require cut.line < order.size
  claim every part: Part {
    count_of(part, result)
      == count_of(part, order) - if part == order[cut.line].part { cut.items } else { 0 }
  }

  var fewer: List<Shortage> = order
  if fewer[cut.line].count == cut.items {
    _ = fewer.remove(cut.line)
  } else {
    fewer[cut.line].count -= cut.items
  }

  fewer
}

// Works out whether it's the depot that stands in the way, when no finish is found.
import ./finishes { find_finishes, finishes_from_full_depot }
import ./job { Job }
import ./limits { Ratio }
import ./review { review }
import ./stock { Part }

pub data Shortage { part: Part, count: Int }

// Whether the page would offer a finish once the order had come, without Keep looking.
fn is_enough(job: Job, ratio: Ratio, order: [Shortage]) -> Bool {
  not find_finishes(restocked(job, order), ratio).is_empty()
}

fn restocked(job: Job, order: [Shortage]) -> Job {
  claim identical(result, Job { ..job, stock: result.stock })
  claim every part: Part {
    result.stock.count(part) == job.stock.count(part) + count_of(part, order)
  }

  var more = copy job
  for shortage in order {
    more.stock.counts[shortage.part] = more.stock.count(shortage.part) + shortage.count
  }

  more
}

// The order with one item taken off this line.
fn one_fewer(order: [Shortage], line: Size) -> List<Shortage> {
  require line < order.size
  claim every part: Part {
    count_of(part, result) == count_of(part, order) - if part == order[line].part { 1 } else { 0 }
  }

  var fewer: List<Shortage> = order
  if fewer[line].count == 1 { _ = fewer.remove(line) } else { fewer[line].count -= 1 }
  fewer
}

spec fn count_of(part: Part, order: [Shortage]) -> Int {
  order.sum(shortage => if shortage.part == part { shortage.count } else { 0 })
}

// The fewest extra parts among the finishes that a full depot would allow. It's empty if even that
// has none.
pub fn parts_to_order(job: Job, ratio: Ratio) -> List<Shortage> {
  // An order is enough, and has nothing to spare.
  claim result.is_empty() or is_enough(job, ratio, result)
  claim every line in 0..result.size { not is_enough(job, ratio, one_fewer(result, line)) }

  orders = finishes_from_full_depot(job, ratio).map(finish => {
    review(job, finish.pieces).faults.filter_map(fault => {
      :short_of(part, needed) = fault else return none
      Shortage { part, count: needed - job.stock.count(part) }
    })
  })

  orders.min_by(order => order.sum(shortage => shortage.count)) else []
}

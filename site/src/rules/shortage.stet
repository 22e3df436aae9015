// Works out whether it's the depot that stands in the way, when no finish is found.
import ./finishes { finishes_from_full_depot }
import ./job { Job }
import ./limits { Ratio }
import ./review { review }
import ./stock { Part }

pub data Shortage { part: Part, count: Int }

// The fewest extra parts among the finishes that a full depot would allow. It's empty if even that
// has none.
pub fn parts_to_order(job: Job, ratio: Ratio) -> List<Shortage> {
  orders = finishes_from_full_depot(job, ratio).map(finish => {
    review(job, finish.pieces).faults.filter_map(fault => {
      :short_of(part, needed) = fault else return none
      Shortage { part, count: needed - job.stock.count(part) }
    })
  })

  orders.min_by(order => order.sum(shortage => shortage.count)) else []
}

// Picks a few finishes that differ in ways that matter.
import ./finish { Finish }

const most_offers = 3

pub table Merit | label: Str {
  least_earth   | "Least earth"
  shortest      | "Shortest"
  fewest_turns  | "Fewest turns"
  nearest_gate  | "Nearest the gate"
  most_kept     | "Keeps most of yours"
}

// Less is better.
table cost(merit: Merit, finish: Finish) -> Int {
  :least_earth  | _ => finish.earth.moved()
  :shortest     | _ => finish.length()
  :fewest_turns | _ => finish.turns()
  :nearest_gate | _ => finish.way.length()
  :most_kept    | _ => -finish.kept
}

// The best finish for each merit, topped up with the next best. The one that moves least earth
// comes first, which is the shortest if none has a pad.
pub fn shortlist(finishes: [Finish]) -> List<Finish> {
  claim every finish in result { finishes.has(finish) }
  claim result.is_empty() == finishes.is_empty()
  claim if result.first() is some(first) {
    every finish in finishes {
      first.earth.moved() < finish.earth.moved()
        or (first.earth.moved() == finish.earth.moved() and first.length() <= finish.length())
    }
  }

  ranked = finishes.sorted_by(
    finish => (finish.earth.moved(), finish.length(), finish.pieces.size, finish.way.length())
  )
  var chosen = Set<Size>()

  // The first is always offered, whatever the merits are.
  if not ranked.is_empty() { chosen.add(0) }
  for merit in Merit.all {
    least = ranked.map(finish => cost(merit, finish)).min() else break
    if ranked.find_where(finish => cost(merit, finish) == least) is some(best) { chosen.add(best) }
  }

  for index in 0..ranked.size {
    invariant ranked.is_empty() or chosen.has(0)

    if chosen.size < most_offers { chosen.add(index) }
  }

  var picked = List<Finish>()
  for index, finish in ranked {
    invariant if index == 0 { picked.is_empty() } else { picked.first() == ranked[0] }

    if chosen.has(index) { picked.push(finish) }
  }

  picked
}

// The ways in which no rival is better than this finish, and some rival is worse.
pub fn merits(finish: Finish, rivals: [Finish]) -> List<Merit> {
  Merit.all.filter(merit => {
    rivals.all(rival => cost(merit, rival) >= cost(merit, finish))
      and rivals.any(rival => cost(merit, rival) > cost(merit, finish))
  })
}

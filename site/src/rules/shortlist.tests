import ./earth { Earth }
import ./geometry { Point }
import ./parts { Piece }
import ./way { Way }

fn finish(sections: Size, turns: Size, to_gate: Int) -> Finish {
  Finish {
    pieces: List.filled(turns, Piece.landing(:turning, :left))
      + List.filled(sections, Piece.section(:s2400, 0)),
    kept: 0,
    way: Way { points: [Point { x: 0, y: 0 }, Point { x: 0, y: to_gate }] },
  }
}

test "the best for each merit beats one that's merely short" {
  (short, second, plain, near) =
    (finish(1, 2, 900), finish(1, 3, 900), finish(4, 1, 900), finish(3, 2, 100))
  picked = shortlist([plain, second, near, short])
  expect picked == [short, near, plain]
  expect picked.map(one => merits(one, picked)) == [[:shortest], [:nearest_gate], [:fewest_turns]]
}

test "if one finish is best at everything, the next shortest make up the number" {
  all = [finish(4, 1, 900), finish(3, 1, 900), finish(2, 1, 900), finish(1, 1, 100)]
  expect shortlist(all) == [all[3], all[2], all[1]]
  expect merits(all[3], all) == [:shortest, :nearest_gate]
  expect shortlist([]) == []
}

test "a finish that keeps more of the surveyor's pieces is offered, though it's the longest" {
  keeping = Finish { ..finish(5, 1, 900), kept: 2 }
  picked = shortlist([keeping, finish(3, 1, 900), finish(2, 1, 900), finish(1, 1, 900)])
  expect picked.last() == keeping and merits(keeping, picked) == [:most_kept]
}

test "of finishes with pads, the one that moves least earth comes first, though it's the longest" {
  short = Finish { ..finish(1, 1, 900), earth: Earth { filled: 50 } }
  middle = Finish { ..finish(2, 1, 900), earth: Earth { dug: 50 } }
  long = Finish { ..finish(3, 1, 900), earth: Earth { dug: 20, filled: 20 } }
  picked = shortlist([short, middle, long])
  expect picked == [long, short, middle]
  expect picked.map(one => merits(one, picked)) == [[:least_earth], [:shortest], []]
}

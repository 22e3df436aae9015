// Finishes and orders for a ramp that's shifted along the wall.
import random
import ./answer { Searched }
import ./exhaustive { shortest_of_all }
import ./finishes { find_finishes, further_look }
import ./helpers { blank_job, down_300, down_the_slope, made_up_job, steep_job }
import ./job { Job }
import ./parts { total_length }
import ./review { review }
import ./shortage { Shortage, parts_to_order }
import ./survey { Shift, Survey }
import ./sweep { Bookmark }

fn shifted(job: Job, shift: Shift) -> Job { Job { ..job, survey: Survey { ..job.survey, shift } } }

test "a door by the fence gets a finish once she shifts the ramp, at once or by looking further" {
  job = shifted(blank_job(door: 600), each(-150, 150))
  fits = job.survey.shift > 0
  expect find_finishes(job, 12).is_empty() != fits
  expect further_look(job, 12, [Bookmark { kept: 0 }]).finishes.is_empty() != fits
}

test "a top landing that's been shifted off the doorway is swapped for a wider one" {
  job = shifted(blank_job(pieces: down_300), 301)
  found = find_finishes(job, 12)
  expect not found.is_empty()
  expect found.all(finish => finish.kept == 0 and finish.pieces[0] is :landing(:large, _))
}

test "an order has the landing that the shift needs" {
  var job = shifted(blank_job(), -450)
  job.stock.counts[:landing(:large)] = 0
  expect parts_to_order(job, 12) == [Shortage { part: :landing(:large), count: 1 }]
}

test "a shift that no landing could span ends the search, with nothing to order" {
  job = Job { ..shifted(blank_job(), each(-451, 600)), groundworks: each(:off, :allowed) }
  expect review(job, []).faults == [:shifted_too_far(450)]
  expect Searched(job, 12).answer(job, 12) == :nothing([])
}

test "a finish's pad is at the foot of the shifted ramp" {
  job = Job { ..shifted(steep_job(), 120), pieces: down_the_slope }
  finish = find_finishes(job, 12).first_where(it => it.pieces == job.pieces)
    else panic("it only lacks a pad")
  expect finish.pad == -300 and finish.paving[0].area().centre().x == 1620
}

test "with any shift, offers span the doorway, and the shortest is as short as any ramp" {
  set_time_limit(5m)
  var with_a_ramp = 0
  for seed in 0..80 {
    var rng = random.new(seed)
    job = shifted(
      made_up_job(seed, if seed % 3 == 0 { :scarce } else { :plain }),
      rng.between(-500, 500),
    )
    found = find_finishes(job, 12)
    for finish in found {
      top = review(job, finish.pieces).layout.placed[0].area()
      expect top.left <= job.survey.door.centre - 450 and job.survey.door.centre + 450 <= top.right
    }

    expected = shortest_of_all(job, 12, 8400).map(pieces => total_length(pieces))
    offered = found.map(finish => finish.length()).filter(length => length <= 8400).min()
    expect (seed, offered) == (seed, expected)
    if expected is not none { with_a_ramp += 1 }
  }

  expect with_a_ramp >= 15
}

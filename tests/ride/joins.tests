// Joining picks into longer stretches.

import random
import ../../densest {
  Goal, RideBarrier, RideOptions, RideStretch, joined_top_in_ride, top_in_ride,
}
import ../helpers { samples_of }
import ../ride_model
import ./rides { Case, long_climb, summary }

fn joined(
  count: Int,
  distance: F64,
  options: RideOptions = RideOptions {},
) -> List<(Int, Int, F64, F64)?> {
  joined_top_in_ride(long_climb, 1000.0, 1.0, count, distance, options).map(it => summary(it))
}

test "picks that touch are joined, even at a stop, and without its drift" {
  distance = each(0.0, 0.4)
  expect joined(5, distance) == [(0, 4, 210.0, 3.0), (5, 6, 50.0, 1.0), (7, 9, 100.0, 1.0)]

  climb = joined_top_in_ride(long_climb, 1000.0, 1.0, 5, distance)[0]
  expect climb.average() == 70.0
  expect climb == RideStretch {
    first: 0,
    last: 4,
    from: 0.0,
    to: 3.0,
    amount: 210.0,
    width: 3.0,
    whole_amount: 210_000,
    whole_width: 3000,
  }
}

test "a joined stretch takes in a dip that's no wider than the rounded distance" {
  expect joined(5, each(0.5, 0.4996)) == [(0, 6, 250.0, 4.5), (7, 9, 100.0, 1.0)]
  expect joined(5, 1.5) == [(0, 9, 260.0, 7.0)]
}

test "a dip may be of any depth, so a joined climb may descend" {
  samples = samples_of([(0.0, 0.0), (1.0, 50.0), (2.0, -200.0), (3.0, -150.0)])
  expect joined_top_in_ride(samples, 1000.0, 1.0, 2, 1.0).map(it => summary(it))
    == [(0, 3, -150.0, 3.0)]
}

test "the count limits the picks before any are joined" {
  expect joined(3, 0.0) == [(1, 4, 150.0, 2.0), (7, 9, 100.0, 1.0)]
  expect joined(2, 4.0) == [(1, 9, 200.0, 6.0)]
  expect joined(each(0, -1), 4.0).is_empty()
}

test "below a distance of 0, the picks come back unchanged, in the order that they were ridden" {
  stretches = joined_top_in_ride(long_climb, 1000.0, 1.0, 5, each(-1.0, -0.0005))
  expect stretches.map(it => (it.first, it.last)) == [(0, 1), (1, 2), (3, 4), (5, 6), (7, 9)]
  expect stretches == top_in_ride(long_climb, 1000.0, 1.0, 5).sorted_by(it => it.first)
}

test "a negative distance that rounds to 0 counts as 0" {
  expect joined(5, each(-0.0, -0.0004)) == joined(5, 0.0)
}

test "descents are joined too" {
  options = RideOptions { goal: :lowest }
  expect joined(2, 1.0, options) == [(6, 10, -50.0, 3.5)]
  expect joined(2, 0.9, options) == [(6, 7, -90.0, 1.5), (9, 10, -60.0, 1.0)]
}

test "picks aren't joined across a barrier, even if they touch" {
  expect joined(5, 1.5, RideOptions { barriers: [:point(2.0)] })
    == [(0, 2, 140.0, 2.0), (3, 9, 120.0, 5.0)]

  barrier = each(RideBarrier.point(3.0), :point(3.2), :point(3.5), :range(3.1, 3.4))
  expect joined(5, 1.5, RideOptions { barriers: [barrier] })
    == [(0, 4, 210.0, 3.0), (5, 9, 60.0, 3.5)]
}

test "a range that rounds to a point keeps picks apart, and a wider one rules out their steps" {
  samples = samples_of([(1.0, 0.0), (2.0, 5.0), (3.0, 9.0)])
  narrow = RideOptions { barriers: [:range(1.96, 2.04)] }
  expect joined_top_in_ride(samples, 10.0, 1.0, 9, 0.0, narrow).map(it => summary(it))
    == [(0, 1, 5.0, 1.0), (1, 2, 4.0, 1.0)]

  wide = RideOptions { barriers: [:range(1.94, 2.06)] }
  expect joined_top_in_ride(samples, 10.0, 1.0, 9, 0.0, wide).is_empty()
}

test "picks aren't joined across a dropout" {
  expect joined(5, 1.5, RideOptions { longest_step: 1.5 }) == [(0, 9, 260.0, 7.0)]
  expect joined(5, 1.5, RideOptions { longest_step: 1.4 })
    == [(0, 6, 250.0, 4.5), (7, 9, 100.0, 1.0)]
}

test "a step across position 0 is joined or dropped by its own width" {
  samples = samples_of([(-0.1, 9.0), (1.0, 5.0), (2.0, 0.0)])
  allowed = RideOptions { goal: :lowest, longest_step: 1.1 }
  stretches = joined_top_in_ride(samples, 10.0, 1.0, 9, 0.0, allowed)
  expect stretches.map(it => summary(it)) == [(0, 2, -9.0, 2.1)] and stretches[0].whole_width == 21

  dropped = RideOptions { goal: :lowest, longest_step: 1.0 }
  expect joined_top_in_ride(samples, 10.0, 1.0, 9, 0.0, dropped).map(it => summary(it))
    == [(1, 2, -5.0, 1.0)]
}

test "a pick that would take a stretch past the maximum width starts a new one" {
  expect joined(5, 1.5, RideOptions { max_width: 7.0 }) == [(0, 9, 260.0, 7.0)]
  expect joined(5, 1.5, RideOptions { max_width: 2.5 })
    == [(0, 2, 140.0, 2.0), (3, 6, 110.0, 2.5), (7, 9, 100.0, 1.0)]
}

test "a joined stretch's totals may be the largest that fit" {
  least = F64(Int.min_value())
  samples = samples_of([(least, least), (-1024.0, -1024.0), (-1.0, -1.0)])
  options = RideOptions { goal: each(Goal.all) }
  expect joined_top_in_ride(samples, 1.0, 0.0, 2, 0.0, options)
      .map(it => (it.whole_amount, it.whole_width))
    == [(Int.max_value(), Int.max_value())]
}

test "joined picks match the model, and each pick is inside exactly one of them" (seed: Int) {
  var rng = random.new(seed)
  for _ in 0..5 {
    Case { samples, scale, min_width, options } = Case(edit rng)

    // Narrow picks leave more to join, and a low count leaves gaps between them.
    least = if rng.chance(0.5) { min_width } else { 0.0 }
    count = rng.below(12)
    distance = F64(rng.between(-2, 32)) / 16.0
    stretches = joined_top_in_ride(samples, scale, least, count, distance, options)
    expect stretches == ride_model.joined_picks(samples, scale, least, count, distance, options)
    for pick in top_in_ride(samples, scale, least, count, options) {
      expect stretches.count(it => it.first <= pick.first and pick.last <= it.last) == 1
    }
  }
}

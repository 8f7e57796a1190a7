// The best stretch of a ride, further picks, and many minimum widths.

import random
import ../../densest { best_for_each_in_ride, best_in_ride, top_in_ride }
import ../helpers { samples_of }
import ../ride_model
import ./rides { Case, picks_of, ride, summary }

test "picks share no step, and stop when no room is left" {
  expect picks_of(1.0, count: 9) == [
    (5, 6, 80.0, 1.0),
    (2, 3, 60.0, 1.0),
    (6, 8, 60.0, 1.5),
    (1, 2, 30.0, 1.0),
    (8, 10, -95.0, 2.0),
  ]
  expect picks_of(1.0, count: 2) == picks_of(1.0, count: 9)[..2]
  expect picks_of(1.0, count: each(0, -1)).is_empty()
}

test "many minimum widths are answered in the order that they were given" {
  expect best_for_each_in_ride(ride, 1000.0, [6.5, 1.0, 7.0, 2.5]).map(summary)
    == [(1, 10, 135.0, 6.5), (5, 6, 80.0, 1.0), none, (2, 8, 200.0, 3.5)]
}

test "a ride may begin at the least position that fits" {
  least = F64(Int.min_value())
  expect best_in_ride(samples_of([(least, 0.0), (-1.0, 1.0)]), 1.0, 0.0)?.whole_width
    == Int.max_value()
}

test "the best stretch matches a check of every permitted one" (seed: Int) {
  var rng = random.new(seed)
  for _ in 0..5 {
    Case { samples, scale, min_width, options } = Case(edit rng)
    expect best_in_ride(samples, scale, min_width, options)
      == ride_model.best(samples, scale, min_width, options)
  }
}

test "each further stretch is the best that the earlier ones left" (seed: Int) {
  var rng = random.new(seed)
  for _ in 0..5 {
    Case { samples, scale, min_width, options } = Case(edit rng)
    expected = ride_model.all_picks(samples, scale, min_width, options)
    expect top_in_ride(samples, scale, min_width, Int.max_value(), options) == expected
    expect top_in_ride(samples, scale, min_width, 2, options) == expected.first_items(2)
  }
}

test "each of many minimum widths matches the model, and a higher one is never better" (seed: Int) {
  var rng = random.new(seed)
  Case { samples, scale, options, .. } = Case(edit rng)
  widths = List.filled_by(8, _ => F64(rng.between(-2, 48)) / 16.0)
  answers = best_for_each_in_ride(samples, scale, widths, options)
  expect answers == widths.map(width => ride_model.best(samples, scale, width, options))

  sign = if options.goal == :highest { 1.0 } else { -1.0 }
  for low, loose in answers {
    for high, strict in answers {
      if widths[low] <= widths[high] and strict is some(wide) {
        expect loose is some(narrow)
          and not ride_model.improves_on(wide, narrow, options)
          and sign * wide.average() <= sign * narrow.average()
      }
    }
  }
}

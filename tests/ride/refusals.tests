// What the searches of a ride refuse, and which problem they name.

import ../../densest {
  Goal, RideBarrier, RideOptions, RideProblem, Sample, best_for_each_in_ride, best_in_ride,
  joined_top_in_ride, top_in_ride,
}
import ../helpers { nan, outcome_of, samples_of }
import ../ride_model
import ./rides { long_climb, ride }

test "a sample at fault is named by its index in the caller's list" {
  samples = samples_of([(0.0, 0.0), (1.0, nan), (2.0, 5.0), (1.5, 6.0)])
  expect best_in_ride(samples, 1000.0, 0.0) fails :position_falls(3)
}

test "a limit that isn't finite or is too large is refused, even if there's nothing to search" {
  bad = each(nan, F64.infinity(), -F64.infinity(), 1e16, -1e16)
  samples = ride[..each(0, ride.size)]
  expect best_in_ride(samples, 1000.0, bad) fails :min_width_out_of_range
  expect best_in_ride(samples, 1000.0, 2.0, RideOptions {
    max_width: bad,
  }) fails :max_width_out_of_range

  expect best_in_ride(samples, 1000.0, 2.0, RideOptions {
    longest_step: bad,
  }) fails :longest_step_out_of_range

  barrier = each(RideBarrier.point(bad), :range(bad, 0.0), :range(0.0, bad))
  options = RideOptions { barriers: [:point(1.0), barrier] }
  expect best_in_ride(samples, 1000.0, 2.0, options) fails :barrier_out_of_range(1)
}

test "a range that ends before it begins is refused, even if rounding would hide that" {
  options = RideOptions { barriers: [:point(1.0), :range(4.0, each(3.0, 3.9999)), :point(nan)] }
  expect best_in_ride(ride, 1000.0, 2.0, options) fails :range_backward(1)
}

test "a joining distance that isn't finite or is too large is refused, after any other problem" {
  bad = each(nan, F64.infinity(), -F64.infinity(), 1e16, -1e16)
  count = each(0, 5)
  expect joined_top_in_ride(
    long_climb,
    1000.0,
    1.0,
    count,
    bad,
  ) fails :joining_distance_out_of_range
  expect joined_top_in_ride([], 1000.0, 1.0, count, bad) fails :joining_distance_out_of_range
  expect joined_top_in_ride(long_climb, 0.0, 1.0, count, bad) fails :scale_out_of_range
  expect joined_top_in_ride(long_climb, 0.1, 1.0, count, bad) fails :scale_too_coarse(1)
  expect joined_top_in_ride(long_climb, 1000.0, nan, count, bad) fails :min_width_out_of_range
  options = RideOptions { barriers: [:range(4.0, 3.0)] }
  expect joined_top_in_ride(long_climb, 1000.0, 1.0, count, bad, options) fails :range_backward(0)
}

test "bad input is refused even if nothing is asked for" {
  expect best_for_each_in_ride(ride, 1000.0, []).is_empty()
  expect best_for_each_in_ride(ride, 0.1, []) fails :scale_too_coarse(2)
  expect best_for_each_in_ride(ride, 1000.0, [1.0, nan]) fails :min_width_out_of_range
  expect top_in_ride(ride, 1000.0, nan, count: 0) fails :min_width_out_of_range
  options = RideOptions { barriers: [:range(4.0, 3.0)] }
  expect best_for_each_in_ride(ride, 1000.0, [], options) fails :range_backward(0)
  expect top_in_ride(ride, 1000.0, 2.0, 0, options) fails :range_backward(0)
}

test "all four searches name the same first problem" {
  // The problems are mended one at a time, in the order that they're named.
  (last_position, min_width, max_width, longest_step, problem) = each(
    (1.0, nan, nan, nan, RideProblem.position_falls(2)),
    (3.0, nan, nan, nan, RideProblem.min_width_out_of_range),
    (3.0, 1.0, nan, nan, RideProblem.max_width_out_of_range),
    (3.0, 1.0, 5.0, nan, RideProblem.longest_step_out_of_range),
    (3.0, 1.0, 5.0, 5.0, RideProblem.range_backward(0)),
  )
  samples = samples_of([(0.0, 0.0), (2.0, 0.0), (last_position, 0.0)])
  options = RideOptions { max_width, longest_step, barriers: [:range(2.0, 1.0)] }
  expect best_in_ride(samples, 1000.0, min_width, options) fails named and named == problem
  expect best_for_each_in_ride(samples, 1000.0, [min_width], options) fails named
    and named == problem
  expect top_in_ride(samples, 1000.0, min_width, 9, options) fails named and named == problem
  expect joined_top_in_ride(samples, 1000.0, min_width, 9, nan, options) fails named
    and named == problem
}

fn ends_as_model_does(samples: [Sample], scale: F64, min_width: F64, options: RideOptions) -> Bool {
  outcome_of(() => best_in_ride(samples, scale, min_width, options))
    == outcome_of(() => ride_model.best(samples, scale, min_width, options))
}

test "any input gives the model's stretch or its problem" (
  samples: List<Sample>,
  scale: F64,
  min_width: F64,
  options: RideOptions,
) {
  expect ends_as_model_does(samples, scale, min_width, options)
  expect ends_as_model_does(ride, 1000.0, min_width, options)
}

test "any input gives the model's joined picks or its problem" (
  samples: List<Sample>,
  scale: F64,
  min_width: F64,
  count: Int,
  distance: F64,
  options: RideOptions,
) {
  expect outcome_of(() => joined_top_in_ride(samples, scale, min_width, count, distance, options))
    == outcome_of(
      () => ride_model.joined_picks(samples, scale, min_width, count, distance, options)
    )
  expect outcome_of(() => joined_top_in_ride(long_climb, 1000.0, 1.0, count, distance, options))
    == outcome_of(() => ride_model.joined_picks(long_climb, 1000.0, 1.0, count, distance, options))
}

test "every four odd samples give the model's stretch or its problem" {
  positions = [-5e18, 0.0, 0.4, 5e18]
  kinds = positions.flat_map(position => [-5e18, 5e18].map(level => Sample { position, level }))
    + samples_of([(1.0, 0.0), (1.0, nan), (1.0, F64.infinity())])
  options = RideOptions { goal: each(Goal.all) }
  first = kinds[each(0..kinds.size)]
  for code in 0..kinds.size.pow(3) {
    rest = List.filled_by(3, index => kinds[code / kinds.size.pow(index) % kinds.size])
    expect ends_as_model_does([first] + rest, 1.0, 0.0, options)
  }
}

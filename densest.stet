// Finds the consecutive stretch of items with the best average, among those of at least some width.

pub module

must not panic

import ./ride/answer
import ./ride/request
import ./ride/ride_search { RideSearch }
import ./ride_rules { fits_scale }
import ./rules { is_best, is_best_left, is_first_problem, is_valid_input }
import ./sample_rules { are_items_between, are_valid_samples, is_first_sample_problem }
import ./search/input
import ./search/item_search { ItemSearch }
import ./search/samples as sampling
import ./search/stretch

pub type Barrier = input.Barrier
pub type Goal = input.Goal
pub type Item = input.Item
pub type Options = input.Options
pub type Problem = input.Problem
pub type RideBarrier = request.RideBarrier
pub type RideOptions = request.RideOptions
pub type RideProblem = request.RideProblem
pub type RideStretch = answer.RideStretch
pub type Sample = input.Sample
pub type Stretch = stretch.Stretch

// Returns the permitted stretch with the best average, or none if no stretch is permitted. A tie
// goes to the earlier start, and then to the earlier end. It takes linear time.
pub fn best(items: [Item], min_width: Int, options: Options = Options {}) -> Stretch?
    fails Problem {
  claim terminates
  claim succeeds == is_valid_input(items, options)
  claim if fails problem { is_first_problem(items, options, problem) }
  claim if succeeds { is_best(items, min_width, options, result) }

  ItemSearch(items, options).best(min_width)
}

// Returns what `best` would for each of the minimum widths, which may be in any order. It takes at
// most one search for each.
pub fn best_for_each(
  items: [Item],
  min_widths: [Int],
  options: Options = Options {},
) -> List<Stretch?> fails Problem {
  claim terminates
  claim succeeds == is_valid_input(items, options)
  claim if fails problem { is_first_problem(items, options, problem) }
  claim if succeeds {
    result.size == min_widths.size
      and every at, min_width in min_widths { is_best(items, min_width, options, result[at]) }
  }

  ItemSearch(items, options).best_for_each(min_widths)
}

// Returns up to `count` stretches. The first is what `best` returns, and each of the others is the
// best that shares no item with an earlier one. It takes O(n log n) time, whatever the count.
pub fn top(
  items: [Item],
  min_width: Int,
  count: Int,
  options: Options = Options {},
) -> List<Stretch> fails Problem {
  claim terminates
  claim succeeds == is_valid_input(items, options)
  claim if fails problem { is_first_problem(items, options, problem) }
  claim if succeeds {
    every at, pick in result { is_best_left(items, min_width, options, result[..at], pick) }
  }

  // It only stops short if nothing is left.
  claim if succeeds { result.size <= max(count, 0) }
  claim if succeeds and result.size < count {
    is_best_left(items, min_width, options, result, none)
  }

  ItemSearch(items, options).top(min_width, count)
}

// Makes item i from the change between samples i and i + 1, so a stretch runs from sample `start`
// to sample `end`. Positions and levels are multiplied by `scale`, so a scale of 1000 turns meters
// into millimeters. Each is then rounded to the nearest whole number, and a half goes away from 0.
// The scale has to be positive, and the rounded positions have to rise.
pub fn items_between(samples: [Sample], scale: F64) -> List<Item> fails Problem {
  claim terminates
  claim succeeds == are_valid_samples(samples, scale)
  claim if fails problem { is_first_sample_problem(samples, scale, problem) }
  claim if succeeds { are_items_between(samples, scale, result) }

  sampling.items_between(samples, scale)
}

// Returns the best stretch of a ride as it was recorded, stops and missing samples included. Widths
// and positions are in the samples' own units, and each is rounded as `items_between` would round a
// sample. Ties go as in `best`.
pub fn best_in_ride(
  samples: [Sample],
  scale: F64,
  min_width: F64,
  options: RideOptions = RideOptions {},
) -> RideStretch? fails RideProblem {
  spec widths_fit = fits_scale(min_width, scale)
  claim terminates
  claim succeeds == ride_rules.is_valid_input(samples, scale, widths_fit, options)
  claim if fails problem {
    ride_rules.is_first_problem(samples, scale, widths_fit, options, problem)
  }

  claim if succeeds {
    ride_rules.is_best_left(samples, scale, min_width, options, [], result)
  }

  RideSearch(samples, scale, [min_width], options).best()
}

// Returns what `best_in_ride` would for each of the minimum widths, which may be in any order.
pub fn best_for_each_in_ride(
  samples: [Sample],
  scale: F64,
  min_widths: [F64],
  options: RideOptions = RideOptions {},
) -> List<RideStretch?> fails RideProblem {
  spec widths_fit = every min_width in min_widths { fits_scale(min_width, scale) }
  claim terminates
  claim succeeds == ride_rules.is_valid_input(samples, scale, widths_fit, options)
  claim if fails problem {
    ride_rules.is_first_problem(samples, scale, widths_fit, options, problem)
  }

  claim if succeeds {
    result.size == min_widths.size and every at, min_width in min_widths {
      ride_rules.is_best_left(samples, scale, min_width, options, [], result[at])
    }
  }

  RideSearch(samples, scale, min_widths, options).best_for_each()
}

// Returns up to `count` stretches. The first is what `best_in_ride` returns, and each of the others
// is the best that shares no step with an earlier one.
pub fn top_in_ride(
  samples: [Sample],
  scale: F64,
  min_width: F64,
  count: Int,
  options: RideOptions = RideOptions {},
) -> List<RideStretch> fails RideProblem {
  spec widths_fit = fits_scale(min_width, scale)
  claim terminates
  claim succeeds == ride_rules.is_valid_input(samples, scale, widths_fit, options)
  claim if fails problem {
    ride_rules.is_first_problem(samples, scale, widths_fit, options, problem)
  }

  claim if succeeds {
    every at, pick in result {
      ride_rules.is_best_left(samples, scale, min_width, options, result[..at], pick)
    }
  }

  // It only stops short if nothing is left.
  claim if succeeds { result.size <= max(count, 0) }
  claim if succeeds and result.size < count {
    ride_rules.is_best_left(samples, scale, min_width, options, result, none)
  }

  RideSearch(samples, scale, [min_width], options).top(count)
}

// Returns the picks of `top_in_ride` in the order that they were ridden, and joins each to the
// stretch before it if it begins within `joining_distance` of that one's end. A joined stretch
// takes in the steps between its picks. A pick isn't joined if the stretch would then cross a
// barrier or a dropout, or be wider than the maximum.
pub fn joined_top_in_ride(
  samples: [Sample],
  scale: F64,
  min_width: F64,
  count: Int,
  joining_distance: F64,
  options: RideOptions = RideOptions {},
) -> List<RideStretch> fails RideProblem {
  spec widths_fit = fits_scale(min_width, scale)
  spec can_pick = ride_rules.is_valid_input(samples, scale, widths_fit, options)
  claim terminates
  claim succeeds == (can_pick and fits_scale(joining_distance, scale))
  claim if fails problem {
    if can_pick {
      problem is :joining_distance_out_of_range
    } else {
      ride_rules.is_first_problem(samples, scale, widths_fit, options, problem)
    }
  }

  claim if succeeds {
    top_in_ride(samples, scale, min_width, count, options) returns picked
      and ride_rules.are_joined(
        samples, scale, min_width, joining_distance, options, picked, result,
      )
  }

  RideSearch(samples, scale, [min_width], options).joined_top(count, joining_distance)
}

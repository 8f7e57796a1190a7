// What the searches of a ride promise, in terms of the caller's own samples. Their claims are
// written with these definitions, which use none of their code but `scaled_exactly`.

import ./ride/answer { RideStretch }
import ./ride/request { RideBarrier, RideOptions, RideProblem }
import ./rules { max_total }
import ./sample_rules { has_units, is_valid_scale, level_at, position_at, units_of }
import ./scaling { scaled_exactly }
import ./search/input { Goal, Sample }

// There's a sample at this index, and it isn't missing.
pub spec fn is_present(samples: [Sample], at: Int) -> Bool {
  0 <= at < samples.size and not samples[at].position.is_nan() and not samples[at].level.is_nan()
}

// The last sample before `at` that isn't missing, or -1 if there's none.
pub spec fn previous(samples: [Sample], at: Int) -> Int {
  claim result == -1 or (result < at and is_present(samples, result))
  claim every later in result + 1..at { not is_present(samples, later) }

  if at <= 0 {
    -1
  } else if is_present(samples, at - 1) {
    at - 1
  } else {
    previous(samples, at - 1)
  }
}

// A step that isn't a stop ends at this sample.
pub spec fn is_arrival(samples: [Sample], at: Int) -> Bool {
  before = previous(samples, at)
  is_present(samples, at) and before >= 0 and samples[before].position != samples[at].position
}

// A step that isn't a stop begins at this sample.
pub spec fn is_departure(samples: [Sample], at: Int) -> Bool {
  any next in 0..samples.size { is_arrival(samples, next) and previous(samples, next) == at }
}

// The change of level from the start to this sample, in whole units. It leaves out the stops.
pub spec fn climb_to(samples: [Sample], scale: F64, at: Int) -> Int {
  if at <= 0 { return 0 }
  change = level_at(samples, scale, at) - level_at(samples, scale, previous(samples, at))
  climb_to(samples, scale, at - 1) + if is_arrival(samples, at) { change } else { 0 }
}

pub spec fn amount_between(samples: [Sample], scale: F64, first: Int, last: Int) -> Int {
  climb_to(samples, scale, last) - climb_to(samples, scale, first)
}

pub spec fn width_between(samples: [Sample], scale: F64, first: Int, last: Int) -> Int {
  position_at(samples, scale, last) - position_at(samples, scale, first)
}

pub spec fn falls_to(samples: [Sample], at: Int) -> Bool {
  is_arrival(samples, at) and samples[at].position < samples[previous(samples, at)].position
}

// The sample has moved, but its rounded position hasn't risen.
pub spec fn is_move_lost(samples: [Sample], scale: F64, at: Int) -> Bool {
  is_arrival(samples, at) and width_between(samples, scale, previous(samples, at), at) <= 0
}

// The totals from each earlier sample to this one fit in an Int.
pub spec fn totals_fit_at(samples: [Sample], scale: F64, at: Int) -> Bool {
  every earlier in 0..at {
    if is_present(samples, earlier) {
      width_between(samples, scale, earlier, at) <= max_total
        and -max_total <= amount_between(samples, scale, earlier, at) <= max_total
    }
  }
}

// Nothing is wrong with the scale, or with the samples before `stop`.
pub spec fn is_valid_before(samples: [Sample], scale: F64, stop: Int) -> Bool {
  is_valid_scale(scale) and every at in 0..stop {
    if is_present(samples, at) {
      has_units(samples, scale, at)
        and not falls_to(samples, at)
        and not is_move_lost(samples, scale, at)
        and totals_fit_at(samples, scale, at)
    }
  }
}

pub spec fn is_valid_recording(samples: [Sample], scale: F64) -> Bool {
  is_valid_before(samples, scale, samples.size)
}

// The problem is the scale's, or else it's the first that's met as the samples are read in order.
pub spec fn is_first_recording_problem(
  samples: [Sample],
  scale: F64,
  problem: RideProblem,
) -> Bool {
  match problem {
    :scale_out_of_range => not is_valid_scale(scale)
    :sample_out_of_range(at) => is_valid_before(samples, scale, at)
      and is_present(samples, at)
      and not has_units(samples, scale, at)
    :position_falls(at) => is_valid_before(samples, scale, at)
      and has_units(samples, scale, at)
      and falls_to(samples, at)
    :scale_too_coarse(at) => is_valid_before(samples, scale, at)
      and has_units(samples, scale, at)
      and not falls_to(samples, at)
      and is_move_lost(samples, scale, at)
    :total_too_large(at) => is_valid_before(samples, scale, at)
      and is_present(samples, at)
      and has_units(samples, scale, at)
      and not falls_to(samples, at)
      and not is_move_lost(samples, scale, at)
      and not totals_fit_at(samples, scale, at)
    else => false
  }
}

pub spec fn fits_scale(number: F64, scale: F64) -> Bool { units_of(number, scale) is not none }

// A width or a position that the caller gave, in whole units.
pub spec fn whole(number: F64, scale: F64) -> Int { units_of(number, scale) else 0 }

pub spec fn is_valid_limit(limit: F64?, scale: F64) -> Bool {
  if limit is some(width) { fits_scale(width, scale) } else { true }
}

pub spec fn is_over(width: Int, limit: F64?, scale: F64) -> Bool {
  limit is some(most) and width > whole(most, scale)
}

pub spec fn ends_fit(barrier: RideBarrier, scale: F64) -> Bool {
  match barrier {
    :point(at) => fits_scale(at, scale)
    :range(from, to) => fits_scale(from, scale) and fits_scale(to, scale)
  }
}

pub spec fn is_backward(barrier: RideBarrier, scale: F64) -> Bool {
  barrier is :range(from, to) and (to < from or whole(to, scale) < whole(from, scale))
}

pub spec fn are_valid_barriers(barriers: [RideBarrier], scale: F64, stop: Int) -> Bool {
  0 <= stop <= barriers.size and every at in 0..stop {
    ends_fit(barriers[at], scale) and not is_backward(barriers[at], scale)
  }
}

pub spec fn are_valid_options(options: RideOptions, scale: F64) -> Bool {
  is_valid_limit(options.max_width, scale)
    and is_valid_limit(options.longest_step, scale)
    and are_valid_barriers(options.barriers, scale, options.barriers.size)
}

pub spec fn is_first_barrier_problem(
  barriers: [RideBarrier],
  scale: F64,
  problem: RideProblem,
) -> Bool {
  match problem {
    :barrier_out_of_range(at) => are_valid_barriers(barriers, scale, at)
      and at < barriers.size
      and not ends_fit(barriers[at], scale)
    :range_backward(at) => are_valid_barriers(barriers, scale, at)
      and at < barriers.size
      and ends_fit(barriers[at], scale)
      and is_backward(barriers[at], scale)
    else => false
  }
}

pub spec fn is_first_option_problem(
  options: RideOptions,
  scale: F64,
  problem: RideProblem,
) -> Bool {
  if not is_valid_limit(options.max_width, scale) { return problem is :max_width_out_of_range }
  if not is_valid_limit(options.longest_step, scale) {
    return problem is :longest_step_out_of_range
  }

  is_first_barrier_problem(options.barriers, scale, problem)
}

// `widths_fit` says whether the minimum width, or each of them, fits the scale.
pub spec fn is_valid_input(
  samples: [Sample],
  scale: F64,
  widths_fit: Bool,
  options: RideOptions,
) -> Bool {
  is_valid_recording(samples, scale) and widths_fit and are_valid_options(options, scale)
}

pub spec fn is_first_problem(
  samples: [Sample],
  scale: F64,
  widths_fit: Bool,
  options: RideOptions,
  problem: RideProblem,
) -> Bool {
  if not is_valid_recording(samples, scale) {
    return is_first_recording_problem(samples, scale, problem)
  }

  if not widths_fit { return problem is :min_width_out_of_range }
  is_first_option_problem(options, scale, problem)
}

// Whether a stretch between these two whole positions has the point inside it, or overlaps the
// range.
pub spec fn crosses(barrier: RideBarrier, scale: F64, start: Int, end: Int) -> Bool {
  match barrier {
    :point(at) => start < whole(at, scale) < end
    :range(from, to) => start < whole(to, scale) and whole(from, scale) < end
  }
}

// The difference between two positions as given, in whole units, or none if that isn't an Int. If
// no float holds the difference, the claims take the code's word for it, which is only tested.
pub spec fn own_width(from: F64, to: F64, scale: F64) -> Int? {
  opaque

  width = to - from
  is_exact = to - width == from and from + width == to
  if is_exact { units_of(width, scale) } else { scaled_exactly(from, to, scale) }
}

// A step is judged by its own width, which counts as at least one unit.
pub spec fn is_too_long(from: F64, to: F64, longest_step: F64?, scale: F64) -> Bool {
  longest = longest_step else return false
  width = own_width(from, to, scale) else return true
  max(width, 1) > whole(longest, scale)
}

// The step that ends at this sample is wider than the longest that's allowed.
pub spec fn is_dropout(samples: [Sample], scale: F64, options: RideOptions, at: Int) -> Bool {
  is_arrival(samples, at)
    and is_too_long(
      samples[previous(samples, at)].position,
      samples[at].position,
      options.longest_step,
      scale,
    )
}

// A stretch doesn't begin or end by standing still. It's within the width limits, and crosses no
// dropout or barrier.
pub spec fn is_permitted(
  samples: [Sample],
  scale: F64,
  min_width: F64,
  options: RideOptions,
  first: Int,
  last: Int,
) -> Bool {
  width = width_between(samples, scale, first, last)
  first < last
    and is_departure(samples, first)
    and is_arrival(samples, last)
    and width >= whole(min_width, scale)
    and not is_over(width, options.max_width, scale)
    and (every at in first + 1..=last { not is_dropout(samples, scale, options, at) })
    and every barrier in options.barriers {
      not crosses(
        barrier,
        scale,
        position_at(samples, scale, first),
        position_at(samples, scale, last),
      )
    }
}

// The stretch has its samples' positions as given, and their true whole totals.
pub spec fn is_true_of(samples: [Sample], scale: F64, stretch: RideStretch) -> Bool {
  stretch.first < stretch.last < samples.size
    and identical(stretch.from, samples[stretch.first].position)
    and identical(stretch.to, samples[stretch.last].position)
    and stretch.whole_amount == amount_between(samples, scale, stretch.first, stretch.last)
    and stretch.whole_width == width_between(samples, scale, stretch.first, stretch.last)
    and stretch.whole_width > 0
}

// Positive if the stretch's average is better than amount / width, and 0 if they're equal.
pub spec fn lead(goal: Goal, stretch: RideStretch, amount: Int, width: Int) -> Int {
  match goal {
    :highest => stretch.whole_amount * width - amount * stretch.whole_width
    :lowest => amount * stretch.whole_width - stretch.whole_amount * width
  }
}

// The stretch has a better average than the one from `first` to `last`, or ties and isn't later.
pub spec fn is_as_good(
  samples: [Sample],
  scale: F64,
  goal: Goal,
  stretch: RideStretch,
  first: Int,
  last: Int,
) -> Bool {
  amount = amount_between(samples, scale, first, last)
  margin = lead(goal, stretch, amount, width_between(samples, scale, first, last))
  is_first = stretch.first < first or (stretch.first == first and stretch.last <= last)
  margin > 0 or (margin == 0 and is_first)
}

// The stretch from `first` to `last` shares no step with a pick.
pub spec fn misses_all(picks: [RideStretch], first: Int, last: Int) -> Bool {
  every pick in picks { pick.last <= first or last <= pick.first }
}

// The answer is the one that a check of every permitted stretch would give, leaving out those that
// share a step with a pick.
pub spec fn is_best_left(
  samples: [Sample],
  scale: F64,
  min_width: F64,
  options: RideOptions,
  picks: [RideStretch],
  answer: RideStretch?,
) -> Bool {
  if answer is some(found)
      and not (is_true_of(samples, scale, found)
        and is_permitted(samples, scale, min_width, options, found.first, found.last)
        and misses_all(picks, found.first, found.last)) {
    return false
  }

  every last in 0..samples.size {
    every first in 0..last {
      if is_permitted(samples, scale, min_width, options, first, last)
          and misses_all(picks, first, last) {
        answer is some(found) and is_as_good(samples, scale, options.goal, found, first, last)
      }
    }
  }
}

pub spec fn is_inside(pick: RideStretch, stretch: RideStretch) -> Bool {
  stretch.first <= pick.first and pick.last <= stretch.last
}

// Of all the picks, `next` is the one that's ridden after `pick`.
pub spec fn follows(picks: [RideStretch], pick: RideStretch, next: RideStretch) -> Bool {
  pick.last <= next.first and misses_all(picks, pick.last, next.first)
}

// The stretches are in the order that they were ridden, and share no step.
pub spec fn are_in_ride_order(stretches: [RideStretch]) -> Bool {
  every later in 0..stretches.size {
    every earlier in 0..later { stretches[earlier].last <= stretches[later].first }
  }
}

// Each pick is inside a stretch, and each stretch begins and ends where a pick does.
pub spec fn are_made_of(picks: [RideStretch], stretches: [RideStretch]) -> Bool {
  (every pick in picks {
    any stretch in stretches { is_inside(pick, stretch) }
  })
    and (every stretch in stretches {
      any pick in picks { pick.first == stretch.first }
    })
    and (every stretch in stretches {
      any pick in picks { pick.last == stretch.last }
    })
}

// The stretches are what the picks are joined into. A stretch goes on from one pick to the next
// exactly when that's near enough, and the stretch is still permitted with it.
pub spec fn are_joined(
  samples: [Sample],
  scale: F64,
  min_width: F64,
  distance: F64,
  options: RideOptions,
  picks: [RideStretch],
  stretches: [RideStretch],
) -> Bool {
  are_in_ride_order(stretches)
    and are_made_of(picks, stretches)
    and (every stretch in stretches {
      is_true_of(samples, scale, stretch)
        and is_permitted(samples, scale, min_width, options, stretch.first, stretch.last)
    })
    and every stretch in stretches {
      every pick in picks {
        every next in picks {
          if is_inside(pick, stretch) and follows(picks, pick, next) {
            is_inside(next, stretch)
              == (width_between(samples, scale, pick.last, next.first) <= whole(distance, scale)
                and is_permitted(samples, scale, min_width, options, stretch.first, next.last))
          }
        }
      }
    }
}

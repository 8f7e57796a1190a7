// What the searches of a ride promise, in terms of the caller's own samples. Their claims are
// written with these definitions, which use none of their code.

import ./ride/request { RideBarrier, RideOptions, RideProblem }
import ./sample_rules { has_units, is_valid_scale, level_at, position_at, units_of }
import ./search/input { Sample }

// There's a sample at this index, and it isn't missing.
pub spec fn is_present(samples: [Sample], at: Int) -> Bool {
  0 <= at < samples.size and not samples[at].position.is_nan() and not samples[at].level.is_nan()
}

// The last sample before `at` that isn't missing, or -1 if there's none.
pub spec fn previous(samples: [Sample], at: Int) -> Int {
  claim result == -1 or (result < at and is_present(samples, result))
  claim every later in result + 1..at { not is_present(samples, later) }

  if at <= 0 {
    -1
  } else if is_present(samples, at - 1) {
    at - 1
  } else {
    previous(samples, at - 1)
  }
}

// A step that isn't a stop ends at this sample.
pub spec fn is_arrival(samples: [Sample], at: Int) -> Bool {
  before = previous(samples, at)
  is_present(samples, at) and before >= 0 and samples[before].position != samples[at].position
}

// The change of level from the start to this sample, in whole units. It leaves out the stops.
pub spec fn climb_to(samples: [Sample], scale: F64, at: Int) -> Int {
  if at <= 0 { return 0 }
  change = level_at(samples, scale, at) - level_at(samples, scale, previous(samples, at))
  climb_to(samples, scale, at - 1) + if is_arrival(samples, at) { change } else { 0 }
}

pub spec fn amount_between(samples: [Sample], scale: F64, first: Int, last: Int) -> Int {
  climb_to(samples, scale, last) - climb_to(samples, scale, first)
}

pub spec fn width_between(samples: [Sample], scale: F64, first: Int, last: Int) -> Int {
  position_at(samples, scale, last) - position_at(samples, scale, first)
}

pub spec fn falls_to(samples: [Sample], at: Int) -> Bool {
  is_arrival(samples, at) and samples[at].position < samples[previous(samples, at)].position
}

// The sample has moved, but its rounded position hasn't risen.
pub spec fn is_move_lost(samples: [Sample], scale: F64, at: Int) -> Bool {
  is_arrival(samples, at) and width_between(samples, scale, previous(samples, at), at) <= 0
}

// The totals from each earlier sample to this one fit in an Int.
pub spec fn totals_fit_at(samples: [Sample], scale: F64, at: Int) -> Bool {
  most = Int.max_value()
  every earlier in 0..at {
    if is_present(samples, earlier) {
      width_between(samples, scale, earlier, at) <= most
        and -most <= amount_between(samples, scale, earlier, at) <= most
    }
  }
}

// Nothing is wrong with the scale, or with the samples before `stop`.
pub spec fn is_valid_before(samples: [Sample], scale: F64, stop: Int) -> Bool {
  is_valid_scale(scale) and every at in 0..stop {
    if is_present(samples, at) {
      has_units(samples, scale, at)
        and not falls_to(samples, at)
        and not is_move_lost(samples, scale, at)
        and totals_fit_at(samples, scale, at)
    }
  }
}

pub spec fn is_valid_recording(samples: [Sample], scale: F64) -> Bool {
  is_valid_before(samples, scale, samples.size)
}

// The problem is the scale's, or else it's the first that's met as the samples are read in order.
pub spec fn is_first_recording_problem(
  samples: [Sample],
  scale: F64,
  problem: RideProblem,
) -> Bool {
  match problem {
    :scale_out_of_range => not is_valid_scale(scale)
    :sample_out_of_range(at) => is_valid_before(samples, scale, at)
      and is_present(samples, at)
      and not has_units(samples, scale, at)
    :position_falls(at) => is_valid_before(samples, scale, at)
      and has_units(samples, scale, at)
      and falls_to(samples, at)
    :scale_too_coarse(at) => is_valid_before(samples, scale, at)
      and has_units(samples, scale, at)
      and not falls_to(samples, at)
      and is_move_lost(samples, scale, at)
    :total_too_large(at) => is_valid_before(samples, scale, at)
      and is_present(samples, at)
      and has_units(samples, scale, at)
      and not falls_to(samples, at)
      and not is_move_lost(samples, scale, at)
      and not totals_fit_at(samples, scale, at)
    else => false
  }
}

pub spec fn fits_scale(number: F64, scale: F64) -> Bool { units_of(number, scale) is not none }

// A width or a position that the caller gave, in whole units.
pub spec fn whole(number: F64, scale: F64) -> Int { units_of(number, scale) else 0 }

pub spec fn is_valid_limit(limit: F64?, scale: F64) -> Bool {
  if limit is some(width) { fits_scale(width, scale) } else { true }
}

pub spec fn is_over(width: Int, limit: F64?, scale: F64) -> Bool {
  limit is some(most) and width > whole(most, scale)
}

pub spec fn ends_fit(barrier: RideBarrier, scale: F64) -> Bool {
  match barrier {
    :point(at) => fits_scale(at, scale)
    :range(from, to) => fits_scale(from, scale) and fits_scale(to, scale)
  }
}

pub spec fn is_backward(barrier: RideBarrier, scale: F64) -> Bool {
  barrier is :range(from, to) and (to < from or whole(to, scale) < whole(from, scale))
}

pub spec fn are_valid_barriers(barriers: [RideBarrier], scale: F64, stop: Int) -> Bool {
  0 <= stop <= barriers.size and every at in 0..stop {
    ends_fit(barriers[at], scale) and not is_backward(barriers[at], scale)
  }
}

pub spec fn are_valid_options(options: RideOptions, scale: F64) -> Bool {
  is_valid_limit(options.max_width, scale)
    and is_valid_limit(options.longest_step, scale)
    and are_valid_barriers(options.barriers, scale, options.barriers.size)
}

pub spec fn is_first_barrier_problem(
  barriers: [RideBarrier],
  scale: F64,
  problem: RideProblem,
) -> Bool {
  match problem {
    :barrier_out_of_range(at) => are_valid_barriers(barriers, scale, at)
      and at < barriers.size
      and not ends_fit(barriers[at], scale)
    :range_backward(at) => are_valid_barriers(barriers, scale, at)
      and at < barriers.size
      and ends_fit(barriers[at], scale)
      and is_backward(barriers[at], scale)
    else => false
  }
}

pub spec fn is_first_option_problem(
  options: RideOptions,
  scale: F64,
  problem: RideProblem,
) -> Bool {
  if not is_valid_limit(options.max_width, scale) { return problem is :max_width_out_of_range }
  if not is_valid_limit(options.longest_step, scale) {
    return problem is :longest_step_out_of_range
  }

  is_first_barrier_problem(options.barriers, scale, problem)
}

// Whether a stretch between these two whole positions has the point inside it, or overlaps the
// range.
pub spec fn crosses(barrier: RideBarrier, scale: F64, start: Int, end: Int) -> Bool {
  match barrier {
    :point(at) => start < whole(at, scale) < end
    :range(from, to) => start < whole(to, scale) and whole(from, scale) < end
  }
}

// Turns a ride's limits into those of a search of its steps, in whole units.

import ../ride_rules { are_valid_options, is_first_option_problem, whole }
import ../rules { crosses_none, is_in_range }
import ../scaling { scaled }
import ../search/input { Options, Sample }
import ./barriers { avoids_barriers, barriers_for }
import ./dropouts { dropout_marks, is_step_too_long }
import ./request { RideOptions, RideProblem }
import ./steps { Step, is_path }

pub fn min_width_in_units(min_width: F64, scale: F64) -> Int fails RideProblem {
  scaled(min_width, scale) else fail :min_width_out_of_range
}

fn max_width_in_units(max_width: F64, scale: F64) -> Int fails RideProblem {
  scaled(max_width, scale) else fail :max_width_out_of_range
}

pub fn options_for(steps: [Step], samples: [Sample], options: RideOptions, scale: F64) -> Options
    fails RideProblem {
  proved require is_path(steps)
  proved require every step in steps { step.first < step.last < samples.size }
  claim succeeds == are_valid_options(options, scale)
  claim if fails problem { is_first_option_problem(options, scale, problem) }
  claim if succeeds { are_options_for(steps, samples, options, scale, result) }

  max_width = options.max_width.map(width => max_width_in_units(width, scale))
  dropouts = dropout_marks(steps, samples, options.longest_step, scale)
  barriers = barriers_for(steps, dropouts, options.barriers, scale)
  Options { goal: options.goal, max_width, barriers }
}

// The steps `start..end` include no dropout, and cross none of the caller's barriers.
pub spec fn is_clear(
  steps: [Step],
  samples: [Sample],
  options: RideOptions,
  scale: F64,
  start: Int,
  end: Int,
) -> Bool {
  avoids_barriers(steps, options.barriers, scale, start, end) and every at in start..end {
    not is_step_too_long(steps[at], samples, options.longest_step, scale)
  }
}

// A search of the steps with `made` is limited just as the caller asked.
pub spec fn are_options_for(
  steps: [Step],
  samples: [Sample],
  options: RideOptions,
  scale: F64,
  made: Options,
) -> Bool {
  has_max_width = if options.max_width is some(given) {
    made.max_width is some(units) and units == whole(given, scale)
  } else {
    made.max_width is none
  }

  made.goal == options.goal
    and has_max_width
    and (every barrier in made.barriers { is_in_range(barrier, steps.size) })
    and every end in 0..=steps.size {
      every start in 0..end {
        crosses_none(made.barriers, start, end)
          == is_clear(steps, samples, options, scale, start, end)
      }
    }
}

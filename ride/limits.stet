// Turns a ride's limits into those of a search of its steps, in whole units.

import ../search/input { Options }
import ../search/samples { scaled }
import ./request { RideOptions, RideProblem }

pub fn min_width_in_units(min_width: F64, scale: F64) -> Int fails RideProblem {
  scaled(min_width, scale) else fail :min_width_out_of_range
}

pub fn options_in_units(options: RideOptions, scale: F64) -> Options fails RideProblem {
  max_width = limit_in_units(options.max_width, scale) else fail :max_width_out_of_range
  Options { goal: options.goal, max_width }
}

// No width is above the largest Int, so that stands for a limit that wasn't given.
fn limit_in_units(limit: F64?, scale: F64) -> Int? {
  if limit is some(width) { scaled(width, scale) } else { Int.max_value() }
}

// Turns a ride's limits into those of a search of its steps, in whole units.

import ../search/input { Barrier, Options }
import ../search/samples { scaled }
import ./request { RideBarrier, RideOptions, RideProblem }
import ./steps { Step }

// A barrier in whole units. A point is a range that ends where it begins.
data Range { from: Int, to: Int }

pub fn min_width_in_units(min_width: F64, scale: F64) -> Int fails RideProblem {
  scaled(min_width, scale) else fail :min_width_out_of_range
}

pub fn options_for(steps: [Step], options: RideOptions, scale: F64) -> Options fails RideProblem {
  max_width = limit_in_units(options.max_width, scale) else fail :max_width_out_of_range
  longest_step = limit_in_units(options.longest_step, scale) else fail :longest_step_out_of_range
  var ranges = ranges_of(options.barriers, scale)
  ranges.sort_by(range => range.from)
  Options { goal: options.goal, max_width, barriers: barriers_along(steps, ranges, longest_step) }
}

// No width is above the largest Int, so that stands for a limit that wasn't given.
fn limit_in_units(limit: F64?, scale: F64) -> Int? {
  if limit is some(width) { scaled(width, scale) } else { Int.max_value() }
}

fn ranges_of(barriers: [RideBarrier], scale: F64) -> List<Range> fails RideProblem {
  var ranges = List<Range>()
  for index, barrier in barriers {
    (begins, ends) = match barrier {
      :point(position) => (position, position)
      :range(low, high) => (low, high)
    }

    from = scaled(begins, scale) else fail :barrier_out_of_range(index)
    to = scaled(ends, scale) else fail :barrier_out_of_range(index)
    if ends < begins { fail :range_backward(index) }
    ranges.push(Range { from, to })
  }

  ranges
}

// Gives each step at most one barrier, however many ranges overlap there. The ranges have to be
// sorted by where they begin.
fn barriers_along(steps: [Step], ranges: [Range], longest_step: Int) -> List<Barrier> {
  var barriers = List<Barrier>(), begun: Size = 0

  // The furthest end of the ranges that begin before the step ends.
  var reach = Int.min_value()
  for at, step in steps {
    while begun < ranges.size and ranges[begun].from < step.to {
      reach = max(reach, ranges[begun].to)
      begun += 1
    }

    if reach > step.from or step.to - step.from > longest_step {
      barriers.push(:item(at))
    } else if reach == step.from {
      barriers.push(:before(at))
    }
  }

  barriers
}

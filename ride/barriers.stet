// Turns a ride's barriers and dropouts into barriers among its steps.

import ../ride_rules { are_valid_barriers, crosses, is_first_barrier_problem, whole }
import ../rules { crosses_none, is_in_range }
import ../scaling { scaled }
import ../search/input { Barrier }
import ./request { RideBarrier, RideProblem }
import ./steps { Step, is_path }

part proofs/barriers

// A barrier in whole units. A point is a range that ends where it begins.
data Range { from: Int, to: Int }

// Returns barriers that keep a search of the steps from crossing a dropout, or one of `given`.
pub fn barriers_for(
  steps: [Step],
  dropouts: [Bool],
  given: [RideBarrier],
  scale: F64,
) -> List<Barrier> fails RideProblem {
  proved require is_path(steps), dropouts.size == steps.size
  claim succeeds == are_valid_barriers(given, scale, given.size)
  claim if fails problem { is_first_barrier_problem(given, scale, problem) }
  claim if succeeds {
    every barrier in result { is_in_range(barrier, steps.size) }
  }

  claim if succeeds {
    every end in 0..=steps.size {
      every start in 0..end {
        crosses_none(result, start, end)
          == ((every at in start..end { not dropouts[at] })
            and avoids_barriers(steps, given, scale, start, end))
      }
    }
  }

  var ranges = ranges_of(given, scale)
  ranges.sort_by(range => range.from)
  barriers = barriers_along(steps, ranges, dropouts)
  prove every end in 0..=steps.size {
    every start in 0..end {
      crosses_none(barriers, start, end)
        == ((every at in start..end { not dropouts[at] })
          and avoids_barriers(steps, given, scale, start, end))
    }
  } by {
    barriers_keep_stretches_clear(steps, ranges, dropouts, barriers, start, end)
  }

  barriers
}

fn ranges_of(barriers: [RideBarrier], scale: F64) -> List<Range> fails RideProblem {
  claim succeeds == are_valid_barriers(barriers, scale, barriers.size)
  claim if fails problem { is_first_barrier_problem(barriers, scale, problem) }
  claim if succeeds {
    result.size == barriers.size
      and every at, range in result { is_range_of(barriers[at], scale, range) }
  }

  var ranges = List<Range>()
  for index, barrier in barriers {
    invariant are_valid_barriers(barriers, scale, index) and ranges.size == index
    invariant every at, range in ranges { is_range_of(barriers[at], scale, range) }

    (begins, ends) = match barrier {
      :point(position) => (position, position)
      :range(low, high) => (low, high)
    }

    from = scaled(begins, scale) else fail :barrier_out_of_range(index)
    to = scaled(ends, scale) else fail :barrier_out_of_range(index)

    // Rounding can hide that a range is backward. That it never makes one so is only tested.
    if ends < begins or to < from { fail :range_backward(index) }
    ranges.push(Range { from, to })
  }

  ranges
}

// Gives each step at most one barrier, however many ranges overlap there. The ranges have to be
// sorted by where they begin.
fn barriers_along(steps: [Step], ranges: [Range], dropouts: [Bool]) -> List<Barrier> {
  proved require is_path(steps), dropouts.size == steps.size
  proved require every later in 0..ranges.size {
    every earlier in 0..later { ranges[earlier].from <= ranges[later].from }
  }

  claim are_barriers_before(steps, ranges, dropouts, steps.size, result)

  var barriers = List<Barrier>(), begun: Size = 0

  // The furthest end of the ranges that begin before the step ends.
  var reach = Int.min_value()
  for at, step in steps {
    // The earlier steps have their barriers, and only the ranges that began by then have been read.
    invariant are_barriers_before(steps, ranges, dropouts, at, barriers)
    invariant begun <= ranges.size and is_reach(ranges, begun, reach)
    invariant every done in 0..begun { at > 0 and ranges[done].from < steps[at - 1].to }

    while begun < ranges.size and ranges[begun].from < step.to {
      invariant begun <= ranges.size and is_reach(ranges, begun, reach)

      reach = max(reach, ranges[begun].to)
      begun += 1
    }

    if reach > step.from or dropouts[at] {
      barriers.push(:item(at))
    } else if reach == step.from {
      barriers.push(:before(at))
    }
  }

  barriers
}

// The steps `start..end` cross none of the caller's barriers.
pub spec fn avoids_barriers(
  steps: [Step],
  given: [RideBarrier],
  scale: F64,
  start: Int,
  end: Int,
) -> Bool {
  0 <= start < end <= steps.size and every barrier in given {
    not crosses(barrier, scale, steps[start].from, steps[end - 1].to)
  }
}

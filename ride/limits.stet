// Turns a ride's limits into those of a search of its steps, in whole units.

import ../ride_rules {
  are_valid_barriers, are_valid_options, crosses, is_first_barrier_problem, is_first_option_problem,
  is_too_long, is_valid_limit, whole,
}
import ../rules { crosses_none, is_in_range }
import ../scaling { scaled, scaled_width }
import ../search/input { Barrier, Options, Sample }
import ./request { RideBarrier, RideOptions, RideProblem }
import ./steps { Step, is_path }

// A barrier in whole units. A point is a range that ends where it begins.
data Range { from: Int, to: Int }

pub fn min_width_in_units(min_width: F64, scale: F64) -> Int fails RideProblem {
  scaled(min_width, scale) else fail :min_width_out_of_range
}

pub fn options_for(steps: [Step], samples: [Sample], options: RideOptions, scale: F64) -> Options
    fails RideProblem {
  proved require is_path(steps)
  proved require every step in steps { step.first < step.last < samples.size }
  claim succeeds == are_valid_options(options, scale)
  claim if fails problem { is_first_option_problem(options, scale, problem) }
  claim if succeeds { are_options_for(steps, samples, options, scale, result) }

  max_width = limit_in_units(options.max_width, scale) else fail :max_width_out_of_range
  dropouts = dropout_marks(steps, samples, options.longest_step, scale)
  var ranges = ranges_of(options.barriers, scale)
  ranges.sort_by(range => range.from)
  barriers = barriers_along(steps, ranges, dropouts)
  prove every end in 0..=steps.size {
    every start in 0..end {
      crosses_none(barriers, start, end) == is_clear(steps, samples, options, scale, start, end)
    }
  } by {
    marks_keep_stretches_clear(steps, ranges, dropouts, barriers, start, end)
  }

  Options { goal: options.goal, max_width, barriers }
}

// No width is above the largest Int, so that stands for a limit that wasn't given.
fn limit_in_units(limit: F64?, scale: F64) -> Int? {
  if limit is some(width) { scaled(width, scale) } else { Int.max_value() }
}

// Says for each step whether it's a dropout.
fn dropout_marks(steps: [Step], samples: [Sample], longest_step: F64?, scale: F64) -> List<Bool>
    fails RideProblem {
  proved require every step in steps { step.first < step.last < samples.size }
  claim succeeds == is_valid_limit(longest_step, scale)
  claim if fails problem { problem is :longest_step_out_of_range }
  claim if succeeds {
    result.size == steps.size and every at, step in steps {
      result[at] == is_step_too_long(step, samples, longest_step, scale)
    }
  }

  given = longest_step else return List.filled(steps.size, false)
  longest = scaled(given, scale) else fail :longest_step_out_of_range
  steps.map(step => {
    // A width that's too large for the scale is above any limit that isn't.
    width = scaled_width(samples[step.first].position, samples[step.last].position, scale)
      else return true
    max(width, 1) > longest
  })
}

fn ranges_of(barriers: [RideBarrier], scale: F64) -> List<Range> fails RideProblem {
  claim succeeds == are_valid_barriers(barriers, scale, barriers.size)
  claim if fails problem { is_first_barrier_problem(barriers, scale, problem) }
  claim if succeeds {
    result.size == barriers.size
      and every at, range in result { is_range_of(barriers[at], scale, range) }
  }

  var ranges = List<Range>()
  for index, barrier in barriers {
    invariant are_valid_barriers(barriers, scale, index) and ranges.size == index
    invariant every at, range in ranges { is_range_of(barriers[at], scale, range) }

    (begins, ends) = match barrier {
      :point(position) => (position, position)
      :range(low, high) => (low, high)
    }

    from = scaled(begins, scale) else fail :barrier_out_of_range(index)
    to = scaled(ends, scale) else fail :barrier_out_of_range(index)

    // Rounding can hide that a range is backward. That it never makes one so is only tested.
    if ends < begins or to < from { fail :range_backward(index) }
    ranges.push(Range { from, to })
  }

  ranges
}

// Gives each step at most one barrier, however many ranges overlap there. The ranges have to be
// sorted by where they begin.
fn barriers_along(steps: [Step], ranges: [Range], dropouts: [Bool]) -> List<Barrier> {
  proved require is_path(steps), dropouts.size == steps.size
  proved require every later in 0..ranges.size {
    every earlier in 0..later { ranges[earlier].from <= ranges[later].from }
  }

  claim are_marks_before(steps, ranges, dropouts, steps.size, result)

  var barriers = List<Barrier>(), begun: Size = 0

  // The furthest end of the ranges that begin before the step ends.
  var reach = Int.min_value()
  for at, step in steps {
    // The earlier steps have their barriers, and only the ranges that began by then have been read.
    invariant are_marks_before(steps, ranges, dropouts, at, barriers)
    invariant begun <= ranges.size and is_reach(ranges, begun, reach)
    invariant every done in 0..begun { at > 0 and ranges[done].from < steps[at - 1].to }

    while begun < ranges.size and ranges[begun].from < step.to {
      invariant begun <= ranges.size and is_reach(ranges, begun, reach)

      reach = max(reach, ranges[begun].to)
      begun += 1
    }

    if reach > step.from or dropouts[at] {
      barriers.push(:item(at))
    } else if reach == step.from {
      barriers.push(:before(at))
    }
  }

  barriers
}

pub spec fn is_step_too_long(
  step: Step,
  samples: [Sample],
  longest_step: F64?,
  scale: F64,
) -> Bool {
  step.first < step.last < samples.size
    and is_too_long(samples[step.first].position, samples[step.last].position, longest_step, scale)
}

// The steps `start..end` include no dropout, and cross none of the caller's barriers.
pub spec fn is_clear(
  steps: [Step],
  samples: [Sample],
  options: RideOptions,
  scale: F64,
  start: Int,
  end: Int,
) -> Bool {
  0 <= start < end <= steps.size
    and (every at in start..end {
      not is_step_too_long(steps[at], samples, options.longest_step, scale)
    })
    and every barrier in options.barriers {
      not crosses(barrier, scale, steps[start].from, steps[end - 1].to)
    }
}

// A search of the steps with `made` is limited just as the caller asked.
pub spec fn are_options_for(
  steps: [Step],
  samples: [Sample],
  options: RideOptions,
  scale: F64,
  made: Options,
) -> Bool {
  max_width = if options.max_width is some(width) { whole(width, scale) } else { Int.max_value() }
  made.goal == options.goal
    and made.max_width is some(most)
    and most == max_width
    and (every barrier in made.barriers { is_in_range(barrier, steps.size) })
    and every end in 0..=steps.size {
      every start in 0..end {
        crosses_none(made.barriers, start, end)
          == is_clear(steps, samples, options, scale, start, end)
      }
    }
}

spec fn is_range_of(barrier: RideBarrier, scale: F64, range: Range) -> Bool {
  range.from <= range.to and match barrier {
    :point(at) => range.from == whole(at, scale) and range.to == whole(at, scale)
    :range(from, to) => range.from == whole(from, scale) and range.to == whole(to, scale)
  }
}

// `reach` is the furthest end of the first `count` ranges.
spec fn is_reach(ranges: [Range], count: Int, reach: Int) -> Bool {
  0 <= count <= ranges.size
    and (every at in 0..count { ranges[at].to <= reach })
    and (reach == Int.min_value() or any at in 0..count { ranges[at].to == reach })
}

spec fn is_ruled_out(step: Step, ranges: [Range], is_dropout: Bool) -> Bool {
  is_dropout or any range in ranges { range.from < step.to and step.from < range.to }
}

spec fn starts_at_edge(step: Step, ranges: [Range]) -> Bool {
  any range in ranges { range.from < step.to and range.to == step.from }
}

// The barriers are those that the steps before `stop` need. One before the first step does nothing.
spec fn are_marks_before(
  steps: [Step],
  ranges: [Range],
  dropouts: [Bool],
  stop: Int,
  barriers: [Barrier],
) -> Bool {
  0 <= stop <= steps.size
    and dropouts.size == steps.size
    and (every barrier in barriers {
      match barrier {
        :item(at) => 0 <= at < stop and is_ruled_out(steps[at], ranges, dropouts[at])
        :before(at) => 0 <= at < stop and (at == 0 or starts_at_edge(steps[at], ranges))
      }
    })
    and every at in 0..stop {
      if is_ruled_out(steps[at], ranges, dropouts[at]) {
        any barrier in barriers { barrier is :item(marked) and marked == at }
      } else if starts_at_edge(steps[at], ranges) {
        any barrier in barriers { barrier is :before(marked) and marked == at }
      } else {
        true
      }
    }
}

proof fn marks_keep_stretches_clear(
  steps: [Step],
  ranges: [Range],
  dropouts: [Bool],
  barriers: [Barrier],
  start: Int,
  end: Int,
) {
  require is_path(steps), 0 <= start < end <= steps.size
  require every range in ranges { range.from <= range.to }
  require are_marks_before(steps, ranges, dropouts, steps.size, barriers)
  claim crosses_none(barriers, start, end)
    == ((every at in start..end { not dropouts[at] }) and every range in ranges {
      range.to <= steps[start].from or steps[end - 1].to <= range.from
    })

  decreases end - start

  if start + 1 < end {
    marks_keep_stretches_clear(steps, ranges, dropouts, barriers, start, end - 1)
  }
}

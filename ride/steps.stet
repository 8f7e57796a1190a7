// Reads a recording as the steps that move, which leaves out its stops and its missing samples.

import ../ride_rules {
  amount_between, climb_to, is_arrival, is_first_recording_problem, is_present, is_valid_before,
  is_valid_recording, previous, totals_fit_at,
}
import ../rules { max_total }
import ../sample_rules { level_at, position_at, units_of }
import ../scaling { WholeSample, is_usable_scale, scaled_sample }
import ../search/input { Item, Sample }
import ./request { RideProblem }

// A move from sample `first` to sample `last`. Its two positions and its amount are in whole units.
pub data Step { first: Size, last: Size, from: Int, to: Int, amount: Int }

// Makes item i from step i.
pub fn items_of(steps: [Step]) -> List<Item> {
  proved require is_path(steps)
  claim are_items_of(steps, result)

  steps.map(step => Item { amount: step.amount, width: step.to - step.from })
}

// Each step starts at the position where the one before ended. After a stop, it starts from the
// stop's last sample, so the drift is in no step.
pub fn steps_of(samples: [Sample], scale: F64) -> List<Step> fails RideProblem {
  claim succeeds == is_valid_recording(samples, scale)
  claim if fails problem { is_first_recording_problem(samples, scale, problem) }
  claim if succeeds { are_steps_before(samples, scale, samples.size, result) }
  claim if succeeds { is_path(result) }

  if not is_usable_scale(scale) { fail :scale_out_of_range }

  var steps = List<Step>(), latest: WholeSample? = none, latest_at: Size = 0
  steps.reserve(samples.size)
  var total: i128 = 0, lowest: i128 = 0, highest: i128 = 0
  spec var lowest_at = -1
  spec var highest_at = -1
  spec var origin_at = -1
  for index, sample in samples {
    // The samples so far are valid, and have made the right steps.
    invariant is_valid_before(samples, scale, index)
    invariant are_steps_before(samples, scale, index, steps) and is_path(steps)

    // `latest` is the last of them that isn't missing, and it's where the last step ended.
    invariant (latest is none) == (previous(samples, index) == -1)
    invariant if latest is some(before) {
      latest_at == previous(samples, index)
        and before.position == position_at(samples, scale, latest_at)
        and before.level == level_at(samples, scale, latest_at)
        and total == climb_to(samples, scale, latest_at)
        and (steps.is_empty()
          or is_same_place(samples, scale, steps[steps.size - 1].last, latest_at))
    } else {
      steps.is_empty() and lowest == 0 and highest == 0 and total == 0
    }

    // The other variables hold their extremes.
    invariant total == climb_to(samples, scale, index - 1)
    invariant lowest <= 0 <= highest
      and lowest <= total <= highest
      and highest - lowest <= Int.max_value()
    invariant if latest is not none {
      0 <= lowest_at < index
        and is_present(samples, lowest_at)
        and climb_to(samples, scale, lowest_at) == lowest
        and 0 <= highest_at < index
        and is_present(samples, highest_at)
        and climb_to(samples, scale, highest_at) == highest
    }

    invariant if latest is some(before) {
      0 <= origin_at < index
        and is_present(samples, origin_at)
        and position_at(samples, scale, origin_at) == (steps.first()?.from else before.position)
        and before.position - position_at(samples, scale, origin_at) <= Int.max_value()
    }

    invariant every at in 0..index {
      if is_present(samples, at) {
        position_at(samples, scale, origin_at) <= position_at(samples, scale, at)
          and lowest <= climb_to(samples, scale, at) <= highest
      }
    }

    if sample.position.is_nan() or sample.level.is_nan() { continue }
    next = scaled_sample(sample, scale) else fail :sample_out_of_range(index)

    prove if latest is some(before) and sample.position == samples[latest_at].position {
      next.position == before.position
    } by {
      equal_numbers_round_alike(sample.position, samples[latest_at].position, scale)
    }

    if latest is some(before) and sample.position != samples[latest_at].position {
      if sample.position < samples[latest_at].position { fail :position_falls(index) }
      if next.position <= before.position { fail :scale_too_coarse(index) }

      // It's the running total that's limited, since drift can take it outside the levels' range.
      amount = i128(next.level) - before.level
      total += amount
      spec lowest_at = if total < lowest { index } else { lowest_at }
      spec highest_at = if total > highest { index } else { highest_at }
      lowest = min(lowest, total)
      highest = max(highest, total)
      origin = steps.first()?.from else before.position
      if max(i128(next.position) - origin, highest - lowest) > Int.max_value() {
        fail :total_too_large(index)
      }

      steps.push(Step {
        first: latest_at,
        last: index,
        from: before.position,
        to: next.position,
        amount: Int(amount),
      })
    }

    spec lowest_at = if latest is none { index } else { lowest_at }
    spec highest_at = if latest is none { index } else { highest_at }
    spec origin_at = if latest is none { index } else { origin_at }
    latest = next
    latest_at = index
  }

  steps
}

pub spec fn are_items_of(steps: [Step], items: [Item]) -> Bool {
  items.size == steps.size and every at, item in items {
    item.amount == steps[at].amount and item.width == steps[at].to - steps[at].from
  }
}

// Each step has a positive width that fits in an Int, and starts where the one before ended.
pub spec fn is_path(steps: [Step]) -> Bool {
  (every step in steps { 0 < step.to - step.from <= max_total })
    and (every at in 1..steps.size { steps[at - 1].to == steps[at].from })
    and every later in 0..steps.size {
      every earlier in 0..later { steps[earlier].to <= steps[later].from }
    }
}

pub spec fn is_step(samples: [Sample], scale: F64, step: Step) -> Bool {
  is_arrival(samples, step.last)
    and step.first == previous(samples, step.last)
    and step.from == position_at(samples, scale, step.first)
    and step.to == position_at(samples, scale, step.last)
    and step.amount == amount_between(samples, scale, step.first, step.last)
}

// Nothing but stops and missing samples lies between the two.
pub spec fn is_same_place(samples: [Sample], scale: F64, earlier: Int, later: Int) -> Bool {
  earlier <= later
    and position_at(samples, scale, earlier) == position_at(samples, scale, later)
    and climb_to(samples, scale, earlier) == climb_to(samples, scale, later)
}

// These are all the steps that move and end before `stop`, in order.
pub spec fn are_steps_before(samples: [Sample], scale: F64, stop: Int, steps: [Step]) -> Bool {
  (every step in steps { is_step(samples, scale, step) and step.last < stop })
    and (every at in 1..steps.size {
      is_same_place(samples, scale, steps[at - 1].last, steps[at].first)
    })
    and every at in 0..stop {
      if is_arrival(samples, at) {
        any step in steps { step.last == at }
      }
    }
}

// Only 0 and -0 are equal without being the same float.
proof fn equal_numbers_round_alike(a: F64, b: F64, scale: F64) {
  require a == b
  claim units_of(a, scale) == units_of(b, scale)
}

// Turns measurements into whole-number items.

import ../sample_rules {
  are_items_between, are_valid_before, are_valid_samples, is_change_at, is_first_sample_problem,
  level_at, position_at,
}
import ../scaling { is_usable_scale, scaled_sample }
import ./input { Item, Problem, Sample }

// The samples are rounded, and not their differences, so errors don't add up along a stretch.
pub fn items_between(samples: [Sample], scale: F64) -> List<Item> fails Problem {
  claim succeeds == are_valid_samples(samples, scale)
  claim if fails problem { is_first_sample_problem(samples, scale, problem) }
  claim if succeeds { are_items_between(samples, scale, result) }

  if not is_usable_scale(scale) { fail :scale_out_of_range }

  var items = List<Item>()
  if samples.is_empty() { return items }
  items.reserve(samples.size - 1)
  first = scaled_sample(samples[0], scale) else fail :sample_out_of_range(0)
  var last = first, lowest = first.level, highest = first.level
  spec var lowest_at = 0
  spec var highest_at = 0
  for index in 1..samples.size {
    // The samples so far are valid, and have made the right items.
    invariant are_valid_before(samples, scale, index) and items.size == index - 1
    invariant every at, item in items { is_change_at(samples, scale, at, item) }

    // The variables hold the last of those samples, and their extremes.
    invariant last.position == position_at(samples, scale, index - 1)
    invariant last.level == level_at(samples, scale, index - 1)
    invariant every at in 0..index {
      first.position <= position_at(samples, scale, at)
        and lowest <= level_at(samples, scale, at) <= highest
    }

    invariant 0 <= lowest_at < index and level_at(samples, scale, lowest_at) == lowest
    invariant 0 <= highest_at < index and level_at(samples, scale, highest_at) == highest
    invariant highest - lowest <= Int.max_value()

    next = scaled_sample(samples[index], scale) else fail :sample_out_of_range(index)
    if next.position <= last.position { fail :width_not_positive(index - 1) }

    // No stretch is wider than the whole, or has more of an amount than the range of the levels.
    spec lowest_at = if next.level < lowest { index } else { lowest_at }
    spec highest_at = if next.level > highest { index } else { highest_at }
    lowest = min(lowest, next.level)
    highest = max(highest, next.level)
    if max(i128(next.position) - first.position, i128(highest) - lowest) > Int.max_value() {
      fail :total_too_large(index - 1)
    }

    items.push(Item { amount: next.level - last.level, width: next.position - last.position })
    last = next
  }

  items
}

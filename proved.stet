// Laws that compare several calls. This file is only here for its proofs.

import ./densest { Item, Options, Sample, best, best_for_each, items_between, top }
import ./rules { amount_of, are_valid, lead, totals_fit, width_of }
import ./sample_rules { are_items_between, level_at, position_at, units_of }

// If the higher minimum has an answer, the lower one has too, and its average is at least as good.
pub proof fn raising_the_minimum_never_helps(items: [Item], low: Int, high: Int, options: Options) {
  require low <= high
  claim if best(items, high, options) returns some(wide) {
    best(items, low, options) is some(narrow)
      and lead(options.goal, narrow, wide.amount, wide.width) >= 0
  }
}

// The same holds among the answers for many minimum widths.
pub proof fn wider_answers_are_never_better(
  items: [Item],
  widths: [Int],
  options: Options,
  low: Size,
  high: Size,
) {
  require low < widths.size, high < widths.size, widths[low] <= widths[high]
  claim if best_for_each(items, widths, options) returns answers and answers[high] is some(wide) {
    answers[low] is some(narrow) and lead(options.goal, narrow, wide.amount, wide.width) >= 0
  }
}

// No item is counted in two picks, and a later pick is never better than an earlier one.
pub proof fn picks_are_apart_and_in_order(
  items: [Item],
  min_width: Int,
  count: Int,
  options: Options,
  earlier: Size,
  later: Size,
) {
  claim if top(items, min_width, count, options) returns picks and earlier < later < picks.size {
    (picks[earlier].end <= picks[later].start or picks[later].end <= picks[earlier].start)
      and lead(options.goal, picks[earlier], picks[later].amount, picks[later].width) >= 0
  }
}

// Rounding errors don't add up. However long a stretch is, its totals are the change between the
// rounded samples at its two ends.
pub proof fn totals_depend_only_on_the_ends(samples: [Sample], scale: F64, start: Size, end: Size) {
  claim if items_between(samples, scale) returns items and start <= end <= items.size {
    amount_of(items, start, end) == level_at(samples, scale, end) - level_at(samples, scale, start)
      and width_of(items, start, end)
        == position_at(samples, scale, end) - position_at(samples, scale, start)
  }

  if items_between(samples, scale) returns items and start <= end <= items.size {
    changes_add_up(samples, scale, items, start, end)
  }
}

// A search never refuses the items that were made from samples.
pub proof fn made_items_are_valid(samples: [Sample], scale: F64) {
  claim if items_between(samples, scale) returns items { are_valid(items) }

  if items_between(samples, scale) returns items {
    prove every end in 0..=items.size {
      every start in 0..end { totals_fit(items, start, end) }
    } by {
      changes_add_up(samples, scale, items, start, end)
    }
  }
}

proof fn changes_add_up(samples: [Sample], scale: F64, items: [Item], start: Int, end: Int) {
  require are_items_between(samples, scale, items), 0 <= start <= end <= items.size
  claim amount_of(items, start, end)
    == level_at(samples, scale, end) - level_at(samples, scale, start)
  claim width_of(items, start, end)
    == position_at(samples, scale, end) - position_at(samples, scale, start)
  decreases end - start

  if start < end { changes_add_up(samples, scale, items, start, end - 1) }
}

// A measurement of up to 10^12 units is rounded to the nearest one, give or take a thousandth of a
// unit. The prover needs that room, since it takes the worst case of each float operation.
pub proof fn rounding_is_to_nearest(number: F64, scale: F64) {
  require (number * scale).abs() <= 1e12
  claim units_of(number, scale) is some(units) and (F64(units) - number * scale).abs() <= 0.501
}

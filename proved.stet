// Laws that compare several calls. This file is only here for its proofs.

import ./densest { Item, Options, best, best_for_each, top }
import ./rules { lead }

// If the higher minimum has an answer, the lower one has too, and its average is at least as good.
pub proof fn raising_the_minimum_never_helps(items: [Item], low: Int, high: Int, options: Options) {
  require low <= high
  claim if best(items, high, options) returns some(wide) {
    best(items, low, options) is some(narrow)
      and lead(options.goal, narrow, wide.amount, wide.width) >= 0
  }
}

// The same holds among the answers for many minimum widths.
pub proof fn wider_answers_are_never_better(
  items: [Item],
  widths: [Int],
  options: Options,
  low: Size,
  high: Size,
) {
  require low < widths.size, high < widths.size, widths[low] <= widths[high]
  claim if best_for_each(items, widths, options) returns answers and answers[high] is some(wide) {
    answers[low] is some(narrow) and lead(options.goal, narrow, wide.amount, wide.width) >= 0
  }
}

// No item is counted in two picks, and a later pick is never better than an earlier one.
pub proof fn picks_are_apart_and_in_order(
  items: [Item],
  min_width: Int,
  count: Int,
  options: Options,
  earlier: Size,
  later: Size,
) {
  claim if top(items, min_width, count, options) returns picks and earlier < later < picks.size {
    (picks[earlier].end <= picks[later].start or picks[later].end <= picks[earlier].start)
      and lead(options.goal, picks[earlier], picks[later].amount, picks[later].width) >= 0
  }
}

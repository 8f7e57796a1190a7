// Laws that compare several calls. This file is only here for its proofs.

import ./densest { Item, Options, best, best_for_each }
import ./rules { is_best, is_permitted, lead }

// If the higher minimum has an answer, the lower one has too, and its average is at least as good.
pub proof fn raising_the_minimum_never_helps(items: [Item], low: Int, high: Int, options: Options) {
  require low <= high
  claim if best(items, high, options) returns some(wide) {
    best(items, low, options) is some(narrow)
      and lead(options.goal, narrow, wide.amount, wide.width) >= 0
  }
}

// Finds the consecutive stretch of items with the best average, among those of at least some width.

pub module

import ./search/input
import ./search/section { Limits }
import ./search/stretch { Span }
import ./search/totals { Totals }

pub type Item = input.Item
pub type Options = input.Options
pub type Problem = input.Problem
pub type Stretch = stretch.Stretch

// Returns the permitted stretch with the best average, or none if no stretch is permitted. A tie
// goes to the earlier start, and then to the earlier end. It takes linear time.
pub fn best(items: [Item], min_width: Int, options: Options = Options {}) -> Stretch?
    fails Problem {
  limits = Limits(min_width, options.max_width)
  section.best_in(Totals.of(items), Span { start: 0, end: items.size }, limits)
}

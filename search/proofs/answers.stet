// Carries what the searches prove about totals and sections over to the caller's items and options.

import ../../rules {
  amount_of, crosses_none, is_as_good, is_best, is_best_left, is_permitted, is_sound, misses_all,
  width_of,
}
import ../barriers { are_sections }
import ../input { Item, Options }
import ../picks { is_next }
import ../section { Limits, fits_any, is_best_in_any }
import ../stretch { Span, Stretch, holds_off }
import ../totals { Totals, matches_items }
import ./density { density_keeps_order }

// The totals and the sections were made from these items and options.
spec fn describe(totals: Totals, sections: [Span], items: [Item], options: Options) -> Bool {
  totals.is_of(items, options.goal) and are_sections(sections, options.barriers, items.size)
}

proof fn fitting_is_permitted(
  totals: Totals,
  sections: [Span],
  items: [Item],
  min_width: Int,
  options: Options,
  limits: Limits,
  start: Int,
  end: Int,
) {
  require describe(totals, sections, items, options), 0 <= start < end <= items.size
  require limits.are_from(min_width, options.max_width)
  claim fits_any(totals, sections, limits, start, end)
    == is_permitted(items, min_width, options, start, end)
}

proof fn holding_off_is_as_good(
  totals: Totals,
  items: [Item],
  options: Options,
  found: Stretch,
  answer: Stretch,
  start: Int,
  end: Int,
) {
  require totals.is_of(items, options.goal), 0 <= start < end <= items.size
  require totals.has(found), totals.restores(found, answer)
  claim holds_off(found, totals.slope(start, end), start, end)
    == is_as_good(items, options.goal, answer, start, end)

  matches_items(totals, items, options.goal, start, end)
  density_keeps_order(found.amount, found.width, totals.rise(start, end), totals.run(start, end))
  density_keeps_order(totals.rise(start, end), totals.run(start, end), found.amount, found.width)
}

pub proof fn answer_is_best_left(
  totals: Totals,
  sections: [Span],
  items: [Item],
  min_width: Int,
  options: Options,
  limits: Limits,
  picks: [Stretch],
  given_picks: [Stretch],
  found: Stretch?,
  answer: Stretch?,
) {
  require describe(totals, sections, items, options), limits.are_from(min_width, options.max_width)
  require is_next(totals, sections, limits, picks, found), picks.size == given_picks.size
  require every at, pick in picks { totals.restores(pick, given_picks[at]) }
  require if found is some(best) {
    answer is some(given) and totals.restores(best, given)
  } else {
    answer is none
  }

  claim is_best_left(items, min_width, options, given_picks, answer)

  prove every end in 0..=items.size {
    every start in 0..end {
      misses_all(picks, start, end) == misses_all(given_picks, start, end)
    }
  }

  prove every end in 0..=items.size {
    every start in 0..end {
      fits_any(totals, sections, limits, start, end)
        == is_permitted(items, min_width, options, start, end)
    }
  } by {
    fitting_is_permitted(totals, sections, items, min_width, options, limits, start, end)
  }

  if found is some(best) and answer is some(given) {
    prove every end in 0..=items.size {
      every start in 0..end {
        holds_off(best, totals.slope(start, end), start, end)
          == is_as_good(items, options.goal, given, start, end)
      }
    } by {
      holding_off_is_as_good(totals, items, options, best, given, start, end)
    }
  }
}

pub proof fn answer_is_best(
  totals: Totals,
  sections: [Span],
  items: [Item],
  min_width: Int,
  options: Options,
  limits: Limits,
  found: Stretch?,
  answer: Stretch?,
) {
  require describe(totals, sections, items, options), limits.are_from(min_width, options.max_width)
  require is_best_in_any(totals, sections, limits, found)
  require if found is some(best) {
    answer is some(given) and totals.restores(best, given)
  } else {
    answer is none
  }

  claim is_best(items, min_width, options, answer)

  answer_is_best_left(totals, sections, items, min_width, options, limits, [], [], found, answer)
}

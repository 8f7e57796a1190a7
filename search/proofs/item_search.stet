// Carries what the searches prove about totals and sections over to the caller's items and options.

part of item_search

// The answer is what was found, with the sign that its amount has in the caller's items.
spec fn is_restored(search: ItemSearch, found: Stretch?, answer: Stretch?) -> Bool {
  if found is some(best) {
    answer is some(given) and search.totals.restores(best, given)
  } else {
    answer is none
  }
}

proof fn fitting_is_permitted(
  search: ItemSearch,
  min_width: Int,
  limits: Limits,
  start: Int,
  end: Int,
) {
  require limits.are_from(min_width, search.options.max_width)
  require 0 <= start < end <= search.items.size
  claim fits_any(search.totals, search.sections, limits, start, end)
    == is_permitted(search.items, min_width, search.options, start, end)
}

proof fn holding_off_is_as_good(
  search: ItemSearch,
  found: Stretch,
  answer: Stretch,
  start: Int,
  end: Int,
) {
  spec totals = search.totals

  require 0 <= start < end <= search.items.size
  require totals.has(found), totals.restores(found, answer)

  claim holds_off(found, totals.slope(start, end), start, end)
    == is_as_good(search.items, search.options.goal, answer, start, end)

  matches_items(totals, search.items, search.options.goal, start, end)
  density_keeps_order(found.amount, found.width, totals.rise(start, end), totals.run(start, end))
  density_keeps_order(totals.rise(start, end), totals.run(start, end), found.amount, found.width)
}

proof fn answer_is_best_left(
  search: ItemSearch,
  min_width: Int,
  limits: Limits,
  picked: [Stretch],
  given_picks: [Stretch],
  found: Stretch?,
  answer: Stretch?,
) {
  require limits.are_from(min_width, search.options.max_width)
  require is_next(search.totals, search.sections, limits, picked, found)
  require picked.size == given_picks.size
  require every at, pick in picked { search.totals.restores(pick, given_picks[at]) }
  require is_restored(search, found, answer)
  claim is_best_left(search.items, min_width, search.options, given_picks, answer)

  prove every end in 0..=search.items.size {
    every start in 0..end {
      misses_all(picked, start, end) == misses_all(given_picks, start, end)
    }
  }

  prove every end in 0..=search.items.size {
    every start in 0..end {
      fits_any(search.totals, search.sections, limits, start, end)
        == is_permitted(search.items, min_width, search.options, start, end)
    }
  } by {
    fitting_is_permitted(search, min_width, limits, start, end)
  }

  if found is some(best) and answer is some(given) {
    prove every end in 0..=search.items.size {
      every start in 0..end {
        holds_off(best, search.totals.slope(start, end), start, end)
          == is_as_good(search.items, search.options.goal, given, start, end)
      }
    } by {
      holding_off_is_as_good(search, best, given, start, end)
    }
  }
}

proof fn answer_is_best(
  search: ItemSearch,
  min_width: Int,
  limits: Limits,
  found: Stretch?,
  answer: Stretch?,
) {
  require limits.are_from(min_width, search.options.max_width)
  require is_best_in_any(search.totals, search.sections, limits, found)
  require is_restored(search, found, answer)
  claim is_best(search.items, min_width, search.options, answer)

  answer_is_best_left(search, min_width, limits, [], [], found, answer)
}

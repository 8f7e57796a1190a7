// Checks the caller's items and options, and answers each kind of question about them.

import ../rules {
  is_as_good, is_best, is_best_left, is_first_problem, is_permitted, is_valid_input, misses_all,
}
import ./barriers { are_sections, sections_between }
import ./input { Item, Options, Problem }
import ./picks { is_next }
import ./proofs/density { density_keeps_order }
import ./section { Limits, fits_any, is_best_in_any }
import ./stretch { Span, Stretch, holds_off }
import ./totals { Totals, matches_items }

part proofs/item_search

// Valid input, with the running totals and the sections that were made from it.
pub type ItemSearch {
  pub readonly items: [Item],
  pub readonly options: read Options,
  totals: Totals,
  sections: List<Span>,
}
  claim @totals.is_of(@items, @options.goal)
  claim are_sections(@sections, @options.barriers, @items.size)

pub fn ItemSearch.new(items: [Item], options: Options) -> ItemSearch fails Problem {
  claim succeeds == is_valid_input(items, options)
  claim if fails problem { is_first_problem(items, options, problem) }
  claim if succeeds {
    identical(result.items, items) and identical(result.options, options)
  }

  totals = Totals.of(items, options.goal)
  sections = sections_between(options.barriers, items.size)
  ItemSearch { items, options, totals, sections }
}

pub fn ItemSearch.best(self, min_width: Int) -> Stretch? {
  claim is_best(@items, min_width, @options, result)

  limits = Limits(min_width, @options.max_width)
  found = section.best_in_any(@totals, @sections, limits)
  answer = found.map(it => @totals.restored(it))
  proof answer_is_best(self, min_width, limits, found, answer)
  answer
}

pub fn ItemSearch.best_for_each(self, min_widths: [Int]) -> List<Stretch?> {
  claim result.size == min_widths.size
  claim every at, min_width in min_widths { is_best(@items, min_width, @options, result[at]) }

  found = section.best_for_each(@totals, @sections, min_widths, @options.max_width)
  answers = found.map(answer => answer.map(it => @totals.restored(it)))
  prove every at, min_width in min_widths { is_best(@items, min_width, @options, answers[at]) } by {
    answer_is_best(self, min_width, Limits(min_width, @options.max_width), found[at], answers[at])
  }

  answers
}

pub fn ItemSearch.top(self, min_width: Int, count: Int) -> List<Stretch> {
  claim every at, pick in result {
    is_best_left(@items, min_width, @options, result[..at], pick)
  }

  claim result.size <= max(count, 0)
  claim result.size >= count or is_best_left(@items, min_width, @options, result, none)

  limits = Limits(min_width, @options.max_width)
  found = picks.pick(@totals, @sections, limits, count)
  answers = found.map(it => @totals.restored(it))
  prove every at, pick in answers {
    is_best_left(@items, min_width, @options, answers[..at], pick)
  } by {
    answer_is_best_left(self, min_width, limits, found[..at], answers[..at], found[at], pick)
  }

  prove if answers.size < count { is_best_left(@items, min_width, @options, answers, none) } by {
    answer_is_best_left(self, min_width, limits, found, answers, none, none)
  }

  answers
}

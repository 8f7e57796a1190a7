// What the package promises, in terms of the caller's own items. Its claims are written with these
// definitions, which use none of the search's code.

import ./search/input { Barrier, Goal, Item, Options, Problem }
import ./search/stretch { Stretch }

// The furthest from 0 that any total may be, for items, samples and rides alike. It's a constant so
// that a `proved require` can use it. AGENTS.md says why those can't call code.
pub const max_total = Int.max_value()

pub spec fn amount_of(items: [Item], start: Int, end: Int) -> Int {
  if 0 <= start <= end <= items.size { items[start..end].sum(item => item.amount) } else { 0 }
}

pub spec fn width_of(items: [Item], start: Int, end: Int) -> Int {
  if 0 <= start <= end <= items.size { items[start..end].sum(item => item.width) } else { 0 }
}

// Every width is positive, and every stretch's totals fit in an Int.
pub spec fn are_valid(items: [Item]) -> Bool {
  (every item in items { item.width > 0 }) and every end in 0..=items.size {
    every start in 0..end { totals_fit(items, start, end) }
  }
}

pub spec fn totals_fit(items: [Item], start: Int, end: Int) -> Bool {
  width_of(items, start, end) <= max_total
    and -max_total <= amount_of(items, start, end) <= max_total
}

pub spec fn is_in_range(barrier: Barrier, item_count: Int) -> Bool {
  match barrier {
    :before(index) => 0 <= index <= item_count
    :item(index) => 0 <= index < item_count
  }
}

pub spec fn is_valid_input(items: [Item], options: Options) -> Bool {
  are_valid(items) and every barrier in options.barriers { is_in_range(barrier, items.size) }
}

// The items before `stop` have nothing wrong with them.
pub spec fn are_valid_before(items: [Item], stop: Int) -> Bool {
  0 <= stop <= items.size and every at in 0..stop {
    items[at].width > 0 and every start in 0..=at { totals_fit(items, start, at + 1) }
  }
}

// The problem is true of the item that it names, and no earlier item has one. If an item has both
// problems, its width is the one that's named.
pub spec fn is_first_item_problem(items: [Item], problem: Problem) -> Bool {
  match problem {
    :width_not_positive(at) =>
      are_valid_before(items, at) and at < items.size and items[at].width <= 0
    :total_too_large(at) => are_valid_before(items, at)
      and at < items.size
      and items[at].width > 0
      and any start in 0..=at { not totals_fit(items, start, at + 1) }
    else => false
  }
}

// The problem names the first barrier in the list that's outside the items.
pub spec fn is_first_barrier_problem(
  barriers: [Barrier],
  item_count: Int,
  problem: Problem,
) -> Bool {
  problem is :barrier_out_of_range(named)
    and barriers.find_where(barrier => not is_in_range(barrier, item_count)) is some(at)
    and barriers[at] == named
}

// A barrier is only named if the items are valid.
pub spec fn is_first_problem(items: [Item], options: Options, problem: Problem) -> Bool {
  is_first_item_problem(items, problem)
    or (are_valid(items) and is_first_barrier_problem(options.barriers, items.size, problem))
}

pub spec fn crosses(barrier: Barrier, start: Int, end: Int) -> Bool {
  match barrier {
    :before(index) => start < index < end
    :item(index) => start <= index < end
  }
}

pub spec fn crosses_none(barriers: [Barrier], start: Int, end: Int) -> Bool {
  every barrier in barriers { not crosses(barrier, start, end) }
}

// The items `start..end` aren't empty, are within the width limits, and cross no barrier.
pub spec fn is_permitted(
  items: [Item],
  min_width: Int,
  options: Options,
  start: Int,
  end: Int,
) -> Bool {
  width = width_of(items, start, end)
  is_too_wide = options.max_width is some(max_width) and width > max_width
  0 <= start < end <= items.size
    and width >= min_width
    and not is_too_wide
    and crosses_none(options.barriers, start, end)
}

// The stretch is permitted, and has its items' true totals.
pub spec fn is_sound(items: [Item], min_width: Int, options: Options, stretch: Stretch) -> Bool {
  is_permitted(items, min_width, options, stretch.start, stretch.end)
    and stretch.amount == amount_of(items, stretch.start, stretch.end)
    and stretch.width == width_of(items, stretch.start, stretch.end)
}

// Positive if the stretch's average is better than amount / width, and 0 if they're equal.
pub spec fn lead(goal: Goal, stretch: Stretch, amount: Int, width: Int) -> Int {
  match goal {
    :highest => stretch.amount * width - amount * stretch.width
    :lowest => amount * stretch.width - stretch.amount * width
  }
}

// The stretch has a better average than the items `start..end`, or ties and doesn't come later.
pub spec fn is_as_good(items: [Item], goal: Goal, stretch: Stretch, start: Int, end: Int) -> Bool {
  margin = lead(goal, stretch, amount_of(items, start, end), width_of(items, start, end))
  is_first = stretch.start < start or (stretch.start == start and stretch.end <= end)
  margin > 0 or (margin == 0 and is_first)
}

// The answer is the one that a check of every permitted stretch would give.
pub spec fn is_best(items: [Item], min_width: Int, options: Options, answer: Stretch?) -> Bool {
  if answer is some(found) and not is_sound(items, min_width, options, found) { return false }
  every end in 0..=items.size {
    every start in 0..end {
      if is_permitted(items, min_width, options, start, end) {
        answer is some(found) and is_as_good(items, options.goal, found, start, end)
      }
    }
  }
}

// The items `start..end` include none that's in a pick.
pub spec fn misses_all(picks: [Stretch], start: Int, end: Int) -> Bool {
  every pick in picks { pick.end <= start or end <= pick.start }
}

// The answer is the best of the permitted stretches that share no item with a pick.
pub spec fn is_best_left(
  items: [Item],
  min_width: Int,
  options: Options,
  picks: [Stretch],
  answer: Stretch?,
) -> Bool {
  if answer is some(found)
      and not (is_sound(items, min_width, options, found)
        and misses_all(picks, found.start, found.end)) {
    return false
  }

  every end in 0..=items.size {
    every start in 0..end {
      if is_permitted(items, min_width, options, start, end) and misses_all(picks, start, end) {
        answer is some(found) and is_as_good(items, options.goal, found, start, end)
      }
    }
  }
}

// A slow, plain version of the package, written from the spec's words. It uses none of its code.

import ./densest { Item, Options, Problem, Stretch }

// Checks every stretch in order, and keeps the first that has the best average.
pub fn best(items: [Item], min_width: Int, options: Options) -> Stretch? {
  var found: Stretch? = none
  for start in 0..items.size {
    var amount = 0, width = 0
    for end in start + 1..=items.size {
      amount += items[end - 1].amount
      width += items[end - 1].width
      if options.max_width is some(max_width) and width > max_width { break }
      if width < min_width or crosses_barrier(start, end, options) { continue }
      stretch = Stretch { start, end, amount, width }
      if found is some(leader) and not improves_on(stretch, leader, options) { continue }
      found = stretch
    }
  }

  found
}

// Searches again after each pick, with its items ruled out, until nothing is left.
pub fn all_picks(items: [Item], min_width: Int, take options: Options) -> List<Stretch> {
  var picks = List<Stretch>()
  while best(items, min_width, options) is some(pick) {
    for index in pick.start..pick.end { options.barriers.push(:item(index)) }
    picks.push(pick)
  }

  picks
}

// Lists all that's wrong with a search's input: with each item in turn, and then with each barrier.
pub fn problems(items: [Item], options: Options) -> List<Problem> {
  var found = List<Problem>()
  for last, item in items {
    if item.width <= 0 { found.push(:width_not_positive(last)) }
    for first in 0..=last {
      amount = items[first..=last].sum(it => i128(it.amount))
      width = items[first..=last].sum(it => i128(it.width))
      if is_too_large(amount) or is_too_large(width) { found.push(:total_too_large(last)) }
    }
  }

  for barrier in options.barriers {
    is_inside = match barrier {
      :before(index) => 0 <= index <= items.size
      :item(index) => 0 <= index < items.size
    }

    if not is_inside { found.push(:barrier_out_of_range(barrier)) }
  }

  found
}

fn is_too_large(total: i128) -> Bool { total > Int.max_value() or -total > Int.max_value() }

pub fn improves_on(a: Stretch, b: Stretch, options: Options) -> Bool {
  match options.goal {
    :highest => i128(a.amount) * b.width > i128(b.amount) * a.width
    :lowest => i128(a.amount) * b.width < i128(b.amount) * a.width
  }
}

fn crosses_barrier(start: Int, end: Int, options: Options) -> Bool {
  options.barriers.any(barrier => match barrier {
    :before(index) => start < index < end
    :item(index) => start <= index < end
  })
}

// A slow, plain version of the package, written from the spec's words. It uses none of its code.

import ./densest { Item, Options, Stretch }

// Checks every stretch in order, and keeps the first that has the best average.
pub fn best(items: [Item], min_width: Int, options: Options) -> Stretch? {
  var found: Stretch? = none
  for start in 0..items.size {
    var amount = 0, width = 0
    for end in start + 1..=items.size {
      amount += items[end - 1].amount
      width += items[end - 1].width
      if options.max_width is some(max_width) and width > max_width { break }
      if width < min_width or crosses_barrier(start, end, options) { continue }
      stretch = Stretch { start, end, amount, width }
      if found is some(leader) and not improves_on(stretch, leader, options) { continue }
      found = stretch
    }
  }

  found
}

// Searches again after each pick, with its items ruled out, until nothing is left.
pub fn all_picks(items: [Item], min_width: Int, take options: Options) -> List<Stretch> {
  var picks = List<Stretch>()
  while best(items, min_width, options) is some(pick) {
    for index in pick.start..pick.end { options.barriers.push(:item(index)) }
    picks.push(pick)
  }

  picks
}

pub fn improves_on(a: Stretch, b: Stretch, options: Options) -> Bool {
  match options.goal {
    :highest => i128(a.amount) * b.width > i128(b.amount) * a.width
    :lowest => i128(a.amount) * b.width < i128(b.amount) * a.width
  }
}

fn crosses_barrier(start: Int, end: Int, options: Options) -> Bool {
  options.barriers.any(barrier => match barrier {
    :before(index) => start < index < end
    :item(index) => start <= index < end
  })
}

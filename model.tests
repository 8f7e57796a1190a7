// A slow, plain version of the package, written from the spec's words. It uses none of its code.

import ./densest { Item, Options, Stretch }

// Checks every stretch in order, and keeps the first that has the best average.
pub fn best(items: [Item], min_width: Int, options: Options) -> Stretch? {
  var found: Stretch? = none
  for start in 0..items.size {
    var amount = 0, width = 0
    for end in start + 1..=items.size {
      amount += items[end - 1].amount
      width += items[end - 1].width
      if options.max_width is some(max_width) and width > max_width { break }
      if width < min_width or crosses_barrier(start, end, options) { continue }
      if found is some(leader) and i128(amount) * leader.width <= i128(leader.amount) * width {
        continue
      }

      found = Stretch { start, end, amount, width }
    }
  }

  found
}

fn crosses_barrier(start: Int, end: Int, options: Options) -> Bool {
  options.barriers.any(barrier => match barrier {
    :before(index) => start < index < end
    :item(index) => start <= index < end
  })
}

// Joins picks that touch, or lie close together, into longer stretches.

import ../rules { are_valid, is_in_range, is_valid_input }
import ./input { Barrier, Item, Options }
import ./stretch { Stretch }
import ./totals { Totals }

// Goes through the picks by where they start, and joins each to the stretch before it if the items
// between them are at most `distance` wide. A pick starts a new stretch instead if the joined one
// would cross a barrier or be too wide.
pub fn join(items: [Item], options: Options, picks: [Stretch], distance: Int) -> List<Stretch> {
  proved require is_valid_input(items, options)

  // The goal only matters to a search, and this one leaves the amounts as they are.
  totals = Totals.of(items, :highest) catch _ { panic("the items are valid") }
  has_barrier = barrier_marks(options.barriers, items.size)
  max_width = options.max_width else Int.max_value()

  var in_order = copy picks
  in_order.sort_by_int(pick => pick.start)

  var stretches = List<Stretch>()
  for pick in in_order {
    // No barrier is inside a pick, so only the gap and its two edges can have one.
    if stretches.last() is some(before)
        and totals.width(before.end, pick.start) <= distance
        and totals.width(before.start, pick.end) <= max_width
        and not has_barrier[before.end..pick.start + 1].has(true) {
      stretches[stretches.size - 1] = totals.stretch(before.start, pick.end)
    } else {
      stretches.push(pick)
    }
  }

  stretches
}

// Says for each index, up to and including `item_count`, whether a barrier names it.
fn barrier_marks(barriers: [Barrier], item_count: Size) -> List<Bool> {
  proved require every barrier in barriers { is_in_range(barrier, item_count) }

  var marks = List.filled(item_count + 1, false)
  for barrier in barriers { marks[index_of(barrier)] = true }
  marks
}

fn index_of(barrier: Barrier) -> Int {
  match barrier {
    :before(index) | :item(index) => index
  }
}

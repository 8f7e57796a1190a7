// Joins picks that touch, or lie close together, into longer stretches.

import ../rules { is_in_range, is_permitted, is_sound, is_valid_input, misses_all, width_of }
import ./input { Barrier, Item, Options }
import ./section { Limits }
import ./stretch { Stretch }
import ./totals { Totals, matches_items }

part proofs/joins

// Goes through the picks by where they start, and joins each to the stretch before it if the items
// between them are at most `distance` wide. A pick starts a new stretch instead if the joined one
// would cross a barrier or be too wide.
pub fn join(items: [Item], options: Options, picks: [Stretch], distance: Int) -> List<Stretch> {
  proved require is_valid_input(items, options)
  proved require every pick in picks { is_sound(items, 0, options, pick) }
  proved require are_apart(picks)
  claim are_joined(items, options, picks, distance, result)

  // The goal only matters to a search, and this one leaves the amounts as they are.
  totals = Totals.of(items, :highest) catch _ { panic("the items are valid") }
  has_barrier = barrier_marks(options.barriers, items.size)
  limits = Limits(0, options.max_width)

  var in_order = copy picks
  in_order.sort_by_int(pick => pick.start)

  proof sorted_are_in_order(picks, in_order)

  var stretches = List<Stretch>()
  for done, pick in in_order {
    invariant are_joined_before(items, options, in_order, done, distance, stretches)

    proof if stretches.last() is some(before) {
      matches_between(totals, items, before, pick)
      marks_show_crossing(has_barrier, options.barriers, before, pick)
    }

    // No barrier is inside a pick, so only the gap and its two edges can have one.
    if stretches.last() is some(before)
        and totals.width(before.end, pick.start) <= distance
        and totals.width(before.start, pick.end) <= limits.max
        and not has_barrier[before.end..pick.start + 1].has(true) {
      stretches[stretches.size - 1] = totals.stretch(before.start, pick.end)
    } else {
      stretches.push(pick)
    }
  }

  proof order_is_ignored(items, options, picks, in_order, distance, stretches)
  stretches
}

// Says for each index, up to and including `item_count`, whether a barrier names it.
fn barrier_marks(barriers: [Barrier], item_count: Size) -> List<Bool> {
  proved require every barrier in barriers { is_in_range(barrier, item_count) }
  claim result.size == item_count + 1 and are_marks(result, barriers)

  var marks = List.filled(item_count + 1, false)
  for barrier in barriers { marks[index_of(barrier)] = true }
  marks
}

fn index_of(barrier: Barrier) -> Int {
  match barrier {
    :before(index) | :item(index) => index
  }
}

pub spec fn are_apart(picks: [Stretch]) -> Bool {
  every later in 0..picks.size {
    every earlier in 0..later {
      picks[earlier].end <= picks[later].start or picks[later].end <= picks[earlier].start
    }
  }
}

spec fn are_in_order(stretches: [Stretch]) -> Bool {
  every later in 0..stretches.size {
    every earlier in 0..later { stretches[earlier].end <= stretches[later].start }
  }
}

pub spec fn is_inside(pick: Stretch, stretch: Stretch) -> Bool {
  stretch.start <= pick.start and pick.end <= stretch.end
}

// The stretch has `pick` in it. It takes in `next` just if that's near enough and permitted.
pub spec fn joins_if_it_may(
  items: [Item],
  options: Options,
  distance: Int,
  stretch: Stretch,
  pick: Stretch,
  next: Stretch,
) -> Bool {
  is_inside(next, stretch)
    == (width_of(items, pick.end, next.start) <= distance
      and is_permitted(items, 0, options, stretch.start, next.end))
}

// This is `ride_rules.are_joined`, in terms of items.
pub spec fn are_joined(
  items: [Item],
  options: Options,
  picks: [Stretch],
  distance: Int,
  stretches: [Stretch],
) -> Bool {
  are_in_order(stretches)
    and (every stretch in stretches { is_sound(items, 0, options, stretch) })
    and (every pick in picks {
      any stretch in stretches { is_inside(pick, stretch) }
    })
    and (every stretch in stretches {
      any pick in picks { pick.start == stretch.start }
    })
    and (every stretch in stretches {
      any pick in picks { pick.end == stretch.end }
    })
    and every stretch in stretches {
      every pick in picks {
        every next in picks {
          if is_inside(pick, stretch)
              and pick.end <= next.start
              and misses_all(picks, pick.end, next.start) {
            joins_if_it_may(items, options, distance, stretch, pick, next)
          }
        }
      }
    }
}

// Why going through the picks in order joins the right ones.

part of joins

spec fn are_marks(marks: [Bool], barriers: [Barrier]) -> Bool {
  every at, is_marked in marks {
    is_marked == any barrier in barriers { index_of(barrier) == at }
  }
}

// The stretches are what the picks before `stop` are joined into. The picks are in order.
spec fn are_joined_before(
  items: [Item],
  options: Options,
  picks: [Stretch],
  stop: Int,
  distance: Int,
  stretches: [Stretch],
) -> Bool {
  0 <= stop <= picks.size
    and (if stop == 0 {
      stretches.size == 0
    } else {
      stretches.size > 0 and stretches[stretches.size - 1].end == picks[stop - 1].end
    })
    and are_in_order(stretches)
    and (every stretch in stretches { is_sound(items, 0, options, stretch) })
    and (every at in 0..stop {
      any stretch in stretches { is_inside(picks[at], stretch) }
    })
    and (every stretch in stretches {
      any at in 0..stop { picks[at].start == stretch.start }
    })
    and (every stretch in stretches {
      any at in 0..stop { picks[at].end == stretch.end }
    })
    and every stretch in stretches {
      every at in 1..stop {
        if is_inside(picks[at - 1], stretch) {
          joins_if_it_may(items, options, distance, stretch, picks[at - 1], picks[at])
        }
      }
    }
}

proof fn sorted_are_in_order(picks: [Stretch], sorted: [Stretch]) {
  require is_permutation(sorted, picks), sorted.sorted((a, b) => a.start < b.start)
  require are_apart(picks), every pick in picks { pick.start < pick.end }
  claim are_in_order(sorted)
}

proof fn matches_between(totals: Totals, items: [Item], before: Stretch, pick: Stretch) {
  require totals.is_of(items, :highest)
  require before.start < before.end <= pick.start < pick.end <= items.size
  claim totals.run(before.end, pick.start) == width_of(items, before.end, pick.start)
  claim totals.run(before.start, pick.end) == width_of(items, before.start, pick.end) > 0
  claim totals.run(before.start, pick.end) <= Int.max_value()
  claim totals.rise(before.start, pick.end) == rules.amount_of(items, before.start, pick.end)

  matches_items(totals, items, :highest, before.start, pick.end)
}

proof fn marks_show_crossing(marks: [Bool], barriers: [Barrier], before: Stretch, pick: Stretch) {
  require are_marks(marks, barriers)
  require before.start < before.end <= pick.start < pick.end < marks.size
  require rules.crosses_none(barriers, before.start, before.end)
  require rules.crosses_none(barriers, pick.start, pick.end)
  claim rules.crosses_none(barriers, before.start, pick.end)
    == not marks[before.end..pick.start + 1].has(true)

  prove every barrier in barriers {
    if rules.crosses(barrier, before.start, pick.end) {
      before.end <= index_of(barrier) <= pick.start
        and marks[before.end..pick.start + 1][index_of(barrier) - before.end]
    }
  }
}

proof fn order_is_ignored(
  items: [Item],
  options: Options,
  picks: [Stretch],
  sorted: [Stretch],
  distance: Int,
  stretches: [Stretch],
) {
  require is_permutation(sorted, picks), are_in_order(sorted)
  require every pick in picks { pick.start < pick.end }
  require are_joined_before(items, options, sorted, sorted.size, distance, stretches)
  claim are_joined(items, options, picks, distance, stretches)
}

// Divides the items into the sections that lie between barriers.

import ./input { Barrier, Problem }
import ./stretch { Span }

// Returns the longest runs of items that cross no barrier. Barriers may repeat, in any order.
pub fn sections_between(barriers: [Barrier], item_count: Size) -> List<Span> fails Problem {
  var gaps = barriers.map(barrier => gap_of(barrier, item_count))
  gaps.sort_by(gap => gap.start)

  var sections = List<Span>(), start: Size = 0
  for gap in gaps {
    if start < gap.start { sections.push(Span { start, end: gap.start }) }
    start = max(start, gap.end)
  }

  if start < item_count { sections.push(Span { start, end: item_count }) }
  sections
}

// The items that a barrier takes up, which are none if it stands between two.
fn gap_of(barrier: Barrier, item_count: Size) -> Span fails Problem {
  match barrier {
    :before(index) if 0 <= index <= item_count => Span { start: index, end: index }
    :item(index) if 0 <= index < item_count => Span { start: index, end: index + 1 }
    else => fail :barrier_out_of_range(barrier)
  }
}

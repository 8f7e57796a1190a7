// Divides the items into the sections that lie between barriers.

import ../rules { crosses, crosses_none, is_first_barrier_problem, is_in_range }
import ./input { Barrier, Problem }
import ./stretch { Span, is_covered }

// Returns the longest runs of items that cross no barrier. Barriers may repeat, in any order.
pub fn sections_between(barriers: [Barrier], item_count: Size) -> List<Span> fails Problem {
  claim succeeds == every barrier in barriers { is_in_range(barrier, item_count) }
  claim if fails problem { is_first_barrier_problem(barriers, item_count, problem) }
  claim if succeeds { are_sections(result, barriers, item_count) }

  var gaps = barriers.map(barrier => gap_of(barrier, item_count))
  gaps.sort_by(gap => gap.start)
  prove every to in 0..=item_count {
    every from in 0..to { avoids(gaps, from, to) == crosses_none(barriers, from, to) }
  }

  var sections = List<Span>(), start: Size = 0
  for done, gap in gaps {
    invariant every at in 0..done { gaps[at].end <= start }
    invariant every section in sections {
      every other in gaps { not other.cuts(section.start, section.end) }
    }

    invariant every to in 0..=item_count {
      every from in 0..to {
        if from < start and avoids(gaps, from, to) { is_covered(sections, from, to) }
      }
    }

    if start < gap.start { sections.push(Span { start, end: gap.start }) }
    start = max(start, gap.end)
  }

  if start < item_count { sections.push(Span { start, end: item_count }) }
  sections
}

// The items that a barrier takes up, which are none if it stands between two.
fn gap_of(barrier: Barrier, item_count: Size) -> Span fails Problem {
  match barrier {
    :before(index) if 0 <= index <= item_count => Span { start: index, end: index }
    :item(index) if 0 <= index < item_count => Span { start: index, end: index + 1 }
    else => fail :barrier_out_of_range(barrier)
  }
}

spec fn avoids(gaps: [Span], start: Int, end: Int) -> Bool {
  every gap in gaps { not gap.cuts(start, end) }
}

// A stretch is inside a section exactly when it crosses no barrier.
pub spec fn are_sections(sections: [Span], barriers: [Barrier], item_count: Int) -> Bool {
  (every section in sections { section.end <= item_count }) and every end in 0..=item_count {
    every start in 0..end {
      is_covered(sections, start, end) == crosses_none(barriers, start, end)
    }
  }
}

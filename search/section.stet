// Finds the best stretch in a section, which is a run of items with no barrier in it.

import ./hull
import ./stretch { Span, Stretch }
import ./totals { Totals }

pub type Width = Int where it > 0

// Returns the densest stretch in the section that's wide enough, in linear time.
pub fn best_in(totals: Totals, section: Span, min_width: Width) -> Stretch? {
  for end in section.start + 1..=section.end {
    if totals.width(section.start, end) < min_width { continue }
    ends = Span { start: end, end: section.end + 1 }
    seed = totals.stretch(section.start, end)
    return hull.best_as_starts_join(totals, section.start, ends, min_width, seed)
  }

  none
}

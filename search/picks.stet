// Picks stretch after stretch, each the best that shares no item with an earlier one.
//
// Searching all that's left after each pick could take quadratic time. But the best stretch is
// never much wider than the minimum. If it could be cut in two parts that are both wide enough,
// either the second would be denser than the whole, or the first would at least win the tie. So
// each section is covered with short windows that overlap, and a pick only disturbs the few that it
// touches.

import ./section { Limits, Width, best_in, fits, fits_any }
import ./stretch { Span, Stretch, are_apart, beats }
import ./totals { Totals }

// A step is the fewest items that are wide enough. A stretch that starts within one step can be cut
// by the end of the next, and after one more it would have two parts that are wide enough.
const overlap_steps = 2

// This only affects speed. Longer windows waste less on overlap, but take longer to search again.
const stride_steps = 4

// A window's best stretch. Later picks may have taken some of its items.
type Candidate { window: Span, stretch: Stretch }

// Returns up to `count` stretches, best first.
pub fn pick(totals: Totals, sections: [Span], limits: Limits, count: Int) -> List<Stretch> {
  proved require every section in sections { section.end <= totals.item_count() }
  claim result.size <= max(count, 0)
  claim every found in result {
    totals.has(found) and fits_any(totals, sections, limits, found.start, found.end)
  }

  claim are_apart(result)

  var queue = Heap<Candidate>()
  for section in sections {
    invariant every queued in queue.items() { is_sound(queued, totals, sections, limits) }

    for window in windows_over(totals, section, limits.min) {
      invariant every queued in queue.items() { is_sound(queued, totals, sections, limits) }

      enqueue(edit queue, totals, window, limits)
    }
  }

  // Picks only make a window's best worse, so a candidate that's out of date can wait for its turn.
  var picks = List<Stretch>(), is_taken = List.filled(totals.item_count(), false)
  while picks.size < count {
    invariant every queued in queue.items() { is_sound(queued, totals, sections, limits) }
    invariant is_taken.size == totals.item_count() and picks.size <= max(count, 0)
    invariant every found in picks {
      totals.has(found) and fits_any(totals, sections, limits, found.start, found.end)
    }

    invariant every found in picks {
      every at in found.start..found.end { is_taken[at] }
    }

    invariant are_apart(picks)

    Candidate { window, stretch } = queue.pop(goes_before) else break
    if not is_taken[stretch.start..stretch.end].has(true) {
      is_taken[stretch.start..stretch.end].fill(true)
      picks.push(stretch)
    }

    for part in free_parts(window, is_taken) {
      invariant every queued in queue.items() { is_sound(queued, totals, sections, limits) }

      enqueue(edit queue, totals, part, limits)
    }
  }

  picks
}

spec fn is_sound(candidate: Candidate, totals: Totals, sections: [Span], limits: Limits) -> Bool {
  Candidate { window, stretch } = candidate
  totals.has(stretch)
    and fits(totals, window, limits, stretch.start, stretch.end)
    and any section in sections { is_inside(window, section) }
}

spec fn is_inside(inner: Span, outer: Span) -> Bool {
  outer.start <= inner.start and inner.end <= outer.end
}

fn goes_before(a: Candidate, b: Candidate) -> Bool { beats(a.stretch, b.stretch) }

fn enqueue(edit queue: Heap<Candidate>, totals: Totals, window: Span, limits: Limits) {
  proved require window.end <= totals.item_count()

  stretch = best_in(totals, window, limits) else return
  queue.push(Candidate { window, stretch }, goes_before)
}

// Covers a section with windows, so that any stretch that could ever be picked is inside one.
fn windows_over(totals: Totals, section: Span, min_width: Width) -> List<Span> {
  proved require section.end <= totals.item_count()
  claim every window in result { is_inside(window, section) }

  var step_starts: List<Size> = [section.start]
  for at in section.start..section.end {
    invariant step_starts.size > 0
    invariant every step, start in step_starts {
      section.start <= start and (step == 0 or start <= section.end)
    }

    if totals.width(step_starts[step_starts.size - 1], at) >= min_width { step_starts.push(at) }
  }

  var windows = List<Span>()
  for step in 0..step_starts.size by stride_steps {
    end = step_starts.get(step + stride_steps + overlap_steps) else section.end
    windows.push(Span { start: step_starts[step], end })
  }

  windows
}

// Returns the longest runs in a window that have no item taken.
fn free_parts(window: Span, is_taken: [Bool]) -> List<Span> {
  proved require window.end <= is_taken.size
  claim every part in result { is_inside(part, window) }

  var parts = List<Span>(), start = window.start
  for at in window.start..window.end {
    if not is_taken[at] { continue }
    if start < at { parts.push(Span { start, end: at }) }
    start = at + 1
  }

  if start < window.end { parts.push(Span { start, end: window.end }) }
  parts
}

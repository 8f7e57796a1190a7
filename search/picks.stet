// Picks stretch after stretch, each the best that shares no item with an earlier one.
//
// Searching all that's left after each pick could take quadratic time. But the best stretch is
// never much wider than the minimum. If it could be cut in two parts that are both wide enough,
// either the second would be denser than the whole, or the first would at least win the tie. So
// each section is covered with short windows that overlap, and a pick only disturbs the few that it
// touches.

import ../rules { misses_all }
import ./section { Limits, Width, best_in, fits, fits_any, is_best_in }
import ./stretch { Span, Stretch, beats, density_of, holds_off, is_covered }
import ./totals { Totals, slope_is_between }

part proofs/picks

// A block is the fewest items that are wide enough. A stretch that starts within one block can be
// cut by the end of the next, and after one more it would have two parts that are wide enough.
const overlap_blocks = 2

// This only affects speed. Longer windows waste less on overlap, but take longer to search again.
const stride_blocks = 4

// A window's best stretch. Later picks may have taken some of its items.
type Candidate { window: Span, stretch: Stretch } where stretch.width > 0

// Returns up to `count` stretches, best first.
pub fn pick(totals: Totals, sections: [Span], limits: Limits, count: Int) -> List<Stretch> {
  proved require every section in sections { section.end <= totals.item_count() }
  claim result.size <= max(count, 0)
  claim every at, found in result { is_next(totals, sections, limits, result[..at], found) }
  claim result.size >= count or is_next(totals, sections, limits, result, none)

  var queue = Heap<Candidate>()
  for done, section in sections {
    invariant is_complete(queue.items(), totals, sections[..done], limits, [])

    enqueue(edit queue, totals, windows_over(totals, section, limits.min), limits)
  }

  // Picks only make a window's best worse, so a candidate that's out of date can wait for its turn.
  var picks = List<Stretch>(), is_taken = List.filled(totals.size(), false)
  while picks.size < count {
    invariant is_sound(queue.items(), totals, sections, limits)
    invariant is_complete(queue.items(), totals, sections, limits, picks)

    // The marked items are exactly those of the picks.
    invariant is_taken.size == totals.item_count() and marks(is_taken, picks)
    decreases (count - picks.size, stale_count(queue.items(), is_taken))

    spec waiting = queue.items()
    Candidate { window, stretch } = queue.pop(goes_before) else break

    prove is_covered(sections, window.start, window.end)
      and is_best_in(totals, window, limits, window.end + 1, stretch)
    spec earlier = picks
    proof free_misses_picks(is_taken, picks, stretch.start, stretch.end)
    if take_if_free(edit is_taken, stretch) {
      prove every end in 0..=totals.item_count() {
        every start in 0..end {
          if is_left(totals, sections, limits, picks, start, end) {
            holds_off(stretch, totals.slope(start, end), start, end)
          }
        }
      } by {
        tight_is_enough(waiting, totals, sections, limits, picks, stretch, start, end)
      }

      picks.push(stretch)
    }

    parts = free_parts(window, is_taken)
    spec others = queue.items()
    prove every queued in waiting { queued.window == window or others.has(queued) }
    enqueue(edit queue, totals, parts, limits)
    prove every end in 0..=totals.item_count() {
      every start in 0..end {
        if is_left(totals, sections, limits, picks, start, end)
            and is_tight(totals, limits.min, start, end) {
          is_queued(queue.items(), start, end)
        }
      }
    } by {
      prove misses_all(earlier, start, end)
      prove is_queued(waiting, start, end)

      added_is_queued(others, queue.items(), totals, parts, limits, start, end)
    }
  }

  picks
}

fn goes_before(a: Candidate, b: Candidate) -> Bool { beats(a.stretch, b.stretch) }

// Queues the best stretch of each window that has one.
fn enqueue(edit queue: Heap<Candidate>, totals: Totals, windows: [Span], limits: Limits) {
  proved require every window in windows { window.end <= totals.item_count() }
  claim has_added(old queue.items(), queue.items(), totals, windows, limits)
  claim adds_nothing_stale(old queue.items(), queue.items(), windows)

  spec original = queue.items()
  for done, window in windows {
    invariant has_added(original, queue.items(), totals, windows[..done], limits)

    stretch = best_in(totals, window, limits) else continue
    queue.push(Candidate { window, stretch }, goes_before)
  }
}

// Marks the stretch's items as taken, unless one of them already is.
fn take_if_free(edit is_taken: [Bool], stretch: Stretch) -> Bool {
  proved require stretch.start <= stretch.end <= is_taken.size
  claim result == is_free(old is_taken, stretch.start, stretch.end)
  claim every at in 0..is_taken.size {
    is_taken[at] == ((old is_taken)[at] or (result and stretch.start <= at < stretch.end))
  }

  if is_taken[stretch.start..stretch.end].has(true) { return false }
  is_taken[stretch.start..stretch.end].fill(true)
  true
}

// Covers a section with windows, so that any stretch that could ever be picked is inside one.
fn windows_over(totals: Totals, section: Span, min_width: Width) -> List<Span> {
  proved require section.end <= totals.item_count()
  claim every window in result { is_inside(window, section) }
  claim every to in 0..=section.end {
    every from in section.start..to {
      if is_tight(totals, min_width, from, to) { is_covered(result, from, to) }
    }
  }

  blocks = block_starts(totals, section, min_width)
  var windows = List<Span>(), block: Size = 0
  while block < blocks.size {
    // The windows stay in the section, and cover the tight stretches that start before this block.
    invariant every window in windows { is_inside(window, section) }
    invariant every to in 0..=section.end {
      every from in section.start..to {
        if from < (blocks.get(block) else section.end) and is_tight(totals, min_width, from, to) {
          is_covered(windows, from, to)
        }
      }
    }

    next = block + stride_blocks

    windows.push(Span {
      start: blocks[block],
      end: blocks.get(next + overlap_blocks) else section.end,
    })

    block = next
  }

  windows
}

// Divides a section into blocks, of which only the last may be too narrow.
fn block_starts(totals: Totals, section: Span, min_width: Width) -> List<Size> {
  proved require section.end <= totals.item_count()
  claim are_blocks(totals, result, section, min_width)

  var starts: List<Size> = [section.start]
  for at in section.start..section.end {
    if totals.width(starts[starts.size - 1], at) >= min_width { starts.push(at) }
  }

  starts
}

// Returns the longest runs in a window that have no item taken.
fn free_parts(window: Span, is_taken: [Bool]) -> List<Span> {
  proved require window.end <= is_taken.size
  claim every part in result {
    is_inside(part, window) and is_free(is_taken, part.start, part.end)
  }

  claim every to in 0..=window.end {
    every from in window.start..to {
      if is_free(is_taken, from, to) { is_covered(result, from, to) }
    }
  }

  var parts = List<Span>(), start = window.start
  for at in window.start..window.end {
    if not is_taken[at] { continue }
    if start < at { parts.push(Span { start, end: at }) }
    start = at + 1
  }

  if start < window.end { parts.push(Span { start, end: window.end }) }
  parts
}

pub spec fn is_left(
  totals: Totals,
  sections: [Span],
  limits: Limits,
  picks: [Stretch],
  start: Int,
  end: Int,
) -> Bool {
  fits_any(totals, sections, limits, start, end) and misses_all(picks, start, end)
}

// Whether `found` is the best stretch that the picks have left, or none if they've left none.
pub spec fn is_next(
  totals: Totals,
  sections: [Span],
  limits: Limits,
  picks: [Stretch],
  found: Stretch?,
) -> Bool {
  if found is some(best)
      and not (totals.has(best)
        and is_left(totals, sections, limits, picks, best.start, best.end)) {
    return false
  }

  every end in 0..=totals.item_count() {
    every start in 0..end {
      if is_left(totals, sections, limits, picks, start, end) {
        found is some(best) and holds_off(best, totals.slope(start, end), start, end)
      }
    }
  }
}

// Why the first candidate in the queue is the best of all the stretches that are left.

part of picks

// The stretch can't be cut in two parts that are both wide enough.
spec fn is_tight(totals: Totals, min_width: Int, start: Int, end: Int) -> Bool {
  every cut in start + 1..end {
    totals.run(start, cut) < min_width or totals.run(cut, end) < min_width
  }
}

spec fn is_block(totals: Totals, start: Int, end: Int, min_width: Int) -> Bool {
  start < end and totals.run(start, end) >= min_width
}

spec fn are_blocks(totals: Totals, starts: [Size], section: Span, min_width: Int) -> Bool {
  starts.first() == section.start and every at in 1..starts.size {
    starts[at] < section.end and is_block(totals, starts[at - 1], starts[at], min_width)
  }
}

spec fn is_inside(inner: Span, outer: Span) -> Bool {
  outer.start <= inner.start and inner.end <= outer.end
}

spec fn is_free(is_taken: [Bool], start: Int, end: Int) -> Bool {
  0 <= start and end <= is_taken.size and every at in start..end { not is_taken[at] }
}

spec fn is_queued(queue: [Candidate], start: Int, end: Int) -> Bool {
  any queued in queue { queued.window.start <= start and end <= queued.window.end }
}

// The queue is in order, and each candidate is the best of a window that's inside a section.
spec fn is_sound(queue: [Candidate], totals: Totals, sections: [Span], limits: Limits) -> Bool {
  is_heap(queue, goes_before) and every queued in queue {
    is_covered(sections, queued.window.start, queued.window.end)
      and is_best_in(totals, queued.window, limits, queued.window.end + 1, queued.stretch)
  }
}

// Every tight stretch that's left is inside a queued window.
spec fn is_complete(
  queue: [Candidate],
  totals: Totals,
  sections: [Span],
  limits: Limits,
  picks: [Stretch],
) -> Bool {
  every end in 0..=totals.item_count() {
    every start in 0..end {
      if is_left(totals, sections, limits, picks, start, end)
          and is_tight(totals, limits.min, start, end) {
        is_queued(queue, start, end)
      }
    }
  }
}

// The queue has lost nothing, and has gained just the best stretch of each window that has one. If
// it was in order, it still is.
spec fn has_added(
  original: [Candidate],
  queue: [Candidate],
  totals: Totals,
  windows: [Span],
  limits: Limits,
) -> Bool {
  has_nothing_else = every queued in queue {
    original.has(queued)
      or (windows.has(queued.window)
        and is_best_in(totals, queued.window, limits, queued.window.end + 1, queued.stretch))
  }

  has_each_window = every window in windows {
    is_best_in(totals, window, limits, window.end + 1, none)
      or any queued in queue { queued.window == window }
  }

  (not is_heap(original, goes_before) or is_heap(queue, goes_before))
    and has_nothing_else
    and has_each_window
    and every queued in original { queue.has(queued) }
}

proof fn added_is_queued(
  original: [Candidate],
  queue: [Candidate],
  totals: Totals,
  windows: [Span],
  limits: Limits,
  start: Int,
  end: Int,
) {
  require has_added(original, queue, totals, windows, limits)
  require start < end, limits.min <= totals.run(start, end) <= limits.max
  require is_queued(original, start, end) or is_covered(windows, start, end)
  claim is_queued(queue, start, end)
}

// An item is marked exactly when it's in a pick.
spec fn marks(is_taken: [Bool], picks: [Stretch]) -> Bool {
  (every found in picks { found.start < found.end })
    and every at in 0..is_taken.size { is_taken[at] == not misses_all(picks, at, at + 1) }
}

proof fn free_misses_picks(is_taken: [Bool], picks: [Stretch], start: Int, end: Int) {
  require marks(is_taken, picks), 0 <= start < end <= is_taken.size
  claim is_free(is_taken, start, end) == misses_all(picks, start, end)

  prove every found in picks {
    if start < found.end and found.start < end { is_taken[max(start, found.start)] }
  }
}

// A stretch that holds off the tight ones holds off the others too, by cutting them up.
proof fn tight_is_enough(
  queue: [Candidate],
  totals: Totals,
  sections: [Span],
  limits: Limits,
  picks: [Stretch],
  best: Stretch,
  start: Int,
  end: Int,
) {
  require is_sound(queue, totals, sections, limits),
    is_complete(queue, totals, sections, limits, picks)
  require every queued in queue {
    holds_off(best, density_of(queued.stretch), queued.stretch.start, queued.stretch.end)
  }

  require 0 <= start < end <= totals.item_count(),
    is_left(totals, sections, limits, picks, start, end)
  decreases end - start
  claim holds_off(best, totals.slope(start, end), start, end)

  prove every cut in start + 1..end {
    if totals.run(start, cut) >= limits.min and totals.run(cut, end) >= limits.min {
      holds_off(best, totals.slope(start, end), start, end)
    }
  } by {
    tight_is_enough(queue, totals, sections, limits, picks, best, start, cut)
    tight_is_enough(queue, totals, sections, limits, picks, best, cut, end)
    slope_is_between(totals, start, cut, end)
  }
}

// The candidates that have lost an item to a pick. Each pass that picks nothing gets rid of one.
spec fn stale_count(queue: [Candidate], is_taken: [Bool]) -> Int {
  queue.count(queued => not is_free(is_taken, queued.stretch.start, queued.stretch.end))
}

spec fn adds_nothing_stale(original: [Candidate], queue: [Candidate], windows: [Span]) -> Bool {
  every is_taken: List<Bool> {
    if every window in windows { is_free(is_taken, window.start, window.end) } {
      stale_count(queue, is_taken) == stale_count(original, is_taken)
    }
  }
}

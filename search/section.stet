// Finds the best stretch in a section, which is a run of items with no barrier in it.

import ./hull
import ./stretch { Span, Stretch, beats, holds_off }
import ./totals { Totals }

pub type Width = Int where it > 0

// The least and the most that a stretch's width may be.
pub data Limits { min: Width, max: Int }

// Widths are whole and positive, so a minimum of 1 allows any stretch that isn't empty. No
// stretch is wider than the largest Int, so that stands for a maximum that wasn't given.
pub fn Limits.new(min_width: Int, max_width: Int?) -> Limits {
  Limits { min: max(min_width, 1), max: max_width else Int.max_value() }
}

pub spec fn Limits.are_from(self, min_width: Int, max_width: Int?) -> Bool {
  @min == max(min_width, 1) and @max == (max_width else Int.max_value())
}

// Returns the densest stretch in the section that's within the limits.
//
// As the end moves right, starts become usable on the right and too far away on the left, and a
// hull can't cheaply follow both changes. So the ends are taken in batches that can all use one
// start, the pivot. To the left of it starts only leave, and to the right they only join. A batch's
// starts all come after the pivot before, so each start is in at most two batches, and the time is
// linear.
pub fn best_in(totals: Totals, section: Span, limits: Limits) -> Stretch? {
  proved require section.end <= totals.item_count()
  claim is_best_in(totals, section, limits, section.end + 1, result)

  var best: Stretch? = none
  var scratch = List<Size>()
  var first = section.start, end = section.start
  while end <= section.end {
    invariant is_best_in(totals, section, limits, end, best)

    while first < end and totals.width(first, end) > limits.max {
      invariant section.start <= first <= end
      invariant if first > section.start { totals.run(first - 1, end) > limits.max }

      first += 1
    }

    if totals.width(first, end) < limits.min {
      end += 1
      continue
    }

    // If the first start will never leave, one batch covers the rest of the section.
    var pivot = first
    if totals.width(first, section.end) > limits.max {
      while totals.width(pivot + 1, end) >= limits.min {
        invariant first <= pivot < end and totals.run(pivot, end) >= limits.min

        pivot += 1
      }
    }

    var ends = Span { start: end, end: end + 1 }
    while ends.end <= section.end and totals.width(pivot, ends.end) <= limits.max {
      invariant ends.start == end and end < ends.end <= section.end + 1
      invariant totals.run(pivot, ends.end - 1) <= limits.max

      ends.end += 1
    }

    var leader = best else totals.stretch(pivot, end)
    if first < pivot {
      starts = Span { start: first, end: pivot + 1 }
      leader = hull.best_as_starts_leave(totals, starts, ends, limits.max, leader, edit scratch)
    }

    best = hull.best_as_starts_join(totals, pivot, ends, limits.min, leader, edit scratch)
    end = ends.end
  }

  best
}

// Returns the densest stretch that's inside one of the sections and within the limits.
pub fn best_in_any(totals: Totals, sections: [Span], limits: Limits) -> Stretch? {
  proved require every section in sections { section.end <= totals.item_count() }
  claim is_best_in_any(totals, sections, limits, result)

  var best: Stretch? = none
  for section in sections {
    candidate = best_in(totals, section, limits) else continue
    if best is some(leader) and not beats(candidate, leader) { continue }
    best = candidate
  }

  best
}

// Returns what `best_in_any` would for each of the minimum widths.
//
// Raising the minimum only rules stretches out. So the widths are taken in rising order, and an
// answer is reused until it's too narrow.
pub fn best_for_each(
  totals: Totals,
  sections: [Span],
  min_widths: [Int],
  max_width: Int?,
) -> List<Stretch?> {
  proved require every section in sections { section.end <= totals.item_count() }
  claim result.size == min_widths.size
  claim every at, min_width in min_widths {
    is_best_in_any(totals, sections, Limits(min_width, max_width), result[at])
  }

  rising = min_widths.sorted()
  var answers = Map<Int, Stretch?>()
  var answer: Stretch? = none
  for index, min_width in rising {
    invariant every done, found in answers {
      is_best_in_any(totals, sections, Limits(done, max_width), found)
    }

    invariant if index > 0 {
      is_best_in_any(totals, sections, Limits(rising[index - 1], max_width), answer)
    }

    if index == 0 or (answer is some(stretch) and stretch.width < min_width) {
      answer = best_in_any(totals, sections, Limits(min_width, max_width))
    }

    answers[min_width] = answer
  }

  min_widths.map(min_width => answers[min_width])
}

pub spec fn fits(totals: Totals, section: Span, limits: Limits, start: Int, end: Int) -> Bool {
  section.start <= start < end <= section.end and limits.min <= totals.run(start, end) <= limits.max
}

// Whether `found` fits, and is as good as every stretch that fits and ends before `stop`.
pub spec fn is_best_in(
  totals: Totals,
  section: Span,
  limits: Limits,
  stop: Int,
  found: Stretch?,
) -> Bool {
  if found is some(best)
      and not (totals.has(best) and fits(totals, section, limits, best.start, best.end)) {
    return false
  }

  every end in 0..stop {
    every start in 0..end {
      if fits(totals, section, limits, start, end) {
        found is some(best) and holds_off(best, totals.slope(start, end), start, end)
      }
    }
  }
}

pub spec fn fits_any(
  totals: Totals,
  sections: [Span],
  limits: Limits,
  start: Int,
  end: Int,
) -> Bool {
  any section in sections { fits(totals, section, limits, start, end) }
}

pub spec fn is_best_in_any(
  totals: Totals,
  sections: [Span],
  limits: Limits,
  found: Stretch?,
) -> Bool {
  if found is some(best)
      and not (totals.has(best) and fits_any(totals, sections, limits, best.start, best.end)) {
    return false
  }

  every end in 0..=totals.item_count() {
    every start in 0..end {
      if fits_any(totals, sections, limits, start, end) {
        found is some(best) and holds_off(best, totals.slope(start, end), start, end)
      }
    }
  }
}

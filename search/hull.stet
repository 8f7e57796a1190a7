// Searches the running totals by their lower convex hull.
//
// The best start for an end is where a line from that end touches the hull of the starts. A search
// walks along the hull to that point, and never has to walk back. The part that it has passed is
// less dense than a stretch that it has found, so a stretch that starts there either loses to that
// one, or would be denser without that part.

import ./stretch { Span, Stretch, beats }
import ./totals { Totals }

// Returns the best of `seed` and the stretches that start at `first` or later, end in `ends`, and
// are at least `min_width` wide. The stretch from `first` to each end has to be that wide.
pub fn best_as_starts_join(
  totals: Totals,
  first: Size,
  ends: Span,
  min_width: Int,
  seed: Stretch,
) -> Stretch {
  var best = seed
  var hull: List<Size> = [first]
  var front: Size = 0, next: Size = first + 1
  for end in ends.start..ends.end {
    while totals.width(next, end) >= min_width {
      extend_hull(totals, edit hull, front, next)
      next += 1
    }

    while front + 1 < hull.size and totals.bends_up(hull[front], hull[front + 1], end) {
      front += 1
    }

    candidate = totals.stretch(hull[front], end)
    if beats(candidate, best) { best = candidate }
  }

  best
}

// Adds a point to the right of the lower hull `hull[front..]`.
fn extend_hull(totals: Totals, edit hull: List<Size>, front: Size, point: Size) {
  while hull.size - front >= 2
      and not totals.bends_up(hull[hull.size - 2], hull[hull.size - 1], point) {
    _ = hull.pop()
  }

  hull.push(point)
}

// Searches the running totals by their lower convex hull.
//
// The best start for an end is where a line from that end touches the hull of the starts. A search
// walks along the hull to that point, and never has to walk back. The part that it has passed is
// less dense than a stretch that it has found, so a stretch that starts there either loses to that
// one, or would be denser without that part.
//
// Each search is lent a list to work in, so that many small searches don't each allocate one.

import ./stretch { Span, Stretch, beats }
import ./totals { Totals }

// Returns the best of `seed` and the stretches that start at `first` or later, end in `ends`, and
// are at least `min_width` wide. The stretch from `first` to each end has to be that wide.
pub fn best_as_starts_join(
  totals: Totals,
  first: Size,
  ends: Span,
  min_width: Int,
  seed: Stretch,
  edit hull: List<Size>,
) -> Stretch {
  hull.clear()
  hull.push(first)
  var best = seed
  var front: Size = 0, next: Size = first + 1
  for end in ends.start..ends.end {
    while totals.width(next, end) >= min_width {
      extend_hull(totals, edit hull, front, next)
      next += 1
    }

    while front + 1 < hull.size and totals.bends_up(hull[front], hull[front + 1], end) {
      front += 1
    }

    candidate = totals.stretch(hull[front], end)
    if beats(candidate, best) { best = candidate }
  }

  best
}

// Adds a point to the right of the lower hull `hull[front..]`.
fn extend_hull(totals: Totals, edit hull: List<Size>, front: Size, point: Size) {
  while hull.size - front >= 2
      and not totals.bends_up(hull[hull.size - 2], hull[hull.size - 1], point) {
    _ = hull.pop()
  }

  hull.push(point)
}

// Returns the best of `seed` and the stretches that start in `starts`, end in `ends`, and are at
// most `max_width` wide. The stretch from the last start to each end has to be that narrow.
pub fn best_as_starts_leave(
  totals: Totals,
  starts: Span,
  ends: Span,
  max_width: Int,
  seed: Stretch,
  edit links: List<Size>,
) -> Stretch {
  link_hulls(totals, starts, edit links)
  var best = seed, start = starts.start
  for end in ends.start..ends.end {
    while totals.width(start, end) > max_width { start += 1 }

    while start + 1 < starts.end and totals.bends_up(start, links[start - starts.start], end) {
      start = links[start - starts.start]
    }

    candidate = totals.stretch(start, end)
    if beats(candidate, best) { best = candidate }
  }

  best
}

// Dropping a hull's first point uncovers others, so this finds the hull of every tail of `points`.
// Each point but the last gets a link to the next corner of the hull that begins with it.
fn link_hulls(totals: Totals, points: Span, edit links: List<Size>) {
  first = points.start
  last = points.end - 1
  links.clear()
  links.grow_to(last - first, 0)
  for point in reverse first..last {
    var corner: Size = point + 1
    while corner < last and not totals.bends_up(point, corner, links[corner - first]) {
      corner = links[corner - first]
    }

    links[point - first] = corner
  }
}

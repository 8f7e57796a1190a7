// Searches the running totals by their lower convex hull.
//
// The best start for an end is where a line from that end touches the hull of the starts. A search
// walks along the hull to that point, and never has to walk back. The part that it has passed is
// less dense than a stretch that it has found, so a stretch that starts there either loses to that
// one, or would be denser without that part.
//
// Each search is lent a list to work in, so that many small searches don't each allocate one.

import ./stretch { Span, Stretch, beats, density_of, holds_off }
import ./totals { Totals, slope_is_between }

part proofs/hull

// Returns the best of `seed` and the stretches that start at `first` or later, end in `ends`, and
// are at least `min_width` wide. The stretch from `first` to each end has to be that wide.
pub fn best_as_starts_join(
  totals: Totals,
  first: Size,
  ends: Span,
  min_width: Int,
  seed: Stretch,
  edit hull: List<Size>,
) -> Stretch {
  proved require first < ends.start < ends.end <= totals.item_count() + 1
  proved require totals.has(seed) and 0 < min_width <= totals.run(first, ends.start)
  claim totals.has(result) and holds_off(result, density_of(seed), seed.start, seed.end)
  claim result == seed
    or (first <= result.start and result.end < ends.end and result.width >= min_width)
  claim every end in ends.start..ends.end {
    every start in first..end {
      if totals.run(start, end) >= min_width {
        holds_off(result, totals.slope(start, end), start, end)
      }
    }
  }

  hull.clear()
  hull.push(first)
  var best = seed
  var front: Size = 0, next: Size = first + 1
  for end in ends.start..ends.end {
    // The hull's starts are all far enough back, and those that it has passed can't beat the best.
    invariant is_hull(totals, hull, front, next) and first <= hull[front] < next <= end
    invariant if end < ends.end { totals.run(next - 1, end) >= min_width }
    invariant has_passed(totals, first, hull[front], density_of(best))
    invariant totals.has(best) and holds_off(best, density_of(seed), seed.start, seed.end)

    spec corner = hull[front]
    while totals.width(next, end) >= min_width {
      invariant is_hull(totals, hull, front, next) and hull[front] == corner
      invariant corner < next <= end and totals.run(next - 1, end) >= min_width

      extend_hull(totals, edit hull, front, next)
      next += 1
    }

    while front + 1 < hull.size and totals.bends_up(hull[front], hull[front + 1], end) {
      // The walk stays on the hull.
      invariant front < hull.size and first <= hull[front] < next

      // What's been passed is less dense than the best so far, or than the stretch from here.
      invariant has_passed(
        totals,
        first,
        hull[front],
        max(density_of(best), totals.slope(hull[front], end)),
      )

      proof advance_is_safe(
        totals,
        first,
        hull[front],
        hull[front + 1],
        next,
        end,
        density_of(best),
      )
      front += 1
    }

    candidate = totals.stretch(hull[front], end)
    if beats(candidate, best) { best = candidate }
    proof slope_is_between(totals, hull[front], hull.get(front + 1) else 0, end)
    proof stop_is_best(totals, first, hull[front], next, end, best)
  }

  best
}

// Adds a point to the right of the lower hull `hull[front..]`.
fn extend_hull(totals: Totals, edit hull: List<Size>, front: Size, point: Size) {
  proved require is_hull(totals, hull, front, point) and point <= totals.item_count()
  claim is_hull(totals, hull, front, point + 1) and hull[front] == (old hull)[front]

  while hull.size - front >= 2
      and not totals.bends_up(hull[hull.size - 2], hull[hull.size - 1], point) {
    // None of the points that have been dropped is below the edge to the new one.
    invariant is_edge(totals, hull[hull.size - 1], point, point + 1)

    proof edges_merge(totals, hull[hull.size - 2], hull[hull.size - 1], point)
    _ = hull.pop()
  }

  proof edges_survive(totals, hull, front, point)
  hull.push(point)
}

// Returns the best of `seed` and the stretches that start in `starts`, end in `ends`, and are at
// most `max_width` wide. The stretch from the last start to each end has to be that narrow.
pub fn best_as_starts_leave(
  totals: Totals,
  starts: Span,
  ends: Span,
  max_width: Int,
  seed: Stretch,
  edit links: List<Size>,
) -> Stretch {
  proved require starts.start < starts.end <= ends.start < ends.end <= totals.item_count() + 1
  proved require totals.has(seed) and totals.run(starts.end - 1, ends.end - 1) <= max_width
  claim totals.has(result) and holds_off(result, density_of(seed), seed.start, seed.end)
  claim result == seed
    or (starts.start <= result.start < starts.end
      and ends.start <= result.end < ends.end
      and result.width <= max_width)
  claim every end in ends.start..ends.end {
    every other in starts.start..starts.end {
      if totals.run(other, end) <= max_width {
        holds_off(result, totals.slope(other, end), other, end)
      }
    }
  }

  link_hulls(totals, starts, edit links)
  var best = seed, start = starts.start
  spec var first = starts.start  // The starts before this one are too far away.
  for end in ends.start..ends.end {
    invariant if end < ends.end and first > starts.start { totals.run(first - 1, end) > max_width }
    invariant has_passed(totals, first, start, density_of(best))
    invariant totals.has(best) and holds_off(best, density_of(seed), seed.start, seed.end)

    // The best so far is within the limits, and as good as every stretch that ends earlier.
    invariant best == seed
      or (starts.start <= best.start < starts.end
        and ends.start <= best.end < ends.end
        and best.width <= max_width)
    invariant every done in ends.start..end {
      every other in starts.start..starts.end {
        if totals.run(other, done) <= max_width {
          holds_off(best, totals.slope(other, done), other, done)
        }
      }
    }

    while totals.width(start, end) > max_width {
      invariant starts.start <= first <= start < starts.end
      invariant if first > starts.start { totals.run(first - 1, end) > max_width }

      start += 1
      spec first = start
    }

    while start + 1 < starts.end and totals.bends_up(start, links[start - starts.start], end) {
      invariant first <= start < starts.end
      invariant has_passed(totals, first, start, max(density_of(best), totals.slope(start, end)))

      spec next = links[start - starts.start]
      proof advance_is_safe(totals, first, start, next, starts.end, end, density_of(best))
      start = links[start - starts.start]
    }

    candidate = totals.stretch(start, end)
    if beats(candidate, best) { best = candidate }
    proof slope_is_between(totals, start, links.get(start - starts.start) else 0, end)
    proof stop_is_best(totals, first, start, starts.end, end, best)
  }

  best
}

// Dropping a hull's first point uncovers others, so this finds the hull of every tail of `points`.
// Each point but the last gets a link to the next corner of the hull that begins with it.
fn link_hulls(totals: Totals, points: Span, edit links: List<Size>) {
  proved require points.start < points.end <= totals.item_count()
  claim links.size == points.end - 1 - points.start
  claim every at in 0..links.size { is_edge(totals, points.start + at, links[at], points.end) }

  first = points.start
  last = points.end - 1
  links.clear()
  links.grow_to(last - first, 0)
  for point in reverse first..last {
    invariant every at in point - first..links.size {
      is_edge(totals, first + at, links[at], points.end)
    }

    var corner: Size = point + 1
    while corner < last and not totals.bends_up(point, corner, links[corner - first]) {
      invariant corner <= last and is_edge(totals, point, corner, corner + 1)

      proof edges_merge(totals, point, corner, links[corner - first])
      corner = links[corner - first]
    }

    prove if corner < last { is_edge(totals, point, corner, points.end) } by {
      edge_extends(totals, point, corner, links[corner - first], points.end)
    }

    links[point - first] = corner
  }
}

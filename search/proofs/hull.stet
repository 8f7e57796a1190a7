// Why a walk along the hull misses no start that matters.

part of hull

// No point after `from` and before `stop` is below the line from `from` to `to`.
spec fn is_edge(totals: Totals, from: Int, to: Int, stop: Int) -> Bool {
  0 <= from < to < stop
    and every point in from + 1..stop { totals.slope(from, to) <= totals.slope(from, point) }
}

// `hull[front..]` is the lower hull of the points from its first up to `stop`.
spec fn is_hull(totals: Totals, hull: [Size], front: Int, stop: Int) -> Bool {
  0 <= front < hull.size
    and hull[hull.size - 1] == stop - 1
    and has_edges(totals, hull, front, stop)
}

spec fn has_edges(totals: Totals, hull: [Size], front: Int, stop: Int) -> Bool {
  front >= 0 and every at in front..hull.size - 1 { is_edge(totals, hull[at], hull[at + 1], stop) }
}

// Every stretch that ends at `corner`, from `first` on, is less dense than `bound`.
spec fn has_passed(totals: Totals, first: Int, corner: Int, bound: Int) -> Bool {
  every start in first..corner { totals.slope(start, corner) < bound }
}

// Moving to the next corner passes only what's less dense than the new candidate, or than `bound`.
proof fn advance_is_safe(
  totals: Totals,
  first: Int,
  from: Int,
  to: Int,
  stop: Int,
  end: Int,
  bound: Int,
) {
  require first >= 0, stop <= end <= totals.item_count(), is_edge(totals, from, to, stop)
  require totals.slope(from, to) < totals.slope(to, end)
  require has_passed(totals, first, from, max(bound, totals.slope(from, end)))
  claim has_passed(totals, first, to, max(bound, totals.slope(to, end)))

  slope_is_between(totals, from, to, end)
  prove every start in first..to {
    totals.slope(start, to) < max(bound, totals.slope(to, end))
  } by {
    slope_is_between(totals, start, from, to)
    slope_is_between(totals, from, start, to)
  }
}

// Where the walk stops, a stretch that holds off that start holds off all the others.
proof fn stop_is_best(totals: Totals, first: Int, corner: Int, stop: Int, end: Int, best: Stretch) {
  require 0 <= first <= corner < stop <= end <= totals.item_count()
  require has_passed(totals, first, corner, density_of(best))
  require every point in corner + 1..stop {
    totals.slope(corner, end) <= totals.slope(corner, point)
  }

  require holds_off(best, totals.slope(corner, end), corner, end)
  claim every start in first..stop { holds_off(best, totals.slope(start, end), start, end) } by {
    slope_is_between(totals, start, corner, end)
    slope_is_between(totals, corner, start, end)
  }
}

// A new point that's above a hull's last edge is above all of them.
proof fn edges_survive(totals: Totals, hull: [Size], front: Int, point: Int) {
  require has_edges(totals, hull, front, point), point <= totals.item_count()
  require if front + 2 <= hull.size {
    totals.slope(hull[hull.size - 2], hull[hull.size - 1])
      < totals.slope(hull[hull.size - 1], point)
  }

  decreases max(hull.size - front, 0)
  claim has_edges(totals, hull, front, point + 1)

  if front + 2 <= hull.size {
    edges_survive(totals, hull, front + 1, point)
    slope_is_between(totals, hull[front], hull[front + 1], point)
    if front + 2 < hull.size {
      slope_is_between(totals, hull[front], hull[front + 1], hull[front + 2])
    }
  }
}

// Two edges that don't bend upward can be replaced by one.
proof fn edges_merge(totals: Totals, from: Int, middle: Int, to: Int) {
  require is_edge(totals, from, middle, middle + 1), is_edge(totals, middle, to, to + 1)
  require to <= totals.item_count(), totals.slope(from, middle) >= totals.slope(middle, to)
  claim is_edge(totals, from, to, to + 1)

  slope_is_between(totals, from, middle, to)
  prove every point in middle + 1..to { totals.slope(from, to) <= totals.slope(from, point) } by {
    slope_is_between(totals, middle, point, to)
    slope_is_between(totals, from, point, to)
  }
}

// If the edge after this one bends upward, every point that's above it is above this one too.
proof fn edge_extends(totals: Totals, from: Int, middle: Int, to: Int, stop: Int) {
  require is_edge(totals, from, middle, middle + 1), is_edge(totals, middle, to, stop)
  require stop <= totals.item_count(), totals.slope(from, middle) < totals.slope(middle, to)
  claim is_edge(totals, from, middle, stop)

  prove every point in middle + 1..stop {
    totals.slope(from, middle) <= totals.slope(from, point)
  } by {
    slope_is_between(totals, from, middle, point)
  }
}

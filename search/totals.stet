// The running totals of the items, which give any stretch's totals in constant time.
//
// The searches only look for the highest average. To find the lowest, the amounts are negated here.

import ../rules { amount_of, are_valid, is_first_item_problem, totals_fit, width_of }
import ./input { Goal, Item, Problem }
import ./proofs/density { density, is_between, joined_is_between }
import ./stretch { Stretch, density_of }

// The totals of all the items before some index. If these are drawn with the width across and the
// amount up, a stretch's average is the slope from the point at its start to the point at its end.
type Point { amount: Int, width: Int }

pub type Totals { points: List<Point>, goal: Goal }
  claim @points.size > 0
  claim every end in 0..@points.size {
    every start in 0..end { is_measurable(@points[start], @points[end]) }
  }

spec fn is_measurable(from: Point, to: Point) -> Bool {
  0 < to.width - from.width <= Int.max_value()
    and -Int.max_value() <= to.amount - from.amount <= Int.max_value()
}

// Fails unless every width is positive, and every stretch's totals fit in an Int.
pub fn Totals.of(items: [Item], goal: Goal) -> Totals fails Problem {
  claim succeeds == are_valid(items)
  claim if fails problem { is_first_item_problem(items, problem) }
  claim if succeeds { result.is_of(items, goal) }

  var points: List<Point> = [Point { amount: 0, width: 0 }]
  points.reserve(items.size)
  var lowest = 0, highest = 0
  spec var lowest_at = 0
  spec var highest_at = 0
  for index, item in items {
    invariant every point in points { point.width >= 0 and lowest <= point.amount <= highest }
    invariant every at in 0..=index { is_point_of(points[at], items, goal, at) }
    invariant 0 <= lowest_at <= index and points[lowest_at].amount == lowest
    invariant 0 <= highest_at <= index and points[highest_at].amount == highest
    invariant every end in 0..points.size {
      every start in 0..end { is_measurable(points[start], points[end]) }
    }

    proof totals_subtract(items, index, index + 1)
    if item.width <= 0 { fail :width_not_positive(index) }
    amount = points[index].amount + toward(goal, item.amount)
    width = i128(points[index].width) + item.width

    // Of the stretches that end here, those from the lowest and highest points go furthest from 0.
    if max(width, max(amount - lowest, highest - amount)) > Int.max_value() {
      fail :total_too_large(index)
    }

    point = Point { amount: Int(amount), width: Int(width) }
    spec lowest_at = if point.amount < lowest { index + 1 } else { lowest_at }
    spec highest_at = if point.amount > highest { index + 1 } else { highest_at }
    lowest = min(lowest, point.amount)
    highest = max(highest, point.amount)
    points.push(point)
  }

  prove every end in 0..=items.size {
    every start in 0..end { totals_fit(items, start, end) }
  } by {
    totals_subtract(items, start, end)
    prove is_measurable(points[start], points[end])
  }

  Totals { points, goal }
}

fn toward(goal: Goal, amount: Int) -> i128 {
  match goal {
    :highest => amount
    :lowest => -i128(amount)
  }
}

// `item_count`, for code that runs.
pub fn Totals.size(self) -> Size { @points.size - 1 }

pub fn Totals.width(self, start: Size, end: Size) -> Int {
  proved require start <= end <= @item_count()

  @points[end].width - @points[start].width
}

pub fn Totals.stretch(self, start: Size, end: Size) -> Stretch {
  proved require start < end <= @item_count()
  claim result.start == start and result.end == end
  claim @has(result)

  amount = @points[end].amount - @points[start].amount
  Stretch { start, end, amount, width: @width(start, end) }
}

// Whether the items `middle..end` are denser than the items `start..middle`.
pub fn Totals.bends_up(self, start: Size, middle: Size, end: Size) -> Bool {
  proved require start < middle < end <= @item_count()
  claim result == (@slope(start, middle) < @slope(middle, end))

  @stretch(middle, end).is_denser_than(@stretch(start, middle))
}

// Gives a stretch's amount the sign that it has in the caller's items.
pub fn Totals.restored(self, stretch: Stretch) -> Stretch {
  proved require @has(stretch)
  claim @restores(stretch, result)

  Stretch { ..stretch, amount: Int(toward(@goal, stretch.amount)) }
}

pub spec fn Totals.item_count(self) -> Int { @points.size - 1 }

// The width of the items `start..end`.
pub spec fn Totals.run(self, start: Int, end: Int) -> Int {
  if 0 <= start < @points.size and 0 <= end < @points.size {
    @points[end].width - @points[start].width
  } else {
    0
  }
}

// Their amount.
pub spec fn Totals.rise(self, start: Int, end: Int) -> Int {
  if 0 <= start < @points.size and 0 <= end < @points.size {
    @points[end].amount - @points[start].amount
  } else {
    0
  }
}

// Their density.
pub spec fn Totals.slope(self, start: Int, end: Int) -> Int {
  opaque

  density(@rise(start, end), @run(start, end))
}

// Whether this is a stretch of these items, with the right totals.
pub spec fn Totals.has(self, stretch: Stretch) -> Bool {
  stretch.start < stretch.end < @points.size
    and stretch.amount == @rise(stretch.start, stretch.end)
    and stretch.width == @run(stretch.start, stretch.end)
    and density_of(stretch) == @slope(stretch.start, stretch.end)
}

pub proof fn slope_is_between(totals: Totals, start: Int, middle: Int, end: Int) {
  claim if 0 <= start < middle < end <= totals.item_count() {
    is_between(totals.slope(start, middle), totals.slope(start, end), totals.slope(middle, end))
  } by {
    joined_is_between(
      totals.rise(start, middle),
      totals.run(start, middle),
      totals.rise(middle, end),
      totals.run(middle, end),
    )
  }
}

spec fn signed(goal: Goal, amount: Int) -> Int {
  if goal == :highest { amount } else { -amount }
}

spec fn is_point_of(point: Point, items: [Item], goal: Goal, at: Int) -> Bool {
  point.amount == signed(goal, amount_of(items, 0, at)) and point.width == width_of(items, 0, at)
}

pub spec fn Totals.is_of(self, items: [Item], goal: Goal) -> Bool {
  @goal == goal
    and @points.size == items.size + 1
    and every at, point in @points { is_point_of(point, items, goal, at) }
}

pub spec fn Totals.restores(self, found: Stretch, answer: Stretch) -> Bool {
  answer.start == found.start
    and answer.end == found.end
    and answer.width == found.width
    and answer.amount == signed(@goal, found.amount)
}

proof fn totals_subtract(items: [Item], start: Int, end: Int) {
  require 0 <= start <= end <= items.size
  claim amount_of(items, start, end) == amount_of(items, 0, end) - amount_of(items, 0, start)
  claim width_of(items, start, end) == width_of(items, 0, end) - width_of(items, 0, start)
}

pub proof fn matches_items(totals: Totals, items: [Item], goal: Goal, start: Int, end: Int) {
  require totals.is_of(items, goal), 0 <= start < end <= items.size
  claim totals.rise(start, end) == signed(goal, amount_of(items, start, end))
  claim totals.run(start, end) == width_of(items, start, end)
  claim 0 < totals.run(start, end) <= Int.max_value()
}

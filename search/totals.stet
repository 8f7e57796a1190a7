// The running totals of the items, which give any stretch's totals in constant time.
//
// The searches only look for the highest average. To find the lowest, the amounts are negated here.

import ./input { Goal, Item, Problem }
import ./stretch { Stretch }

// The totals of all the items before some index. If these are drawn with the width across and the
// amount up, a stretch's average is the slope from the point at its start to the point at its end.
type Point { amount: Int, width: Int }

pub type Totals { points: List<Point>, goal: Goal }

// Fails unless every width is positive, and every stretch's totals fit in an Int.
pub fn Totals.of(items: [Item], goal: Goal) -> Totals fails Problem {
  var points: List<Point> = [Point { amount: 0, width: 0 }]
  points.reserve(items.size)
  var lowest = 0, highest = 0
  for index, item in items {
    if item.width <= 0 { fail :width_not_positive(index) }
    amount = points[index].amount + toward(goal, item.amount)
    width = i128(points[index].width) + item.width

    // Of the stretches that end here, those from the lowest and highest points go furthest from 0.
    if max(width, max(amount - lowest, highest - amount)) > Int.max_value() {
      fail :total_too_large(index)
    }

    point = Point { amount: Int(amount), width: Int(width) }
    lowest = min(lowest, point.amount)
    highest = max(highest, point.amount)
    points.push(point)
  }

  Totals { points, goal }
}

fn toward(goal: Goal, amount: i128) -> i128 {
  match goal {
    :highest => amount
    :lowest => -amount
  }
}

pub fn Totals.item_count(self) -> Size { @points.size - 1 }

pub fn Totals.width(self, start: Size, end: Size) -> Int {
  @points[end].width - @points[start].width
}

pub fn Totals.stretch(self, start: Size, end: Size) -> Stretch {
  amount = @points[end].amount - @points[start].amount
  Stretch { start, end, amount, width: @width(start, end) }
}

// Whether the items `middle..end` are denser than the items `start..middle`.
pub fn Totals.bends_up(self, start: Size, middle: Size, end: Size) -> Bool {
  @stretch(middle, end).is_denser_than(@stretch(start, middle))
}

// Gives a stretch's amount the sign that it has in the caller's items.
pub fn Totals.restored(self, stretch: Stretch) -> Stretch {
  Stretch { ..stretch, amount: Int(toward(@goal, stretch.amount)) }
}

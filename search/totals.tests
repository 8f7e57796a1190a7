import ../tests/helpers { items_of }

const most = Int.max_value()

fn totals_of(pairs: [(Int, Int)]) -> Totals { Totals.of(items_of(pairs), :highest) }

test "a stretch has the totals of its items" {
  totals = totals_of([(5, 1), (-2, 3), (9, 4), (1, 1)])
  expect totals.stretch(1, 3) == Stretch { start: 1, end: 3, amount: 7, width: 7 }
}

test "a width has to be positive" {
  expect totals_of([(1, 1), (1, each(0, -1, Int.min_value()))]) fails :width_not_positive(1)
}

test "totals may reach the largest Int, in either direction" {
  totals = totals_of([(most, 1), (-most, most - 1)])
  expect totals.stretch(1, 2).amount == -most
  expect totals.width(0, 2) == most
}

test "a total that doesn't fit is refused" {
  expect totals_of([(0, most), (0, 1)]) fails :total_too_large(1)
  expect totals_of([(most, 1), (1, 1)]) fails :total_too_large(1)
  expect totals_of([(Int.min_value(), 1)]) fails :total_too_large(0)

  // Each running total fits, but the last two items together don't.
  expect totals_of([(-most, 1), (most, 1), (1, 1)]) fails :total_too_large(2)
}

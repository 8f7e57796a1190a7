// Item i has an amount of 2^i, so a total shows which items are in it.
const items = List.filled_by(7, index => Item { amount: 1 << index, width: 10 })

// Items 2, 4 and 5 are in no pick.
const picks: List<Stretch> = [
  Stretch { start: 3, end: 4, amount: 8, width: 10 },
  Stretch { start: 0, end: 1, amount: 1, width: 10 },
  Stretch { start: 6, end: 7, amount: 64, width: 10 },
  Stretch { start: 1, end: 2, amount: 2, width: 10 },
]

fn spans(distance: Int, options: Options = Options {}) -> List<(Int, Int)> {
  join(items, options, picks, distance).map(it => (Int(it.start), Int(it.end)))
}

test "picks are joined across gaps of up to the distance, and listed by where they start" {
  expect spans(-1) == [(0, 1), (1, 2), (3, 4), (6, 7)]
  expect spans(each(0, 9)) == [(0, 2), (3, 4), (6, 7)]
  expect spans(each(10, 19)) == [(0, 4), (6, 7)]
  expect spans(each(20, Int.max_value())) == [(0, 7)]
}

test "a joined stretch has the totals of all its items, whatever the goal" {
  expect join(items, Options { goal: each(:highest, :lowest) }, picks, 10)
    == [Stretch { start: 0, end: 4, amount: 15, width: 40 }, picks[2]]
}

fn spans_with(barrier: Barrier) -> List<(Int, Int)> { spans(99, Options { barriers: [barrier] }) }

test spans_with {
  :before(0) => [(0, 7)]
  :before(1) => [(0, 1), (1, 7)]
  :before(2) => [(0, 2), (3, 7)]
  :item(2)   => [(0, 2), (3, 7)]
  :before(3) => [(0, 2), (3, 7)]
  :before(5) => [(0, 4), (6, 7)]
  :item(5)   => [(0, 4), (6, 7)]
  :before(7) => [(0, 7)]
}

test "a pick that would make a stretch too wide starts a new one" {
  expect spans(99, Options { max_width: 70 }) == [(0, 7)]
  expect spans(99, Options { max_width: 69 }) == [(0, 4), (6, 7)]
  expect spans(99, Options { max_width: 39 }) == [(0, 2), (3, 4), (6, 7)]
}

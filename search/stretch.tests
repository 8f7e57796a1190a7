test "averages that are the same as floats are still told apart" {
  big = Int.max_value()
  higher = Stretch { start: 1, end: 2, amount: big - 1, width: big }
  lower = Stretch { start: 0, end: 1, amount: big - 2, width: big - 1 }
  expect higher.average() == lower.average()
  expect beats(higher, lower) and not beats(lower, higher)
}

test "a tie goes to the earlier start, and then to the earlier end" {
  short = Stretch { start: 0, end: 1, amount: 1, width: 2 }
  long = Stretch { start: 0, end: 3, amount: 3, width: 6 }
  late = Stretch { start: 1, end: 2, amount: 1, width: 2 }
  expect beats(short, long) and beats(long, late)
  expect not beats(long, short) and not beats(late, long) and not beats(short, short)
}

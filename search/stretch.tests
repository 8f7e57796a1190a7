import random

test "averages that are the same as floats are still told apart" {
  big = Int.max_value()
  higher = Stretch { start: 1, end: 2, amount: big - 1, width: big }
  lower = Stretch { start: 0, end: 1, amount: big - 2, width: big - 1 }
  expect higher.average() == lower.average()
  expect beats(higher, lower) and not beats(lower, higher)
}

fn average_of(amount: Int, width: Int) -> F64 {
  Stretch { start: 3, end: 5, amount, width }.average()
}

test "the average is the amount for each unit of width, to a float's full precision" {
  expect average_of(7, 2) == 3.5
  expect average_of(-1, 3) == -0.3333333333333333
  expect average_of(0, 9) == 0.0
  expect average_of((1 << 53) - 1, 1) == 9007199254740991.0
  expect average_of(-Int.max_value(), Int.max_value()) == -1.0
}

test "a stretch that's built by hand with no width divides as floats do" {
  expect average_of(1, 0) == F64.infinity() and average_of(-1, 0) == -F64.infinity()
  expect average_of(0, 0).is_nan()
}

test "averages stay in their true order, however large the totals are" (seed: Int) {
  var rng = random.new(seed)
  for bits in 1..=52 {
    amount = rng.between(-1000, 1000)
    width = rng.between(1, 1000)
    times = rng.between(1, 1 << bits)
    average = F64(amount) / F64(width)
    expect average_of(amount * times, width * times) == average
    expect average_of(amount * times - 1, width * times) <= average
    expect average_of(amount * times + 1, width * times) >= average
  }
}

test "a tie goes to the earlier start, and then to the earlier end" {
  short = Stretch { start: 0, end: 1, amount: 1, width: 2 }
  long = Stretch { start: 0, end: 3, amount: 3, width: 6 }
  late = Stretch { start: 1, end: 2, amount: 1, width: 2 }
  expect beats(short, long) and beats(long, late)
  expect not beats(long, short) and not beats(late, long) and not beats(short, short)
}

import ../tests/helpers { nan, samples_of }

fn read(pairs: [(F64, F64)], scale: F64 = 1.0) -> List<Step> { steps_of(samples_of(pairs), scale) }

test "a step ends at a stop's first sample, and the next starts from its last" {
  expect read([(0.0, 0.0), (1.5, 2.0), (1.5, 9.0), (1.5, 7.0), (2.0, 6.0)], scale: 10.0) == [
    Step { first: 0, last: 1, from: 0, to: 15, amount: 20 },
    Step { first: 3, last: 4, from: 15, to: 20, amount: -10 },
  ]
}

test "a missing sample is passed over, whatever its other value is" {
  other = each(nan, -7.0, 0.0, 1e300, F64.infinity())
  missing = each((nan, other), (other, nan))
  expect read([missing, (1.0, 0.0), missing, (1.0, 5.0), missing, (3.0, 6.0), missing])
    == [Step { first: 3, last: 5, from: 1, to: 3, amount: 1 }]
}

test "a recording that never moves has no steps" {
  expect read([]).is_empty() and read([(nan, nan)]).is_empty() and read([(7.0, 1.0)]).is_empty()
  expect read([(-0.0, 1.0), (0.0, 9.0), (-0.0, 3.0)]).is_empty()
}

test "a scale has to be positive and finite, whatever the samples are" {
  scale = each(0.0, -0.0, -1.0, nan, F64.infinity())
  expect read([], scale) fails :scale_out_of_range
  expect read([(2.0, 0.0), (1.0, 5.0)], scale) fails :scale_out_of_range
}

test "a value that's infinite or too large is refused, even in the middle of a stop" {
  bad = each(F64.infinity(), -F64.infinity(), -1e19)
  expect read([(nan, 0.0), (bad, 0.0)]) fails :sample_out_of_range(1)
  expect read([(0.0, 0.0), (0.0, bad), (0.0, 0.0)]) fails :sample_out_of_range(1)
}

test "a position that falls is refused as falling, however little it falls" {
  expect read([(2.0, 0.0), (nan, 0.0), (each(1.0, 1.9), 0.0)]) fails :position_falls(2)
}

test "a move that's lost in rounding isn't taken for a stop" {
  expect read([(0.0, 0.0), (0.0, 1.0), (0.4, 2.0), (1.0, 3.0)]) fails :scale_too_coarse(2)
}

test "a total may reach the largest Int in either direction, and no further" {
  least = F64(Int.min_value())
  expect read([(least, least), (-1.0, -1.0)])[0].amount == Int.max_value()
  expect read([(0.0, -1.0), (1.0, least)])[0].amount == -Int.max_value()
  expect read([(least, 0.0), (-1.0, 0.0), (-1.0, 0.0), (0.0, 0.0)]) fails :total_too_large(3)
  expect read([(0.0, least), (1.0, 0.0)]) fails :total_too_large(1)
  expect read([(0.0, 0.0), (1.0, least)]) fails :total_too_large(1)
}

test "drift neither makes a total too large nor excuses one" {
  far = each(9e18, -9e18)
  expect read([(0.0, far), (1.0, far), (1.0, -far), (2.0, -far)]).map(it => it.amount) == [0, 0]
  expect read([(0.0, 0.0), (1.0, far), (1.0, 0.0), (2.0, far)]) fails :total_too_large(3)
}

test "the first sample at fault is named, even if its fault is a total" {
  expect read([(0.0, -9e18), (1.0, 0.0), (2.0, 9e18), (0.0, 0.0)]) fails :total_too_large(2)
  expect read([(1.0, 0.0), (0.0, 0.0), (F64.infinity(), 0.0)]) fails :position_falls(1)
}

import random
import ./tests/ride_model

test "rounding keeps neighboring floats in order, at every size" (seed: Int) {
  var rng = random.new(seed)
  for bits in 0..=61 {
    for scale in [1.0, 1.5, 0.1, 1e6, (1.0 + rng.float()).ldexp(rng.between(-900, 900))] {
      // The first of these is where the floats' spacing changes.
      for product in [1.0.ldexp(bits), (1.0 + rng.float()).ldexp(bits)] {
        numbers = List.filled_by(8, at => F64.from_bits((product / scale).bits() - 4 + u64(at)))
        rising = numbers.reversed().map(number => -number) + numbers
        expect rising.map(number => scaled(number, scale) else panic("it fits")).is_sorted()
      }
    }
  }
}

test "a width is rounded as a number of that size would be" {
  // The first three differences are floats, and the others aren't.
  expect scaled_width(0.0, 0.15, 10.0) == 2
  expect scaled_width(0.0, 0.145, 100.0) == 14
  expect scaled_width(7.0, 7.04, 10.0) == 0
  expect scaled_width(each(-1e-30, 1e-30, 5e-324), 0.15, 10.0) == 2
  expect scaled_width(each(-1e-30, 1e-30, 5e-324), 0.145, 100.0) == 14
}

test "from 2^52 units up, the least part of a width can decide which way it's rounded" {
  odd = (1 << 52) + 1
  above = (3 * odd + 1) / 2
  expect scaled_width(each(0.0, -5e-324), F64(odd), 1.5) == above
  expect scaled_width(5e-324, F64(odd), 1.5) == above - 1
}

test "a width may be more than the largest float, but has to fit the scale" {
  far = 1.0.ldexp(1023)
  expect scaled_width(-far, far, 1.0.ldexp(-1020)) == 16
  expect scaled_width(-far, far, 1.0) is none
  expect scaled_width(F64(Int.min_value()), each(-1.0, 0.0), 1.0) is none
}

test "the width of any step matches the model" (seed: Int) {
  var rng = random.new(seed)
  for bits in 0..=63 {
    scale = [1.0, 1.5, 1000.0, (1.0 + rng.float()).ldexp(rng.between(-900, 900))][rng.below(4)]

    // This end is at or near a whole number of halves, and the other may be any amount smaller.
    to = (1.0 + rng.float()).ldexp(bits).round() / 2.0 / scale
    from = to * (2.0 * rng.float() - 1.0).ldexp(-rng.below([1, 3, 60, 1200][rng.below(4)]))
    expected = ride_model.own_width(from, to, scale)
    expect scaled_width(from, to, scale) == expected
    expect scaled_width(-to, -from, scale) == expected
  }
}

// Making items from samples.

import random
import ../densest { Item, Options, Sample, Stretch, best, items_between }
import ./helpers { nan, outcome_of, samples_of }
import ./model

fn converted(pairs: [(F64, F64)], scale: F64 = 1.0) -> List<Item> {
  items_between(samples_of(pairs), scale)
}

test "each item is the change from one sample to the next" {
  items = converted([(10.0, 5.0), (12.5, 5.25), (13.0, 4.0)], scale: 100.0)
  expect items == [Item { amount: 25, width: 250 }, Item { amount: -125, width: 50 }]
  expect converted([]).is_empty() and converted([(1.0, 1.0)]).is_empty()
}

// What a number is rounded to, as a position and as a level.
fn rounding_of(number: F64) -> (Int, Int) {
  item = converted([(-100.0, 0.0), (number, number)])[0]
  (item.width - 100, item.amount)
}

test rounding_of {
  2.4                 => (2, 2)
  2.6                 => (3, 3)
  -2.4                => (-2, -2)
  -2.6                => (-3, -3)
  0.49999999999999994 => (0, 0)

  // A half goes away from 0.
  0.5                 => (1, 1)
  2.5                 => (3, 3)
  -0.5                => (-1, -1)
  -2.5                => (-3, -3)
}

test "it's the float product that's rounded, which can fall just short of a half" {
  expect converted([(0.0, 0.0), (0.125, 0.145)], scale: 100.0) == [Item { amount: 14, width: 13 }]
}

test "a product that's a half in floats counts as one" {
  expect converted([(0.0, 0.0), (0.15, -0.15)], scale: 10.0) == [Item { amount: -2, width: 2 }]
}

test "a half still goes away from 0 where a float has no room for it" {
  // As floats, one of these products is rounded up, and the other down.
  odd = (1 << 52) + each(1, 3)
  units = (3 * odd + 1) / 2
  expect converted([(0.0, 0.0), (F64(odd), F64(-odd))], scale: 1.5)
    == [Item { amount: -units, width: units }]
}

test "a product is too large if it doesn't fit in an Int, either as a float or exactly" {
  // The first product is 2^63 - 1 and the second is -2^63 - 1. As floats, they're 2^63 and -2^63.
  expect converted([(0.0, 60_247_241_209.0)], scale: 153_092_023.0) fails :sample_out_of_range(0)
  expect converted([(0.0, -77_158_673_929.0)], scale: 119_537_721.0) fails :sample_out_of_range(0)
}

test "rises that are each too small to count still add up" {
  items = converted(List.filled_by(101, index => (F64(index), 0.3 * F64(index))))
  expect items.sum(item => item.amount) == 30
}

test "positions have to rise, even after they're rounded" {
  expect converted([(0.0, 0.0), (1.0, 0.0), (each(0.0, 1.0, 1.4), 0.0)]) fails :width_not_positive(
    1
  )
}

test "a sample that isn't a number, or is too large, is refused" {
  bad = each(nan, F64.infinity(), -1e19)
  expect converted([(bad, 0.0)]) fails :sample_out_of_range(0)
  expect converted([(0.0, 0.0), (1.0, bad)]) fails :sample_out_of_range(1)
}

test "a change that's too large is refused" {
  expect converted([(-9e18, 0.0), (9e18, 0.0)]) fails :total_too_large(0)
  expect converted([(0.0, 9e18), (1.0, -9e18)]) fails :total_too_large(0)
}

test "a total over several samples that's too large is refused, as a search would refuse it" {
  expect converted([(-9e18, 0.0), (0.0, 0.0), (9e18, 0.0)]) fails :total_too_large(1)
  sign = each(1.0, -1.0)
  pairs = [(0.0, 0.0), (1.0, sign * 9e18), (2.0, 0.0), (3.0, sign * -9e18)]
  expect converted(pairs) fails :total_too_large(2)
}

test "a total may reach the largest Int in either direction, and no further" {
  least = F64(Int.min_value())
  most = Int.max_value()
  expect converted([(least, least), (-1.0, -1.0)]) == [Item { amount: most, width: most }]
  expect converted([(0.0, -1.0), (1.0, least)]) == [Item { amount: -most, width: 1 }]
  expect converted([(least, 0.0), (0.0, 0.0)]) fails :total_too_large(0)
  expect converted([(0.0, least), (1.0, 0.0)]) fails :total_too_large(0)
  expect converted([(0.0, 0.0), (1.0, least)]) fails :total_too_large(0)
}

test "a scale has to be positive and finite, whatever the samples are" {
  scale = each(0.0, -0.0, -1.0, -1e-300, nan, F64.infinity(), -F64.infinity())
  expect converted([(2.0, 0.0), (1.0, 5.0)], scale) fails :scale_out_of_range
  expect converted([(1.0, 0.0), (2.0, 5.0)], scale) fails :scale_out_of_range
  expect converted([], scale) fails :scale_out_of_range
}

test "a scale may be very small or very large" {
  expected = [Item { amount: -3, width: 2 }]
  expect converted([(0.0, 0.0), (2e300, -3e300)], scale: 1e-300) == expected
  expect converted([(0.0, 0.0), (2e-300, -3e-300)], scale: 1e300) == expected
}

test "readings that are timed by the clock keep their widths at a fine scale" {
  // A meter is read every 10 ms, in Unix time. The scale keeps six decimals of each reading.
  samples = List.filled_by(6, index => Sample {
    position: F64(1_799_000_000_000 + 10 * index),
    level: 0.000_001 * F64(index * index),
  })

  items = items_between(samples, 1e6)
  ten_ms = 10_000_000
  expect items.map(item => item.width) == List.filled(5, ten_ms)
  expect best(items, ten_ms, Options { max_width: ten_ms })
    == Stretch { start: 4, end: 5, amount: 9, width: ten_ms }
}

fn converts_as_model_does(samples: [Sample], scale: F64) -> Bool {
  outcome_of(() => items_between(samples, scale))
    == outcome_of(() => model.items_between(samples, scale))
}

test "a ride's samples make the model's items" (seed: Int) {
  var rng = random.new(seed)
  for scale in [0.25, 1.0, 3.0, 10.0, 1000.0] {
    // Eighths often make halves. Positions are far enough apart to rise at each of these scales.
    samples = List.filled_by(rng.below(40), index => Sample {
      position: F64(80 * (index - 20) + rng.below(40)) / 8.0,
      level: F64(rng.between(-400, 400)) / 8.0,
    })

    expect items_between(samples, scale) == model.items_between(samples, scale)
  }
}

test "whole samples at a whole scale lose nothing, however large they are" (seed: Int) {
  var rng = random.new(seed)
  for bits in 1..=53 {
    scale = rng.between(1, 1 << min(61 - bits, 53))
    positions = [rng.between(-(1 << bits), 0), rng.between(1, 1 << bits)]
    levels = List.filled_by(2, _ => rng.between(-(1 << bits), 1 << bits))
    samples =
      List.filled_by(2, at => Sample { position: F64(positions[at]), level: F64(levels[at]) })
    expect items_between(samples, F64(scale)) == [
      Item {
        amount: (levels[1] - levels[0]) * scale,
        width: (positions[1] - positions[0]) * scale,
      },
    ]
  }
}

test "a product of any size is rounded as the model rounds it" (seed: Int) {
  var rng = random.new(seed)
  for bits in 0..=66 {
    // A scale with few digits often makes halves.
    for scale in [1.5, 2.5, 0.1, 1e6, (1.0 + rng.float()).ldexp(rng.between(-900, 900))] {
      number = (1.0 + rng.float()).ldexp(bits) / scale
      for level in [number, -number] {
        samples = [Sample { position: 0.0, level: 0.0 }, Sample { position: number, level }]
        expect converts_as_model_does(samples, scale)
      }
    }
  }
}

test "any samples and scale make the model's items or its problem" (
  samples: List<Sample>,
  scale: F64,
) {
  expect converts_as_model_does(samples, scale)
}

test "every three odd samples make the model's items or its problem" {
  numbers = [F64(Int.min_value()), -5e18, -0.5, 0.0, 0.4, 5e18, -F64(Int.min_value()), nan]
  kinds = numbers.flat_map(position => numbers.map(level => Sample { position, level }))
  first = kinds[each(0..kinds.size)]
  for second in kinds {
    for third in kinds { expect converts_as_model_does([first, second, third], 1.0) }
  }
}

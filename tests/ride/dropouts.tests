// Steps that are wider than the longest that the caller allows.

import random
import ../../densest {
  RideOptions, Sample, best_for_each_in_ride, best_in_ride, joined_top_in_ride, top_in_ride,
}
import ../helpers { nan, samples_of }
import ./rides { ride, summary }

test "a step across a missing sample counts at its full width, and may be exactly the longest" {
  allowed = RideOptions { longest_step: 1.5 }
  expect summary(best_in_ride(ride, 1000.0, 2.5, allowed)) == (2, 8, 200.0, 3.5)
  dropped = RideOptions { longest_step: 1.4 }
  expect summary(best_in_ride(ride, 1000.0, 2.5, dropped)) == (1, 6, 170.0, 3.0)
  expect best_in_ride(ride, 1000.0, 3.5, dropped) is none
  expect best_in_ride(ride, 1000.0, 0.0, RideOptions { longest_step: each(0.0, -1.0) }) is none
}

// Sample i is at position i / 3.
fn in_thirds(levels: [F64]) -> List<Sample> {
  List.filled_by(levels.size, at => Sample { position: F64(at) / 3.0, level: levels[at] })
}

const a_third_at_most = RideOptions { longest_step: 1.0 / 3.0 }

test "even steps that are as wide as the longest aren't dropouts" {
  short = in_thirds([0.0, 10.0, 20.0, 30.0])
  expect summary(best_in_ride(short, 1000.0, 1.0, a_third_at_most)) == (0, 3, 30.0, 1.0)

  long = in_thirds(List.filled_by(3001, at => F64(at % 7)))
  scale = each(1e3, 1e6, 1e12)
  found = best_in_ride(long, scale, 1.0, a_third_at_most)
  expect found?.first == 8 and found?.last == 13 and found?.amount == 5.0
  expect best_for_each_in_ride(long, scale, [1.0], a_third_at_most) == [found]
}

test "among even steps, only the one across a missing sample is a dropout" {
  samples = in_thirds([0.0, 10.0, 20.0, nan, 90.0, 100.0, 105.0])
  expect top_in_ride(samples, 1000.0, 0.6, 9, a_third_at_most)
      .map(it => (it.first, it.last, it.amount, it.whole_width))
    == [(0, 2, 20.0, 667), (4, 6, 15.0, 667)]
}

test "picks are joined across an even step" {
  samples = in_thirds([0.0, 10.0, 10.0, 20.0])
  expect joined_top_in_ride(samples, 1000.0, 0.3, 2, 0.4, a_third_at_most).map(it => summary(it))
    == [(0, 3, 20.0, 1.0)]
}

// The whole width of a ride of one step, or none if that's a dropout.
fn lone_step(from: F64, to: F64, scale: F64, longest_step: F64, rise: F64 = 10.0) -> Int? {
  samples = samples_of([(from, 0.0), (to, rise)])
  best_in_ride(samples, scale, 0.0, RideOptions { longest_step })?.whole_width
}

test "a step is judged by its own width, but counts in a total by its rounded ends" {
  expect lone_step(1.0004, 1.5008, 1000.0, 0.5004) == 501
  expect lone_step(1.0006, 1.5014, 1000.0, 0.5) is none
}

test "a step's own width is at least one unit" {
  expect lone_step(1.0004, 1.0006, 1000.0, 0.0) is none
  expect lone_step(1.0004, 1.0006, 1000.0, 0.001) == 1
}

test "a whole step's own width is exact, even if no float holds it" {
  far = (1 << 53) + 2
  expect lone_step(1.0, F64(far), 1.0, F64(far - 2)) is none
  expect lone_step(1.0, F64(far), 1.0, F64(far)) == far - 1
}

test "a step that's too wide for the scale isn't refused, and is a dropout at any longest step" {
  samples = samples_of([(F64(Int.min_value()), 0.0), (-1.0, 10.0)])
  found = best_in_ride(samples, 1.0, 0.0)
  expect found?.first == 0 and found?.last == 1 and found?.whole_width == Int.max_value()

  options = RideOptions { longest_step: F64(Int.max_value() - 1023) }
  expect best_in_ride(samples, 1.0, 0.0, options) is none
}

test "a step is a dropout by its width, wherever it lies" (seed: Int) {
  var rng = random.new(seed)

  // These are in 1024ths, so moving a step leaves its width exactly as it was.
  width = F64(rng.between(128, 2048)) / 1024.0
  longest = width + F64(rng.between(-2, 2)) / 1024.0
  scale = 9.0 + 999.0 * rng.float()
  is_dropout = lone_step(0.0, width, scale, longest) is none
  for _ in 0..20 {
    from = F64(rng.between(-99_999, 99_999)) / 1024.0
    expect (lone_step(from, from + width, scale, longest) is none) == is_dropout
  }
}

test "a step that's no wider than the longest is never a dropout, at any size" (seed: Int) {
  var rng = random.new(seed)
  for bits in 3..=60 {
    scale = (1.0 + rng.float()).ldexp(rng.between(-900, 900))
    size = 1.0.ldexp(bits) / scale
    from = (4.0 * rng.float() - 2.0) * size
    to = from + (1.0 + rng.float()) * size

    // A difference in floats may fall short of the true one, but the next float up can't.
    longest = F64.from_bits((to - from).bits() + 1)
    expect lone_step(from, to, scale, longest, rise: 0.0) is not none
  }
}

test "a whole step at a whole scale is a dropout just if it's wider than the longest" (seed: Int) {
  var rng = random.new(seed)
  for bits in 1..=60 {
    scale = F64(rng.between(1, 1 << min(60 - bits, 53)))
    from = F64(rng.between(-1 << bits, 0) >> rng.below(bits))
    to = F64(rng.between(1, 1 << bits))
    for nudge in [-1, 0, 1] {
      longest = to - from + F64(nudge << max(bits - 53, 0))
      is_wider = exactly(to) - exactly(from) > exactly(longest)
      expect (lone_step(from, to, scale, longest) is none) == is_wider
    }
  }
}

fn exactly(whole: F64) -> Int { whole.to_int() else panic("it fits") }

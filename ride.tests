import random
import ./densest {
  Goal, RideBarrier, RideOptions, RideProblem, RideStretch, Sample, best_for_each_in_ride,
  best_in_ride, joined_top_in_ride, top_in_ride,
}
import ./tests/helpers { nan, outcome_of, samples_of }
import ./tests/ride_model

// Miles and feet, with stops at both ends and at mile 2.
const ride = samples_of([
  (0.0, 100.0),
  (0.0, 104.0),
  (1.0, 134.0),
  (2.0, 194.0),
  (2.0, 294.0),
  (2.0, 290.0),
  (3.0, 370.0),
  (3.5, nan),
  (4.5, 430.0),
  (5.0, 425.0),
  (6.5, 335.0),
  (6.5, 300.0),
])

// The first and last samples, the amount and the width.
fn summary(found: RideStretch?) -> (Int, Int, F64, F64)? {
  found.map(it => (Int(it.first), Int(it.last), it.amount, it.width))
}

test "a stretch runs through a stop, without its drift" {
  climb = best_in_ride(ride, 1000.0, 2.0)
  expect climb == RideStretch {
    first: 2,
    last: 6,
    from: 1.0,
    to: 3.0,
    amount: 140.0,
    width: 2.0,
    whole_amount: 140_000,
    whole_width: 2000,
  }

  expect climb?.average() == 70.0
  descent = best_in_ride(ride, 1000.0, 2.0, RideOptions { goal: :lowest })
  expect summary(descent) == (8, 10, -95.0, 2.0)
}

// The best mile of a flat ride, whose two middle samples are taken before and after 96 feet of
// drift.
fn best_around_stop(
  before: (F64, F64),
  after: (F64, F64),
  take barriers: List<RideBarrier> = [],
) -> (Int, Int, F64, F64)? {
  samples = samples_of([(0.0, 100.0), before, after, (2.0, 196.0)])
  summary(best_in_ride(samples, 1000.0, 1.0, RideOptions { barriers }))
}

test "drift is only left out between samples that aren't missing, at exactly the same position" {
  expect best_around_stop((1.0, 100.0), (1.0, 196.0)) == (0, 1, 0.0, 1.0)
  expect best_around_stop((1.0, nan), (1.0, 196.0)) == (0, 2, 96.0, 1.0)
  expect best_around_stop((1.0, 100.0), (1.0, nan)) == (1, 3, 96.0, 1.0)
  expect best_around_stop((1.0, 100.0), (1.001, 196.0)) == (1, 3, 96.0, 1.0)
}

test "a range rules out a step that may hold drift" {
  expect best_around_stop((1.0, 100.0), (1.001, 196.0), [:range(1.0, 1.001)]) == (0, 1, 0.0, 1.0)
  expect best_around_stop((1.0, nan), (1.0, 196.0), [:range(0.0, 1.0)]) == (2, 3, 0.0, 1.0)
  expect best_around_stop((1.0, 100.0), (1.0, nan), [:range(1.0, 2.0)]) == (0, 1, 0.0, 1.0)
}

test "each stop that drifts can add a unit of rounding error, which a finer scale avoids" {
  samples =
    samples_of([(0.0, 0.49), (1.0, 0.51), (1.0, 0.49), (2.0, 0.51), (2.0, 0.49), (3.0, 0.51)])
  expect summary(best_in_ride(samples, 1.0, 3.0)) == (0, 5, 3.0, 3.0)
  expect summary(best_in_ride(samples, 100.0, 3.0)) == (0, 5, 0.06, 3.0)
}

fn picks_of(
  min_width: F64,
  count: Int,
  take barriers: List<RideBarrier> = [],
) -> List<(Int, Int, F64, F64)?> {
  top_in_ride(ride, 1000.0, min_width, count, RideOptions { barriers }).map(it => summary(it))
}

test "picks share no step, and stop when no room is left" {
  expect picks_of(1.0, count: 9) == [
    (5, 6, 80.0, 1.0),
    (2, 3, 60.0, 1.0),
    (6, 8, 60.0, 1.5),
    (1, 2, 30.0, 1.0),
    (8, 10, -95.0, 2.0),
  ]
  expect picks_of(1.0, count: 2) == picks_of(1.0, count: 9)[..2]
  expect picks_of(1.0, count: each(0, -1)).is_empty()
}

test "picks may meet at a point, unless it's between two samples" {
  expect picks_of(2.0, 99, [:point(2.0)])
    == [(5, 8, 140.0, 2.5), (1, 3, 90.0, 2.0), (8, 10, -95.0, 2.0)]
  expect picks_of(2.0, 99, [:point(2.5)]) == [(1, 3, 90.0, 2.0), (6, 9, 55.0, 2.0)]
}

test "barriers may come in any order, and lie outside the recording" {
  expect picks_of(2.0, 99, [:range(3.0, 4.0), :range(-5.0, 1.0), :point(40.0)])
    == [(2, 6, 140.0, 2.0), (8, 10, -95.0, 2.0)]
}

test "many minimum widths are answered in the order that they were given" {
  expect best_for_each_in_ride(ride, 1000.0, [6.5, 1.0, 7.0, 2.5]).map(summary)
    == [(1, 10, 135.0, 6.5), (5, 6, 80.0, 1.0), none, (2, 8, 200.0, 3.5)]
}

test "bad input is refused even if nothing is asked for" {
  expect best_for_each_in_ride(ride, 1000.0, []).is_empty()
  expect best_for_each_in_ride(ride, 0.1, []) fails :scale_too_coarse(2)
  expect best_for_each_in_ride(ride, 1000.0, [1.0, nan]) fails :min_width_out_of_range
  expect top_in_ride(ride, 1000.0, nan, count: 0) fails :min_width_out_of_range
  options = RideOptions { barriers: [:range(4.0, 3.0)] }
  expect best_for_each_in_ride(ride, 1000.0, [], options) fails :range_backward(0)
  expect top_in_ride(ride, 1000.0, 2.0, 0, options) fails :range_backward(0)
}

test "width limits are in the samples' units, and are rounded as a sample is" {
  options = RideOptions { max_width: each(2.5, 2.4996) }
  expect summary(best_in_ride(ride, 1000.0, each(2.5, 2.5004), options)) == (5, 8, 140.0, 2.5)
}

test "a step across a missing sample counts at its full width, and may be exactly the longest" {
  allowed = RideOptions { longest_step: 1.5 }
  expect summary(best_in_ride(ride, 1000.0, 2.5, allowed)) == (2, 8, 200.0, 3.5)
  dropped = RideOptions { longest_step: 1.4 }
  expect summary(best_in_ride(ride, 1000.0, 2.5, dropped)) == (1, 6, 170.0, 3.0)
  expect best_in_ride(ride, 1000.0, 3.5, dropped) is none
  expect best_in_ride(ride, 1000.0, 0.0, RideOptions { longest_step: each(0.0, -1.0) }) is none
}

// Sample i is at position i / 3.
fn in_thirds(levels: [F64]) -> List<Sample> {
  List.filled_by(levels.size, at => Sample { position: F64(at) / 3.0, level: levels[at] })
}

const a_third_at_most = RideOptions { longest_step: 1.0 / 3.0 }

test "even steps that are as wide as the longest aren't dropouts" {
  short = in_thirds([0.0, 10.0, 20.0, 30.0])
  expect summary(best_in_ride(short, 1000.0, 1.0, a_third_at_most)) == (0, 3, 30.0, 1.0)

  long = in_thirds(List.filled_by(3001, at => F64(at % 7)))
  scale = each(1e3, 1e6, 1e12)
  found = best_in_ride(long, scale, 1.0, a_third_at_most)
  expect found?.first == 8 and found?.last == 13 and found?.amount == 5.0
  expect best_for_each_in_ride(long, scale, [1.0], a_third_at_most) == [found]
}

test "among even steps, only the one across a missing sample is a dropout" {
  samples = in_thirds([0.0, 10.0, 20.0, nan, 90.0, 100.0, 105.0])
  expect top_in_ride(samples, 1000.0, 0.6, 9, a_third_at_most)
      .map(it => (it.first, it.last, it.amount, it.whole_width))
    == [(0, 2, 20.0, 667), (4, 6, 15.0, 667)]
}

test "picks are joined across an even step" {
  samples = in_thirds([0.0, 10.0, 10.0, 20.0])
  expect joined_top_in_ride(samples, 1000.0, 0.3, 2, 0.4, a_third_at_most).map(it => summary(it))
    == [(0, 3, 20.0, 1.0)]
}

// The whole width of a ride of one step, or none if that's a dropout.
fn lone_step(from: F64, to: F64, scale: F64, longest_step: F64, rise: F64 = 10.0) -> Int? {
  samples = samples_of([(from, 0.0), (to, rise)])
  best_in_ride(samples, scale, 0.0, RideOptions { longest_step })?.whole_width
}

test "a step is judged by its own width, but counts in a total by its rounded ends" {
  expect lone_step(1.0004, 1.5008, 1000.0, 0.5004) == 501
  expect lone_step(1.0006, 1.5014, 1000.0, 0.5) is none
}

test "a step's own width is at least one unit" {
  expect lone_step(1.0004, 1.0006, 1000.0, 0.0) is none
  expect lone_step(1.0004, 1.0006, 1000.0, 0.001) == 1
}

test "a whole step's own width is exact, even if no float holds it" {
  far = (1 << 53) + 2
  expect lone_step(1.0, F64(far), 1.0, F64(far - 2)) is none
  expect lone_step(1.0, F64(far), 1.0, F64(far)) == far - 1
}

test "a step that's too wide for the scale isn't refused, and is a dropout at any longest step" {
  samples = samples_of([(F64(Int.min_value()), 0.0), (-1.0, 10.0)])
  found = best_in_ride(samples, 1.0, 0.0)
  expect found?.first == 0 and found?.last == 1 and found?.whole_width == Int.max_value()

  options = RideOptions { longest_step: F64(Int.max_value() - 1023) }
  expect best_in_ride(samples, 1.0, 0.0, options) is none
}

test "a step is a dropout by its width, wherever it lies" (seed: Int) {
  var rng = random.new(seed)

  // These are in 1024ths, so moving a step leaves its width exactly as it was.
  width = F64(rng.between(128, 2048)) / 1024.0
  longest = width + F64(rng.between(-2, 2)) / 1024.0
  scale = 9.0 + 999.0 * rng.float()
  is_dropout = lone_step(0.0, width, scale, longest) is none
  for _ in 0..20 {
    from = F64(rng.between(-99_999, 99_999)) / 1024.0
    expect (lone_step(from, from + width, scale, longest) is none) == is_dropout
  }
}

test "a step that's no wider than the longest is never a dropout, at any size" (seed: Int) {
  var rng = random.new(seed)
  for bits in 3..=60 {
    scale = (1.0 + rng.float()).ldexp(rng.between(-900, 900))
    size = 1.0.ldexp(bits) / scale
    from = (4.0 * rng.float() - 2.0) * size
    to = from + (1.0 + rng.float()) * size

    // A difference in floats may fall short of the true one, but the next float up can't.
    longest = F64.from_bits((to - from).bits() + 1)
    expect lone_step(from, to, scale, longest, rise: 0.0) is not none
  }
}

test "a whole step at a whole scale is a dropout just if it's wider than the longest" (seed: Int) {
  var rng = random.new(seed)
  for bits in 1..=60 {
    scale = F64(rng.between(1, 1 << min(60 - bits, 53)))
    from = F64(rng.between(-1 << bits, 0) >> rng.below(bits))
    to = F64(rng.between(1, 1 << bits))
    for nudge in [-1, 0, 1] {
      longest = to - from + F64(nudge << max(bits - 53, 0))
      is_wider = exactly(to) - exactly(from) > exactly(longest)
      expect (lone_step(from, to, scale, longest) is none) == is_wider
    }
  }
}

fn exactly(whole: F64) -> Int { whole.to_int() else panic("it fits") }

// Whether the barrier lets a stretch run from position 1 to position 3, through a sample at 2.
fn lets_through(barrier: RideBarrier) -> Bool {
  samples = samples_of([(1.0, 0.0), (2.0, 0.0), (3.0, 0.0)])
  best_in_ride(samples, 10.0, 2.0, RideOptions { barriers: [barrier] }) is not none
}

test lets_through {
  :point(1.0)         => true
  :point(3.0)         => true
  :point(2.0)         => false
  :point(2.5)         => false
  :range(-5.0, 1.0)   => true
  :range(3.0, 9e17)   => true
  :range(-5.0, 1.1)   => false
  :range(2.2, 2.4)    => false
  :range(-9e17, 9e17) => false

  // A range of no width is a point.
  :range(2.0, 2.0)    => false
  :range(3.0, 3.0)    => true

  // It's the rounded position that counts.
  :point(1.04)        => true
  :point(1.06)        => false
  :range(2.96, 4.0)   => true
}

test "a range is still in force after a shorter one inside it has ended" {
  options = RideOptions { barriers: [:range(0.5, 1.0), :range(0.0, 5.0)] }
  expect summary(best_in_ride(ride, 1000.0, 0.0, options)) == (9, 10, -90.0, 1.5)
}

test "a ride may begin at the least position that fits" {
  least = F64(Int.min_value())
  expect best_in_ride(samples_of([(least, 0.0), (-1.0, 1.0)]), 1.0, 0.0)?.whole_width
    == Int.max_value()
}

test "a range that ends before it begins is refused, even if rounding would hide that" {
  options = RideOptions { barriers: [:point(1.0), :range(4.0, each(3.0, 3.9999)), :point(nan)] }
  expect best_in_ride(ride, 1000.0, 2.0, options) fails :range_backward(1)
}

test "an answer's positions are as given, and its totals are the rounded ones" {
  found = best_in_ride(samples_of([(0.04, 0.0), (0.96, 1.26)]), 10.0, 1.0)
  expect found?.from == 0.04 and found?.to == 0.96
  expect summary(found) == (0, 1, 1.3, 1.0)
}

test "a sample at fault is named by its index in the caller's list" {
  samples = samples_of([(0.0, 0.0), (1.0, nan), (2.0, 5.0), (1.5, 6.0)])
  expect best_in_ride(samples, 1000.0, 0.0) fails :position_falls(3)
}

test "a recording that never moves has no stretch" {
  expect best_in_ride(samples_of([(7.0, 1.0), (7.0, 9.0), (nan, 3.0)]), 1000.0, 0.0) is none
}

test "a scale that's too coarse is refused, where a finer one works" {
  samples = samples_of([(0.0, 0.0), (0.0, 1.0), (0.4, 2.0), (1.0, 3.0)])
  expect best_in_ride(samples, 1.0, 1.0) fails :scale_too_coarse(2)
  expect summary(best_in_ride(samples, 10.0, 1.0)) == (1, 3, 2.0, 1.0)
}

test "a slow ride that's sampled each second needs a finer scale than thousandths of a mile" {
  samples = samples_of([(0.0, 0.0), (0.0008, 1.0), (0.0016, 3.0), (0.0024, 4.0)])
  expect best_in_ride(samples, 1000.0, 0.0) fails :scale_too_coarse(3)
  found = best_in_ride(samples, 1e6, 0.0)
  expect summary(found) == (1, 2, 2.0, 0.0008) and found?.whole_width == 800
}

test "all four searches name the same first problem" {
  // The problems are mended one at a time, in the order that they're named.
  (last_position, min_width, max_width, longest_step, problem) = each(
    (1.0, nan, nan, nan, RideProblem.position_falls(2)),
    (3.0, nan, nan, nan, RideProblem.min_width_out_of_range),
    (3.0, 1.0, nan, nan, RideProblem.max_width_out_of_range),
    (3.0, 1.0, 5.0, nan, RideProblem.longest_step_out_of_range),
    (3.0, 1.0, 5.0, 5.0, RideProblem.range_backward(0)),
  )
  samples = samples_of([(0.0, 0.0), (2.0, 0.0), (last_position, 0.0)])
  options = RideOptions { max_width, longest_step, barriers: [:range(2.0, 1.0)] }
  expect best_in_ride(samples, 1000.0, min_width, options) fails named and named == problem
  expect best_for_each_in_ride(samples, 1000.0, [min_width], options) fails named
    and named == problem
  expect top_in_ride(samples, 1000.0, min_width, 9, options) fails named and named == problem
  expect joined_top_in_ride(samples, 1000.0, min_width, 9, nan, options) fails named
    and named == problem
}

test "a limit that isn't finite or is too large is refused, even if there's nothing to search" {
  bad = each(nan, F64.infinity(), -F64.infinity(), 1e16, -1e16)
  samples = ride[..each(0, ride.size)]
  expect best_in_ride(samples, 1000.0, bad) fails :min_width_out_of_range
  expect best_in_ride(samples, 1000.0, 2.0, RideOptions {
    max_width: bad,
  }) fails :max_width_out_of_range

  expect best_in_ride(samples, 1000.0, 2.0, RideOptions {
    longest_step: bad,
  }) fails :longest_step_out_of_range

  barrier = each(RideBarrier.point(bad), :range(bad, 0.0), :range(0.0, bad))
  options = RideOptions { barriers: [:point(1.0), barrier] }
  expect best_in_ride(samples, 1000.0, 2.0, options) fails :barrier_out_of_range(1)
}

test "whole samples at a whole scale come back whole, however large they are" (seed: Int) {
  var rng = random.new(seed)
  for bits in 1..=53 {
    scale = F64(rng.between(1, 1 << min(62 - bits, 53)))
    size = F64(rng.between(1, 1 << bits))
    found = best_in_ride(samples_of([(0.0, 0.0), (size, -size)]), scale, 0.0)
    expect summary(found) == (0, 1, -size, size) and found?.average() == -1.0
  }
}

// Miles and feet. At a minimum width of 1, its first five picks are 7 to 9, 1 to 2, 3 to 4, 0 to 1,
// and 5 to 6.
const long_climb = samples_of([
  (0.0, 100.0),
  (1.0, 160.0),
  (2.0, 240.0),
  (2.0, 290.0),
  (3.0, 360.0),
  (3.5, 350.0),
  (4.5, 400.0),
  (6.0, 310.0),
  (6.5, nan),
  (7.0, 410.0),
  (8.0, 350.0),
])

fn joined(
  count: Int,
  distance: F64,
  options: RideOptions = RideOptions {},
) -> List<(Int, Int, F64, F64)?> {
  joined_top_in_ride(long_climb, 1000.0, 1.0, count, distance, options).map(it => summary(it))
}

test "picks that touch are joined, even at a stop, and without its drift" {
  distance = each(0.0, 0.4)
  expect joined(5, distance) == [(0, 4, 210.0, 3.0), (5, 6, 50.0, 1.0), (7, 9, 100.0, 1.0)]

  climb = joined_top_in_ride(long_climb, 1000.0, 1.0, 5, distance)[0]
  expect climb.average() == 70.0
  expect climb == RideStretch {
    first: 0,
    last: 4,
    from: 0.0,
    to: 3.0,
    amount: 210.0,
    width: 3.0,
    whole_amount: 210_000,
    whole_width: 3000,
  }
}

test "a joined stretch takes in a dip that's no wider than the rounded distance" {
  expect joined(5, each(0.5, 0.4996)) == [(0, 6, 250.0, 4.5), (7, 9, 100.0, 1.0)]
  expect joined(5, 1.5) == [(0, 9, 260.0, 7.0)]
}

test "a dip may be of any depth, so a joined climb may descend" {
  samples = samples_of([(0.0, 0.0), (1.0, 50.0), (2.0, -200.0), (3.0, -150.0)])
  expect joined_top_in_ride(samples, 1000.0, 1.0, 2, 1.0).map(it => summary(it))
    == [(0, 3, -150.0, 3.0)]
}

test "the count limits the picks before any are joined" {
  expect joined(3, 0.0) == [(1, 4, 150.0, 2.0), (7, 9, 100.0, 1.0)]
  expect joined(2, 4.0) == [(1, 9, 200.0, 6.0)]
  expect joined(each(0, -1), 4.0).is_empty()
}

test "below a distance of 0, the picks come back unchanged, in the order that they were ridden" {
  stretches = joined_top_in_ride(long_climb, 1000.0, 1.0, 5, each(-1.0, -0.0005))
  expect stretches.map(it => (it.first, it.last)) == [(0, 1), (1, 2), (3, 4), (5, 6), (7, 9)]
  expect stretches == top_in_ride(long_climb, 1000.0, 1.0, 5).sorted_by(it => it.first)
}

test "a negative distance that rounds to 0 counts as 0" {
  expect joined(5, each(-0.0, -0.0004)) == joined(5, 0.0)
}

test "descents are joined too" {
  options = RideOptions { goal: :lowest }
  expect joined(2, 1.0, options) == [(6, 10, -50.0, 3.5)]
  expect joined(2, 0.9, options) == [(6, 7, -90.0, 1.5), (9, 10, -60.0, 1.0)]
}

test "picks aren't joined across a barrier, even if they touch" {
  expect joined(5, 1.5, RideOptions { barriers: [:point(2.0)] })
    == [(0, 2, 140.0, 2.0), (3, 9, 120.0, 5.0)]

  barrier = each(RideBarrier.point(3.0), :point(3.2), :point(3.5), :range(3.1, 3.4))
  expect joined(5, 1.5, RideOptions { barriers: [barrier] })
    == [(0, 4, 210.0, 3.0), (5, 9, 60.0, 3.5)]
}

test "picks aren't joined across a dropout" {
  expect joined(5, 1.5, RideOptions { longest_step: 1.5 }) == [(0, 9, 260.0, 7.0)]
  expect joined(5, 1.5, RideOptions { longest_step: 1.4 })
    == [(0, 6, 250.0, 4.5), (7, 9, 100.0, 1.0)]
}

test "a step across position 0 is joined or dropped by its own width" {
  samples = samples_of([(-0.1, 9.0), (1.0, 5.0), (2.0, 0.0)])
  allowed = RideOptions { goal: :lowest, longest_step: 1.1 }
  stretches = joined_top_in_ride(samples, 10.0, 1.0, 9, 0.0, allowed)
  expect stretches.map(it => summary(it)) == [(0, 2, -9.0, 2.1)] and stretches[0].whole_width == 21

  dropped = RideOptions { goal: :lowest, longest_step: 1.0 }
  expect joined_top_in_ride(samples, 10.0, 1.0, 9, 0.0, dropped).map(it => summary(it))
    == [(1, 2, -5.0, 1.0)]
}

test "a range that rounds to a point keeps picks apart, and a wider one rules out their steps" {
  samples = samples_of([(1.0, 0.0), (2.0, 5.0), (3.0, 9.0)])
  narrow = RideOptions { barriers: [:range(1.96, 2.04)] }
  expect joined_top_in_ride(samples, 10.0, 1.0, 9, 0.0, narrow).map(it => summary(it))
    == [(0, 1, 5.0, 1.0), (1, 2, 4.0, 1.0)]

  wide = RideOptions { barriers: [:range(1.94, 2.06)] }
  expect joined_top_in_ride(samples, 10.0, 1.0, 9, 0.0, wide).is_empty()
}

test "a pick that would take a stretch past the maximum width starts a new one" {
  expect joined(5, 1.5, RideOptions { max_width: 7.0 }) == [(0, 9, 260.0, 7.0)]
  expect joined(5, 1.5, RideOptions { max_width: 2.5 })
    == [(0, 2, 140.0, 2.0), (3, 6, 110.0, 2.5), (7, 9, 100.0, 1.0)]
}

test "a joining distance that isn't finite or is too large is refused, after any other problem" {
  bad = each(nan, F64.infinity(), -F64.infinity(), 1e16, -1e16)
  count = each(0, 5)
  expect joined(count, bad) fails :joining_distance_out_of_range
  expect joined_top_in_ride([], 1000.0, 1.0, count, bad) fails :joining_distance_out_of_range
  expect joined_top_in_ride(long_climb, 0.0, 1.0, count, bad) fails :scale_out_of_range
  expect joined_top_in_ride(long_climb, 0.1, 1.0, count, bad) fails :scale_too_coarse(1)
  expect joined_top_in_ride(long_climb, 1000.0, nan, count, bad) fails :min_width_out_of_range
  expect joined(count, bad, RideOptions { barriers: [:range(4.0, 3.0)] }) fails :range_backward(0)
}

test "a joined stretch's totals may be the largest that fit" {
  least = F64(Int.min_value())
  samples = samples_of([(least, least), (-1024.0, -1024.0), (-1.0, -1.0)])
  options = RideOptions { goal: each(Goal.all) }
  expect joined_top_in_ride(samples, 1.0, 0.0, 2, 0.0, options)
      .map(it => (it.whole_amount, it.whole_width))
    == [(Int.max_value(), Int.max_value())]
}

data Case { samples: List<Sample>, scale: F64, min_width: F64, options: RideOptions }

// A valid ride. Its positions and limits are in eighths, so they often meet exactly or make halves.
fn Case.new(edit rng: random.Rng) -> Case {
  var samples = List<Sample>(), position = F64(rng.between(-40, 8)) / 8.0
  spread = [1, 3, 200][rng.below(3)]
  for _ in 0..rng.below(30) {
    if rng.chance(0.7) { position += F64(rng.between(2, 6)) / 8.0 }
    level = F64(rng.between(-spread, spread)) / 8.0
    samples.push(match rng.below(12) {
      0 => Sample { position: nan, level }
      1 => Sample { position: position - 9.0, level: nan }
      else => Sample { position, level }
    })
  }

  min_width = F64(rng.between(-1, 20)) / 8.0
  var options = RideOptions { goal: if rng.chance(0.5) { :highest } else { :lowest } }
  if rng.chance(0.5) {
    options.max_width = min_width + F64(rng.between(-1, 16)) / 8.0
  }

  if rng.chance(0.4) { options.longest_step = F64(rng.between(4, 8)) / 8.0 }
  for _ in 0..rng.below(5) {
    from = F64(rng.between(-48, 64)) / 8.0
    to = from + F64(rng.below(20)) / 8.0
    options.barriers.push(if rng.chance(0.5) { :point(from) } else { :range(from, to) })
  }

  Case { samples, scale: [4.0, 4.7, 8.0, 1000.0, 3e16][rng.below(5)], min_width, options }
}

test "the best stretch matches a check of every permitted one" (seed: Int) {
  var rng = random.new(seed)
  for _ in 0..5 {
    Case { samples, scale, min_width, options } = Case(edit rng)
    expect best_in_ride(samples, scale, min_width, options)
      == ride_model.best(samples, scale, min_width, options)
  }
}

test "each further stretch is the best that the earlier ones left" (seed: Int) {
  var rng = random.new(seed)
  for _ in 0..5 {
    Case { samples, scale, min_width, options } = Case(edit rng)
    expected = ride_model.all_picks(samples, scale, min_width, options)
    expect top_in_ride(samples, scale, min_width, Int.max_value(), options) == expected
    expect top_in_ride(samples, scale, min_width, 2, options) == expected.first_items(2)
  }
}

test "joined picks match the model, and each pick is inside exactly one of them" (seed: Int) {
  var rng = random.new(seed)
  for _ in 0..5 {
    Case { samples, scale, min_width, options } = Case(edit rng)

    // Narrow picks leave more to join, and a low count leaves gaps between them.
    least = if rng.chance(0.5) { min_width } else { 0.0 }
    count = rng.below(12)
    distance = F64(rng.between(-2, 32)) / 16.0
    stretches = joined_top_in_ride(samples, scale, least, count, distance, options)
    expect stretches == ride_model.joined_picks(samples, scale, least, count, distance, options)
    for pick in top_in_ride(samples, scale, least, count, options) {
      expect stretches.count(it => it.first <= pick.first and pick.last <= it.last) == 1
    }
  }
}

test "each of many minimum widths matches the model, and a higher one is never better" (seed: Int) {
  var rng = random.new(seed)
  Case { samples, scale, options, .. } = Case(edit rng)
  widths = List.filled_by(8, _ => F64(rng.between(-2, 48)) / 16.0)
  answers = best_for_each_in_ride(samples, scale, widths, options)
  expect answers == widths.map(width => ride_model.best(samples, scale, width, options))

  sign = if options.goal == :highest { 1.0 } else { -1.0 }
  for low, loose in answers {
    for high, strict in answers {
      if widths[low] <= widths[high] and strict is some(wide) {
        expect loose is some(narrow)
          and not ride_model.improves_on(wide, narrow, options)
          and sign * wide.average() <= sign * narrow.average()
      }
    }
  }
}

// What all four searches answer for these samples, with the indexes left out.
fn Case.answers_for(self, samples: [Sample]) -> List<RideStretch?> {
  var answers = best_for_each_in_ride(samples, @scale, [0.0, 1.0, 2.0], @options)
  answers.push(best_in_ride(samples, @scale, @min_width, @options))
  for pick in top_in_ride(samples, @scale, @min_width, 99, @options) { answers.push(pick) }
  for stretch in joined_top_in_ride(samples, @scale, 0.0, 6, 0.75, @options) {
    answers.push(stretch)
  }

  answers.map(answer => answer.map(it => RideStretch { ..it, first: 0, last: 0 }))
}

test "repeating a sample, or inserting a missing one, only changes the indexes" (seed: Int) {
  var rng = random.new(seed)
  given = Case(edit rng)
  expected = given.answers_for(given.samples)
  for at, sample in given.samples {
    for extra in [
      sample,
      Sample { ..sample, position: nan },
      Sample { position: 99.0, level: nan },
    ] {
      padded = given.samples[..at] + [extra] + given.samples[at..]
      expect given.answers_for(padded) == expected
    }
  }
}

test "an altimeter that drifts during a stop, and stays off, changes no answer" (seed: Int) {
  var rng = random.new(seed)

  // At this scale nothing is lost to rounding, so the later steps are just as they were.
  given = Case { ..Case(edit rng), scale: 8.0 }
  expected = given.answers_for(given.samples)
  for at in 0..given.samples.size {
    drift = F64(rng.between(-999, 999))
    after = given.samples[at..].map(it => Sample { ..it, level: it.level + drift })
    is_missing = after[0].position.is_nan() or after[0].level.is_nan()
    if not is_missing {
      expect given.answers_for(given.samples[..=at] + after) == expected
    }
  }
}

test "every two barriers on a short ride match the model" {
  samples = samples_of([(1.0, 0.0), (3.0, 5.0), (3.0, 0.0), (4.0, 9.0), (6.0, 16.0)])
  var barriers = List<RideBarrier>()
  for from in 0..=7 {
    barriers.push(:point(F64(from)))
    for to in from..=7 { barriers.push(:range(F64(from), F64(to))) }
  }

  min_width = each(0.0, 2.0, 3.0, 5.0)
  for one in barriers {
    for other in barriers {
      options = RideOptions { barriers: [one, other] }
      expect best_in_ride(samples, 1.0, min_width, options)
        == ride_model.best(samples, 1.0, min_width, options)
    }
  }
}

fn ends_as_model_does(samples: [Sample], scale: F64, min_width: F64, options: RideOptions) -> Bool {
  outcome_of(() => best_in_ride(samples, scale, min_width, options))
    == outcome_of(() => ride_model.best(samples, scale, min_width, options))
}

test "any input gives the model's stretch or its problem" (
  samples: List<Sample>,
  scale: F64,
  min_width: F64,
  options: RideOptions,
) {
  expect ends_as_model_does(samples, scale, min_width, options)
  expect ends_as_model_does(ride, 1000.0, min_width, options)
}

test "any input gives the model's joined picks or its problem" (
  samples: List<Sample>,
  scale: F64,
  min_width: F64,
  count: Int,
  distance: F64,
  options: RideOptions,
) {
  expect outcome_of(() => joined_top_in_ride(samples, scale, min_width, count, distance, options))
    == outcome_of(
      () => ride_model.joined_picks(samples, scale, min_width, count, distance, options)
    )
  expect outcome_of(() => joined_top_in_ride(long_climb, 1000.0, 1.0, count, distance, options))
    == outcome_of(() => ride_model.joined_picks(long_climb, 1000.0, 1.0, count, distance, options))
}

test "every four odd samples give the model's stretch or its problem" {
  positions = [-5e18, 0.0, 0.4, 5e18]
  kinds = positions.flat_map(position => [-5e18, 5e18].map(level => Sample { position, level }))
    + samples_of([(1.0, 0.0), (1.0, nan), (1.0, F64.infinity())])
  options = RideOptions { goal: each(Goal.all) }
  first = kinds[each(0..kinds.size)]
  for code in 0..kinds.size.pow(3) {
    rest = List.filled_by(3, index => kinds[code / kinds.size.pow(index) % kinds.size])
    expect ends_as_model_does([first] + rest, 1.0, 0.0, options)
  }
}

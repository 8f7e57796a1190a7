// How the scale shows in a ride's limits and answers.

import random
import ../../densest { RideOptions, best_in_ride }
import ../helpers { samples_of }
import ./rides { ride, summary }

test "width limits are in the samples' units, and are rounded as a sample is" {
  options = RideOptions { max_width: each(2.5, 2.4996) }
  expect summary(best_in_ride(ride, 1000.0, each(2.5, 2.5004), options)) == (5, 8, 140.0, 2.5)
}

test "an answer's positions are as given, and its totals are the rounded ones" {
  found = best_in_ride(samples_of([(0.04, 0.0), (0.96, 1.26)]), 10.0, 1.0)
  expect found?.from == 0.04 and found?.to == 0.96
  expect summary(found) == (0, 1, 1.3, 1.0)
}

test "whole samples at a whole scale come back whole, however large they are" (seed: Int) {
  var rng = random.new(seed)
  for bits in 1..=53 {
    scale = F64(rng.between(1, 1 << min(62 - bits, 53)))
    size = F64(rng.between(1, 1 << bits))
    found = best_in_ride(samples_of([(0.0, 0.0), (size, -size)]), scale, 0.0)
    expect summary(found) == (0, 1, -size, size) and found?.average() == -1.0
  }
}

test "each stop that drifts can add a unit of rounding error, which a finer scale avoids" {
  samples =
    samples_of([(0.0, 0.49), (1.0, 0.51), (1.0, 0.49), (2.0, 0.51), (2.0, 0.49), (3.0, 0.51)])
  expect summary(best_in_ride(samples, 1.0, 3.0)) == (0, 5, 3.0, 3.0)
  expect summary(best_in_ride(samples, 100.0, 3.0)) == (0, 5, 0.06, 3.0)
}

test "a scale that's too coarse is refused, where a finer one works" {
  samples = samples_of([(0.0, 0.0), (0.0, 1.0), (0.4, 2.0), (1.0, 3.0)])
  expect best_in_ride(samples, 1.0, 1.0) fails :scale_too_coarse(2)
  expect summary(best_in_ride(samples, 10.0, 1.0)) == (1, 3, 2.0, 1.0)
}

test "a slow ride that's sampled each second needs a finer scale than thousandths of a mile" {
  samples = samples_of([(0.0, 0.0), (0.0008, 1.0), (0.0016, 3.0), (0.0024, 4.0)])
  expect best_in_ride(samples, 1000.0, 0.0) fails :scale_too_coarse(3)
  found = best_in_ride(samples, 1e6, 0.0)
  expect summary(found) == (1, 2, 2.0, 0.0008) and found?.whole_width == 800
}

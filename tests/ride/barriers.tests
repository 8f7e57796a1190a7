// Points and ranges that no stretch may cross.

import ../../densest { RideBarrier, RideOptions, best_in_ride }
import ../helpers { samples_of }
import ../ride_model
import ./rides { picks_of, ride, summary }

// Whether the barrier lets a stretch run from position 1 to position 3, through a sample at 2.
fn lets_through(barrier: RideBarrier) -> Bool {
  samples = samples_of([(1.0, 0.0), (2.0, 0.0), (3.0, 0.0)])
  best_in_ride(samples, 10.0, 2.0, RideOptions { barriers: [barrier] }) is not none
}

test lets_through {
  :point(1.0)         => true
  :point(3.0)         => true
  :point(2.0)         => false
  :point(2.5)         => false
  :range(-5.0, 1.0)   => true
  :range(3.0, 9e17)   => true
  :range(-5.0, 1.1)   => false
  :range(2.2, 2.4)    => false
  :range(-9e17, 9e17) => false

  // A range of no width is a point.
  :range(2.0, 2.0)    => false
  :range(3.0, 3.0)    => true

  // It's the rounded position that counts.
  :point(1.04)        => true
  :point(1.06)        => false
  :range(2.96, 4.0)   => true
}

test "picks may meet at a point, unless it's between two samples" {
  expect picks_of(2.0, 99, [:point(2.0)])
    == [(5, 8, 140.0, 2.5), (1, 3, 90.0, 2.0), (8, 10, -95.0, 2.0)]
  expect picks_of(2.0, 99, [:point(2.5)]) == [(1, 3, 90.0, 2.0), (6, 9, 55.0, 2.0)]
}

test "barriers may come in any order, and lie outside the recording" {
  expect picks_of(2.0, 99, [:range(3.0, 4.0), :range(-5.0, 1.0), :point(40.0)])
    == [(2, 6, 140.0, 2.0), (8, 10, -95.0, 2.0)]
}

test "a range is still in force after a shorter one inside it has ended" {
  options = RideOptions { barriers: [:range(0.5, 1.0), :range(0.0, 5.0)] }
  expect summary(best_in_ride(ride, 1000.0, 0.0, options)) == (9, 10, -90.0, 1.5)
}

test "every two barriers on a short ride match the model" {
  samples = samples_of([(1.0, 0.0), (3.0, 5.0), (3.0, 0.0), (4.0, 9.0), (6.0, 16.0)])
  var barriers = List<RideBarrier>()
  for from in 0..=7 {
    barriers.push(:point(F64(from)))
    for to in from..=7 { barriers.push(:range(F64(from), F64(to))) }
  }

  min_width = each(0.0, 2.0, 3.0, 5.0)
  for one in barriers {
    for other in barriers {
      options = RideOptions { barriers: [one, other] }
      expect best_in_ride(samples, 1.0, min_width, options)
        == ride_model.best(samples, 1.0, min_width, options)
    }
  }
}

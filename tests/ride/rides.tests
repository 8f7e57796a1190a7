// The rides that several of these files search, and a short form of an answer.

import random
import ../../densest { RideBarrier, RideOptions, RideStretch, Sample, top_in_ride }
import ../helpers { nan, samples_of }

// Miles and feet, with stops at both ends and at mile 2.
pub const ride = samples_of([
  (0.0, 100.0),
  (0.0, 104.0),
  (1.0, 134.0),
  (2.0, 194.0),
  (2.0, 294.0),
  (2.0, 290.0),
  (3.0, 370.0),
  (3.5, nan),
  (4.5, 430.0),
  (5.0, 425.0),
  (6.5, 335.0),
  (6.5, 300.0),
])

// Miles and feet. At a minimum width of 1, its first five picks are 7 to 9, 1 to 2, 3 to 4, 0 to 1,
// and 5 to 6.
pub const long_climb = samples_of([
  (0.0, 100.0),
  (1.0, 160.0),
  (2.0, 240.0),
  (2.0, 290.0),
  (3.0, 360.0),
  (3.5, 350.0),
  (4.5, 400.0),
  (6.0, 310.0),
  (6.5, nan),
  (7.0, 410.0),
  (8.0, 350.0),
])

// The first and last samples, the amount and the width.
pub fn summary(found: RideStretch?) -> (Int, Int, F64, F64)? {
  found.map(it => (Int(it.first), Int(it.last), it.amount, it.width))
}

pub fn picks_of(
  min_width: F64,
  count: Int,
  take barriers: List<RideBarrier> = [],
) -> List<(Int, Int, F64, F64)?> {
  top_in_ride(ride, 1000.0, min_width, count, RideOptions { barriers }).map(it => summary(it))
}

pub data Case { samples: List<Sample>, scale: F64, min_width: F64, options: RideOptions }

// A valid ride. Its positions and limits are in eighths, so they often meet exactly or make halves.
pub fn Case.new(edit rng: random.Rng) -> Case {
  var samples = List<Sample>(), position = F64(rng.between(-40, 8)) / 8.0
  spread = [1, 3, 200][rng.below(3)]
  for _ in 0..rng.below(30) {
    if rng.chance(0.7) { position += F64(rng.between(2, 6)) / 8.0 }
    level = F64(rng.between(-spread, spread)) / 8.0
    samples.push(match rng.below(12) {
      0 => Sample { position: nan, level }
      1 => Sample { position: position - 9.0, level: nan }
      else => Sample { position, level }
    })
  }

  min_width = F64(rng.between(-1, 20)) / 8.0
  var options = RideOptions { goal: if rng.chance(0.5) { :highest } else { :lowest } }
  if rng.chance(0.5) {
    options.max_width = min_width + F64(rng.between(-1, 16)) / 8.0
  }

  if rng.chance(0.4) { options.longest_step = F64(rng.between(4, 8)) / 8.0 }
  for _ in 0..rng.below(5) {
    from = F64(rng.between(-48, 64)) / 8.0
    to = from + F64(rng.below(20)) / 8.0
    options.barriers.push(if rng.chance(0.5) { :point(from) } else { :range(from, to) })
  }

  Case { samples, scale: [4.0, 4.7, 8.0, 1000.0, 3e16][rng.below(5)], min_width, options }
}

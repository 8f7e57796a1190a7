// Stops, the drift during them, and missing samples.

import random
import ../../densest {
  RideBarrier, RideOptions, RideStretch, Sample, best_for_each_in_ride, best_in_ride,
  joined_top_in_ride, top_in_ride,
}
import ../helpers { nan, samples_of }
import ./rides { Case, ride, summary }

test "a stretch runs through a stop, without its drift" {
  climb = best_in_ride(ride, 1000.0, 2.0)
  expect climb == RideStretch {
    first: 2,
    last: 6,
    from: 1.0,
    to: 3.0,
    amount: 140.0,
    width: 2.0,
    whole_amount: 140_000,
    whole_width: 2000,
  }

  expect climb?.average() == 70.0
  descent = best_in_ride(ride, 1000.0, 2.0, RideOptions { goal: :lowest })
  expect summary(descent) == (8, 10, -95.0, 2.0)
}

test "a recording that never moves has no stretch" {
  expect best_in_ride(samples_of([(7.0, 1.0), (7.0, 9.0), (nan, 3.0)]), 1000.0, 0.0) is none
}

// The best mile of a flat ride, whose two middle samples are taken before and after 96 feet of
// drift.
fn best_around_stop(
  before: (F64, F64),
  after: (F64, F64),
  take barriers: List<RideBarrier> = [],
) -> (Int, Int, F64, F64)? {
  samples = samples_of([(0.0, 100.0), before, after, (2.0, 196.0)])
  summary(best_in_ride(samples, 1000.0, 1.0, RideOptions { barriers }))
}

test "drift is only left out between samples that aren't missing, at exactly the same position" {
  expect best_around_stop((1.0, 100.0), (1.0, 196.0)) == (0, 1, 0.0, 1.0)
  expect best_around_stop((1.0, nan), (1.0, 196.0)) == (0, 2, 96.0, 1.0)
  expect best_around_stop((1.0, 100.0), (1.0, nan)) == (1, 3, 96.0, 1.0)
  expect best_around_stop((1.0, 100.0), (1.001, 196.0)) == (1, 3, 96.0, 1.0)
}

test "a range rules out a step that may hold drift" {
  expect best_around_stop((1.0, 100.0), (1.001, 196.0), [:range(1.0, 1.001)]) == (0, 1, 0.0, 1.0)
  expect best_around_stop((1.0, nan), (1.0, 196.0), [:range(0.0, 1.0)]) == (2, 3, 0.0, 1.0)
  expect best_around_stop((1.0, 100.0), (1.0, nan), [:range(1.0, 2.0)]) == (0, 1, 0.0, 1.0)
}

// What all four searches answer for these samples, with the indexes left out.
fn Case.answers_for(self, samples: [Sample]) -> List<RideStretch?> {
  var answers = best_for_each_in_ride(samples, @scale, [0.0, 1.0, 2.0], @options)
  answers.push(best_in_ride(samples, @scale, @min_width, @options))
  for pick in top_in_ride(samples, @scale, @min_width, 99, @options) { answers.push(pick) }
  for stretch in joined_top_in_ride(samples, @scale, 0.0, 6, 0.75, @options) {
    answers.push(stretch)
  }

  answers.map(answer => answer.map(it => RideStretch { ..it, first: 0, last: 0 }))
}

test "repeating a sample, or inserting a missing one, only changes the indexes" (seed: Int) {
  var rng = random.new(seed)
  given = Case(edit rng)
  expected = given.answers_for(given.samples)
  for at, sample in given.samples {
    for extra in [
      sample,
      Sample { ..sample, position: nan },
      Sample { position: 99.0, level: nan },
    ] {
      padded = given.samples[..at] + [extra] + given.samples[at..]
      expect given.answers_for(padded) == expected
    }
  }
}

test "an altimeter that drifts during a stop, and stays off, changes no answer" (seed: Int) {
  var rng = random.new(seed)

  // At this scale nothing is lost to rounding, so the later steps are just as they were.
  given = Case { ..Case(edit rng), scale: 8.0 }
  expected = given.answers_for(given.samples)
  for at in 0..given.samples.size {
    drift = F64(rng.between(-999, 999))
    after = given.samples[at..].map(it => Sample { ..it, level: it.level + drift })
    is_missing = after[0].position.is_nan() or after[0].level.is_nan()
    if not is_missing {
      expect given.answers_for(given.samples[..=at] + after) == expected
    }
  }
}

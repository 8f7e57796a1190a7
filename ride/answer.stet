// Gives a stretch of steps back in terms of the caller's samples.

import ../scaling { unscaled }
import ../search/input { Sample }
import ../search/stretch { Stretch }
import ./steps { Step }

pub data RideStretch {
  // The first and last samples, by their indexes in the caller's list. Both are included.
  first: Size,
  last: Size,
  // Their positions, as given.
  from: F64,
  to: F64,
  // The totals in the samples' units, as the nearest floats.
  amount: F64,
  width: F64,
  // The exact totals that the search compared, in scaled units.
  whole_amount: Int,
  whole_width: Int,
}

// The amount for each unit of width, as the nearest float. It's worked out from the whole totals,
// so a denser stretch never has a lower one.
pub fn RideStretch.average(self) -> F64 {
  Stretch { start: @first, end: @last, amount: @whole_amount, width: @whole_width }.average()
}

// `found` is a stretch of the steps, which were read from these samples at this scale.
pub fn in_samples(found: Stretch, steps: [Step], samples: [Sample], scale: F64) -> RideStretch {
  proved require found.start < found.end <= steps.size
  proved require every step in steps { step.first < step.last < samples.size }
  claim is_in_samples(found, steps, samples, result)

  first = steps[found.start].first
  last = steps[found.end - 1].last
  RideStretch {
    first,
    last,
    from: samples[first].position,
    to: samples[last].position,
    amount: unscaled(found.amount, scale),
    width: unscaled(found.width, scale),
    whole_amount: found.amount,
    whole_width: found.width,
  }
}

pub spec fn is_in_samples(
  found: Stretch,
  steps: [Step],
  samples: [Sample],
  answer: RideStretch,
) -> Bool {
  found.start < found.end <= steps.size
    and answer.first == steps[found.start].first
    and answer.last == steps[found.end - 1].last
    and answer.first < samples.size
    and answer.last < samples.size
    and identical(answer.from, samples[answer.first].position)
    and identical(answer.to, samples[answer.last].position)
    and answer.whole_amount == found.amount
    and answer.whole_width == found.width
}

// Reads a recording as the steps that move, which leaves out its stops and its missing samples.

import ../search/input { Item, Sample }
import ../search/samples { scaled }
import ./request { RideProblem }

// A move from sample `first` to sample `last`. Its two positions and its amount are in whole units.
pub data Step { first: Size, last: Size, from: Int, to: Int, amount: Int }

// Makes item i from step i.
pub fn items_of(steps: [Step]) -> List<Item> {
  steps.map(step => Item { amount: step.amount, width: step.to - step.from })
}

// A sample that isn't missing, in whole units.
type Reading { index: Size, position: Int, level: Int }

// Each step starts at the position where the one before ended. After a stop, it starts from the
// stop's last sample, so the drift is in no step.
pub fn steps_of(samples: [Sample], scale: F64) -> List<Step> fails RideProblem {
  if not (scale > 0.0 and scale.is_finite()) { fail :scale_out_of_range }

  var steps = List<Step>(), latest: Reading? = none
  var total: i128 = 0, lowest: i128 = 0, highest: i128 = 0
  for index, sample in samples {
    if sample.position.is_nan() or sample.level.is_nan() { continue }
    position = scaled(sample.position, scale) else fail :sample_out_of_range(index)
    level = scaled(sample.level, scale) else fail :sample_out_of_range(index)

    if latest is some(before) and sample.position != samples[before.index].position {
      if sample.position < samples[before.index].position { fail :position_falls(index) }
      if position <= before.position { fail :scale_too_coarse(index) }

      // It's the running total that's limited, since drift can take it outside the levels' range.
      amount = i128(level) - before.level
      total += amount
      lowest = min(lowest, total)
      highest = max(highest, total)
      origin = steps.first()?.from else before.position
      if max(i128(position) - origin, highest - lowest) > Int.max_value() {
        fail :total_too_large(index)
      }

      steps.push(Step {
        first: before.index,
        last: index,
        from: before.position,
        to: position,
        amount: Int(amount),
      })
    }

    latest = Reading { index, position, level }
  }

  steps
}

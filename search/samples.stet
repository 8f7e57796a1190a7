// Turns measurements into whole-number items.

import ./input { Item, Problem }

// A level, such as a height or a meter's reading, at a position, such as a distance or a time.
pub data Sample { position: F64, level: F64 }

// The samples are rounded, and not their differences, so errors don't add up along a stretch.
pub fn items_between(samples: [Sample], scale: F64) -> List<Item> fails Problem {
  // A negative scale would turn each climb into a descent, and let falling positions through.
  if not (scale > 0.0 and scale.is_finite()) { fail :scale_out_of_range }

  var items = List<Item>()
  if samples.is_empty() { return items }
  first = samples[0].rounded(scale) else fail :sample_out_of_range(0)
  var last = first, lowest = first.level, highest = first.level
  for index in 1..samples.size {
    next = samples[index].rounded(scale) else fail :sample_out_of_range(index)
    if next.position <= last.position { fail :width_not_positive(index - 1) }

    // No stretch is wider than the whole, or has more of an amount than the range of the levels.
    lowest = min(lowest, next.level)
    highest = max(highest, next.level)
    if max(i128(next.position) - first.position, i128(highest) - lowest) > Int.max_value() {
      fail :total_too_large(index - 1)
    }

    items.push(Item { amount: next.level - last.level, width: next.position - last.position })
    last = next
  }

  items
}

// A sample in whole units.
type Rounded { position: Int, level: Int }

fn Sample.rounded(self, scale: F64) -> Rounded? {
  Rounded {
    position: try (@position * scale).round().to_int(),
    level: try (@level * scale).round().to_int(),
  }
}

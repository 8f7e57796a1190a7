// Turns measurements into whole-number items.

import ./input { Item, Problem }

// A level, such as a height or a meter's reading, at a position, such as a distance or a time.
pub data Sample { position: F64, level: F64 }

// The samples are rounded, and not their differences, so errors don't add up along a stretch.
pub fn items_between(samples: [Sample], scale: F64) -> List<Item> fails Problem {
  // A negative scale would turn each climb into a descent, and let falling positions through.
  if not (scale > 0.0 and scale.is_finite()) { fail :scale_out_of_range }

  var items = List<Item>(), last_position = 0, last_level = 0
  for index, sample in samples {
    position = (sample.position * scale).round().to_int() else fail :sample_out_of_range(index)
    level = (sample.level * scale).round().to_int() else fail :sample_out_of_range(index)
    if index > 0 {
      if position <= last_position { fail :width_not_positive(items.size) }
      amount = level.checked_sub(last_level) else fail :total_too_large(items.size)
      width = position.checked_sub(last_position) else fail :total_too_large(items.size)
      items.push(Item { amount, width })
    }

    (last_position, last_level) = (position, level)
  }

  items
}

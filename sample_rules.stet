// What `items_between` promises, in terms of the caller's own samples. Its claims are written with
// these definitions, which use none of its code.

import ./rules { max_total }
import ./search/input { Item, Problem, Sample }

// A measurement in whole units, or none if that isn't an Int. A product of 2^52 or more gets back
// what it lost by being a float.
pub spec fn units_of(number: F64, scale: F64) -> Int? {
  product = number * scale
  whole = try product.round().to_int()
  if product.abs() < F64(1 << 52) { return whole }
  lost = number.mul_add(scale, -product)
  correction = if product > 0.0 { lost.round_half_ceiling() } else { -(-lost).round_half_ceiling() }
  whole.checked_add(try correction.to_int())
}

pub spec fn position_at(samples: [Sample], scale: F64, at: Int) -> Int {
  if 0 <= at < samples.size { units_of(samples[at].position, scale) else 0 } else { 0 }
}

pub spec fn level_at(samples: [Sample], scale: F64, at: Int) -> Int {
  if 0 <= at < samples.size { units_of(samples[at].level, scale) else 0 } else { 0 }
}

// Item i is the change from sample i to sample i + 1.
pub spec fn are_items_between(samples: [Sample], scale: F64, items: [Item]) -> Bool {
  items.size == max(samples.size - 1, 0)
    and every at, item in items { is_change_at(samples, scale, at, item) }
}

pub spec fn is_change_at(samples: [Sample], scale: F64, at: Int, item: Item) -> Bool {
  item.amount == level_at(samples, scale, at + 1) - level_at(samples, scale, at)
    and item.width == position_at(samples, scale, at + 1) - position_at(samples, scale, at)
}

pub spec fn is_valid_scale(scale: F64) -> Bool { 0.0 < scale <= F64.max_value() }

pub spec fn has_units(samples: [Sample], scale: F64, at: Int) -> Bool {
  0 <= at < samples.size
    and units_of(samples[at].position, scale) is not none
    and units_of(samples[at].level, scale) is not none
}

pub spec fn rises_to(samples: [Sample], scale: F64, at: Int) -> Bool {
  at == 0 or position_at(samples, scale, at - 1) < position_at(samples, scale, at)
}

// The change from each earlier sample to this one fits in an Int.
pub spec fn changes_fit(samples: [Sample], scale: F64, at: Int) -> Bool {
  every earlier in 0..at {
    width = position_at(samples, scale, at) - position_at(samples, scale, earlier)
    amount = level_at(samples, scale, at) - level_at(samples, scale, earlier)
    width <= max_total and -max_total <= amount <= max_total
  }
}

// Nothing is wrong with the scale, or with the samples before `stop`.
pub spec fn are_valid_before(samples: [Sample], scale: F64, stop: Int) -> Bool {
  is_valid_scale(scale) and every at in 0..stop {
    has_units(samples, scale, at)
      and rises_to(samples, scale, at)
      and changes_fit(samples, scale, at)
  }
}

pub spec fn are_valid_samples(samples: [Sample], scale: F64) -> Bool {
  are_valid_before(samples, scale, samples.size)
}

// The problem is the scale's, or else it's the first that's met as the samples are read in order.
// An item is at fault once the sample that ends it has been read.
pub spec fn is_first_sample_problem(samples: [Sample], scale: F64, problem: Problem) -> Bool {
  match problem {
    :scale_out_of_range => not is_valid_scale(scale)
    :sample_out_of_range(at) => 0 <= at < samples.size
      and are_valid_before(samples, scale, at)
      and not has_units(samples, scale, at)
    :width_not_positive(item) => are_valid_before(samples, scale, item + 1)
      and has_units(samples, scale, item + 1)
      and not rises_to(samples, scale, item + 1)
    :total_too_large(item) => are_valid_before(samples, scale, item + 1)
      and has_units(samples, scale, item + 1)
      and rises_to(samples, scale, item + 1)
      and not changes_fit(samples, scale, item + 1)
    :barrier_out_of_range(_) => false
  }
}

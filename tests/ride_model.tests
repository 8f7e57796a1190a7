// A slow, plain search of a ride, written from the rules in README.md and NOTES.md. It makes no
// items, and uses none of the package's code.

import big { Integer }
import ../densest { RideBarrier, RideOptions, RideProblem, RideStretch, Sample }
import ./model { fraction_of, is_too_large, nearest }

// A sample that isn't missing, with its position as given, and both of its values in whole units.
data Kept { index: Size, given: F64, position: Int, level: Int }

pub fn best(samples: [Sample], scale: F64, min_width: F64, options: RideOptions) -> RideStretch?
    fails RideProblem {
  best_of(permitted(samples, scale, min_width, options), options)
}

// After each pick, drops the stretches that share a step with it, until none are left.
pub fn all_picks(
  samples: [Sample],
  scale: F64,
  min_width: F64,
  options: RideOptions,
) -> List<RideStretch> fails RideProblem {
  var left = permitted(samples, scale, min_width, options), picks = List<RideStretch>()
  while best_of(left, options) is some(pick) {
    left.retain(it => it.last <= pick.first or pick.last <= it.first)
    picks.push(pick)
  }

  picks
}

// Goes along the ride, and joins a pick that's near enough if that makes a permitted stretch.
pub fn joined_picks(
  samples: [Sample],
  scale: F64,
  min_width: F64,
  count: Int,
  joining_distance: F64,
  options: RideOptions,
) -> List<RideStretch> fails RideProblem {
  picks = all_picks(samples, scale, min_width, options)
  allowed = permitted(samples, scale, min_width, options)
  distance = nearest(joining_distance, scale) else fail :joining_distance_out_of_range

  var stretches = List<RideStretch>()
  for pick in picks.first_items(max(count, 0)).sorted_by(it => it.first) {
    if stretches.last() is some(before)
        and whole(pick.from, scale) - whole(before.to, scale) <= distance
        and allowed.first_where(it => it.first == before.first and it.last == pick.last)
          is some(both) {
      stretches[stretches.size - 1] = both
    } else {
      stretches.push(pick)
    }
  }

  stretches
}

// Keeps the first stretch that has the best average.
fn best_of(stretches: [RideStretch], options: RideOptions) -> RideStretch? {
  var found: RideStretch? = none
  for stretch in stretches {
    if found is some(leader) and not improves_on(stretch, leader, options) { continue }
    found = stretch
  }

  found
}

pub fn improves_on(a: RideStretch, b: RideStretch, options: RideOptions) -> Bool {
  lead = i128(a.whole_amount) * b.whole_width - i128(b.whole_amount) * a.whole_width
  if options.goal == :highest { lead > 0 } else { lead < 0 }
}

// Lists every permitted stretch, by its first sample and then by its last.
fn permitted(
  samples: [Sample],
  scale: F64,
  min_width: F64,
  options: RideOptions,
) -> List<RideStretch> fails RideProblem {
  kept = keep(samples, scale)
  least = nearest(min_width, scale) else fail :min_width_out_of_range
  most =
    options.max_width.map(it => nearest(it, scale) else fail RideProblem.max_width_out_of_range)
  longest = options.longest_step.map(
    it => nearest(it, scale) else fail RideProblem.longest_step_out_of_range
  )
  for index, barrier in options.barriers {
    ends: List<F64> = match barrier {
      :point(at) => [at]
      :range(from, to) => [from, to]
    }

    if ends.any(end => nearest(end, scale) is none) { fail :barrier_out_of_range(index) }
    if barrier is :range(from, to) and to < from { fail :range_backward(index) }
  }

  var stretches = List<RideStretch>()
  for start, first in kept {
    for end, last in kept {
      // A stretch doesn't begin or end by standing still.
      if end <= start or kept[start + 1].given == first.given or kept[end - 1].given == last.given {
        continue
      }

      width = last.position - first.position
      if width < least or (most is some(limit) and width > limit) { continue }
      if longest is some(limit) and has_dropout(kept[start..=end], limit, scale) { continue }
      if options.barriers.any(it => crosses(it, first.position, last.position, scale)) { continue }

      amount = Int(amount_of(kept[start..=end]))
      stretches.push(RideStretch {
        first: first.index,
        last: last.index,
        from: first.given,
        to: last.given,
        amount: divided(amount, scale),
        width: divided(width, scale),
        whole_amount: amount,
        whole_width: width,
      })
    }
  }

  stretches
}

fn has_dropout(run: [Kept], longest: Int, scale: F64) -> Bool {
  for at in 1..run.size {
    if run[at].given == run[at - 1].given { continue }
    width = own_width(run[at - 1].given, run[at].given, scale) else return true
    if max(width, 1) > longest { return true }
  }

  false
}

// The true difference between two positions, scaled and rounded as `nearest` would a float.
pub fn own_width(from: F64, to: F64, scale: F64) -> Int? {
  (from_top, from_bottom) = fraction_of(from)
  (to_top, to_bottom) = fraction_of(to)
  (scale_top, scale_bottom) = fraction_of(scale)
  top = to_top.mul(from_bottom).sub(from_top.mul(to_bottom)).mul(scale_top)
  bottom = to_bottom.mul(from_bottom).mul(scale_bottom)

  product = try top.divide_to_float(bottom)
  below = try product.to_int()
  if product - F64(below) == 0.5 { return below + 1 }
  (try top.div_rounded(bottom, :half_up)).to_int()
}

fn crosses(barrier: RideBarrier, start: Int, end: Int, scale: F64) -> Bool {
  match barrier {
    :point(at) => start < whole(at, scale) < end
    :range(from, to) => not (end <= whole(from, scale) or whole(to, scale) <= start)
  }
}

fn whole(position: F64, scale: F64) -> Int {
  nearest(position, scale) else panic("the barriers and the samples were checked")
}

// Rounds each sample that isn't missing, and compares it with every earlier one.
fn keep(samples: [Sample], scale: F64) -> List<Kept> fails RideProblem {
  if scale.is_nan() or scale <= 0.0 or scale > F64.max_value() { fail :scale_out_of_range }
  var kept = List<Kept>()
  for index, sample in samples {
    if sample.position.is_nan() or sample.level.is_nan() { continue }
    position = nearest(sample.position, scale) else fail :sample_out_of_range(index)
    level = nearest(sample.level, scale) else fail :sample_out_of_range(index)
    if kept.any(it => it.given > sample.position) { fail :position_falls(index) }
    if kept.any(it => it.given != sample.position and it.position == position) {
      fail :scale_too_coarse(index)
    }

    kept.push(Kept { index, given: sample.position, position, level })
    for start, first in kept {
      if is_too_large(i128(position) - first.position) or is_too_large(amount_of(kept[start..])) {
        fail :total_too_large(index)
      }
    }
  }

  kept
}

// The change of level from end to end, less the drift during each stop.
fn amount_of(run: [Kept]) -> i128 {
  var amount = i128(run[run.size - 1].level) - run[0].level
  for at in 1..run.size {
    if run[at].given == run[at - 1].given { amount -= i128(run[at].level) - run[at - 1].level }
  }

  amount
}

// The float that's nearest to the true quotient.
fn divided(total: Int, scale: F64) -> F64 {
  (top, bottom) = fraction_of(scale)
  Integer.from_int(total).mul(bottom).divide_to_float(top) else F64(total.sign()) * F64.infinity()
}

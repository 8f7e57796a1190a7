// What follows from the calls' claims and from the definitions that they use. This file is only
// here for its proofs.
//
// The laws are grouped by topic: raising the minimum width, further picks, joining, items that are
// made from samples, rounding, dropouts and drift. Each group's helpers come after its laws.

import ./densest {
  Item, Options, RideOptions, Sample, best, best_for_each, best_for_each_in_ride, best_in_ride,
  items_between, joined_top_in_ride, top, top_in_ride,
}
import ./ride_rules { climb_to, is_dropout, is_inside, is_present, previous, whole }
import ./rules { amount_of, are_valid, lead, totals_fit, width_of }
import ./sample_rules { are_items_between, is_valid_scale, level_at, position_at, units_of }

// ---- Raising the minimum width ----

// If the higher minimum has an answer, the lower one has too, and its average is at least as good.
pub proof fn raising_the_minimum_never_helps(items: [Item], low: Int, high: Int, options: Options) {
  require low <= high
  claim if best(items, high, options) returns some(wide) {
    best(items, low, options) is some(narrow)
      and lead(options.goal, narrow, wide.amount, wide.width) >= 0
  }
}

// The same holds among the answers for many minimum widths.
pub proof fn wider_answers_are_never_better(
  items: [Item],
  widths: [Int],
  options: Options,
  low: Size,
  high: Size,
) {
  require low < widths.size, high < widths.size, widths[low] <= widths[high]
  claim if best_for_each(items, widths, options) returns answers and answers[high] is some(wide) {
    answers[low] is some(narrow) and lead(options.goal, narrow, wide.amount, wide.width) >= 0
  }
}

// On a ride too, if the higher minimum has an answer, the lower one has one that's at least as
// good.
pub proof fn raising_a_rides_minimum_never_helps(
  samples: [Sample],
  scale: F64,
  low: F64,
  high: F64,
  options: RideOptions,
) {
  require whole(low, scale) <= whole(high, scale)
  claim if best_in_ride(samples, scale, high, options) returns some(wide)
      and best_in_ride(samples, scale, low, options) returns answer {
    answer is some(narrow)
      and ride_rules.lead(options.goal, narrow, wide.whole_amount, wide.whole_width) >= 0
  }
}

pub proof fn wider_answers_for_a_ride_are_never_better(
  samples: [Sample],
  scale: F64,
  widths: [F64],
  options: RideOptions,
  low: Size,
  high: Size,
) {
  require low < widths.size,
    high < widths.size,
    whole(widths[low], scale) <= whole(widths[high], scale)
  claim if best_for_each_in_ride(samples, scale, widths, options) returns answers
      and answers[high] is some(wide) {
    answers[low] is some(narrow)
      and ride_rules.lead(options.goal, narrow, wide.whole_amount, wide.whole_width) >= 0
  }
}

// ---- Further picks ----

// No item is counted in two picks, and a later pick is never better than an earlier one.
pub proof fn picks_are_apart_and_in_order(
  items: [Item],
  min_width: Int,
  count: Int,
  options: Options,
  earlier: Size,
  later: Size,
) {
  claim if top(items, min_width, count, options) returns picks and earlier < later < picks.size {
    (picks[earlier].end <= picks[later].start or picks[later].end <= picks[earlier].start)
      and lead(options.goal, picks[earlier], picks[later].amount, picks[later].width) >= 0
  }
}

// No step is counted in two picks, and a later pick is never better than an earlier one.
pub proof fn a_rides_picks_are_apart_and_in_order(
  samples: [Sample],
  scale: F64,
  min_width: F64,
  count: Int,
  options: RideOptions,
  earlier: Size,
  later: Size,
) {
  claim if top_in_ride(samples, scale, min_width, count, options) returns picks
      and earlier < later < picks.size {
    (picks[earlier].last <= picks[later].first or picks[later].last <= picks[earlier].first)
      and ride_rules.lead(
        options.goal,
        picks[earlier],
        picks[later].whole_amount,
        picks[later].whole_width,
      ) >= 0
  }
}

// ---- Joining ----

// Joining never loses a pick, or shows one twice.
pub proof fn each_pick_is_in_one_joined_stretch(
  samples: [Sample],
  scale: F64,
  min_width: F64,
  count: Int,
  distance: F64,
  options: RideOptions,
) {
  claim if top_in_ride(samples, scale, min_width, count, options) returns picks
      and joined_top_in_ride(
        samples, scale, min_width, count, distance, options,
      ) returns stretches {
    every pick in picks {
      (any stretch in stretches { is_inside(pick, stretch) }) and every later in 0..stretches.size {
        every earlier in 0..later {
          not (is_inside(pick, stretches[earlier]) and is_inside(pick, stretches[later]))
        }
      }
    }
  }
}

// However far the joining distance reaches, no stretch runs through a place that the caller barred,
// or is wider than they allowed.
pub proof fn joining_keeps_to_the_limits(
  samples: [Sample],
  scale: F64,
  min_width: F64,
  count: Int,
  distance: F64,
  options: RideOptions,
  at: Size,
) {
  claim if top_in_ride(samples, scale, min_width, count, options) returns _
      and joined_top_in_ride(samples, scale, min_width, count, distance, options) returns stretches
      and stretches.get(at) is some(stretch) {
    from = whole(stretch.from, scale)
    to = whole(stretch.to, scale)
    (if options.max_width is some(most) { to - from <= whole(most, scale) })
      and every barrier in options.barriers {
        match barrier {
          :point(place) => whole(place, scale) <= from or to <= whole(place, scale)
          :range(low, high) => whole(high, scale) <= from or to <= whole(low, scale)
        }
      }
  }
}

// ---- Items that are made from samples ----

// Rounding errors don't add up. However long a stretch is, its totals are the change between the
// rounded samples at its two ends.
pub proof fn totals_depend_only_on_the_ends(samples: [Sample], scale: F64, start: Size, end: Size) {
  claim if items_between(samples, scale) returns items and start <= end <= items.size {
    amount_of(items, start, end) == level_at(samples, scale, end) - level_at(samples, scale, start)
      and width_of(items, start, end)
        == position_at(samples, scale, end) - position_at(samples, scale, start)
  }

  if items_between(samples, scale) returns items and start <= end <= items.size {
    changes_add_up(samples, scale, items, start, end)
  }
}

// A search never refuses the items that were made from samples.
pub proof fn made_items_are_valid(samples: [Sample], scale: F64) {
  claim if items_between(samples, scale) returns items { are_valid(items) }

  if items_between(samples, scale) returns items {
    prove every end in 0..=items.size {
      every start in 0..end { totals_fit(items, start, end) }
    } by {
      changes_add_up(samples, scale, items, start, end)
    }
  }
}

proof fn changes_add_up(samples: [Sample], scale: F64, items: [Item], start: Int, end: Int) {
  require are_items_between(samples, scale, items), 0 <= start <= end <= items.size
  claim amount_of(items, start, end)
    == level_at(samples, scale, end) - level_at(samples, scale, start)
  claim width_of(items, start, end)
    == position_at(samples, scale, end) - position_at(samples, scale, start)
  decreases end - start

  if start < end { changes_add_up(samples, scale, items, start, end - 1) }
}

// ---- Rounding ----

// A measurement of up to 10^12 units is rounded to the nearest one, give or take a thousandth of a
// unit. The prover needs that room, since it takes the worst case of each float operation.
pub proof fn rounding_is_to_nearest(number: F64, scale: F64) {
  require (number * scale).abs() <= 1e12
  claim units_of(number, scale) is some(units) and (F64(units) - number * scale).abs() <= 0.501
}

// A higher measurement never rounds to fewer units. From 2^52 units up, that's only tested.
pub proof fn rounding_keeps_order(low: F64, high: F64, scale: F64) {
  require is_valid_scale(scale), low <= high
  require (low * scale).abs() < F64(1 << 52), (high * scale).abs() < F64(1 << 52)
  claim whole(low, scale) <= whole(high, scale)

  scaling_keeps_order(low, high, scale)
  nearest_keeps_order(low * scale, high * scale)
}

proof fn scaling_keeps_order(low: F64, high: F64, scale: F64) {
  require 0.0 < scale <= F64.max_value(), low <= high
  claim low * scale <= high * scale
}

proof fn nearest_keeps_order(low: F64, high: F64) {
  require low <= high
  claim if low.round().to_int() is some(a) and high.round().to_int() is some(b) { a <= b }
}

// ---- Dropouts ----

// Two steps of the same width are treated alike, wherever they lie, and even in different rides.
pub proof fn equal_steps_are_treated_alike(
  samples: [Sample],
  at: Int,
  other_samples: [Sample],
  other_at: Int,
  width: F64,
  scale: F64,
  options: RideOptions,
) {
  require has_width(samples, at, width), has_width(other_samples, other_at, width)
  claim is_dropout(samples, scale, options, at)
    == is_dropout(other_samples, scale, options, other_at)
}

// Rounding never makes a dropout of a step that the caller allowed, unless it leaves no limit above
// 0. From 2^52 units up, that's only tested.
pub proof fn allowed_steps_are_never_dropouts(
  samples: [Sample],
  at: Int,
  width: F64,
  scale: F64,
  longest: F64,
  options: RideOptions,
) {
  require is_valid_scale(scale), has_width(samples, at, width), width <= longest
  require options.longest_step is some(given) and identical(given, longest)
  require whole(longest, scale) > 0
  require (width * scale).abs() < F64(1 << 52), (longest * scale).abs() < F64(1 << 52)
  claim not is_dropout(samples, scale, options, at)

  rounding_keeps_order(width, longest, scale)
}

// The step that ends at this sample is exactly as wide as `width`. It takes both tests to show that
// subtracting lost nothing.
spec fn has_width(samples: [Sample], at: Int, width: F64) -> Bool {
  is_present(samples, at)
    and samples.get(previous(samples, at)) is some(before)
    and before.position < samples[at].position
    and identical(samples[at].position - before.position, width)
    and samples[at].position - width == before.position
    and before.position + width == samples[at].position
}

// ---- Drift ----

// A ride never shows a climb or a descent if its level only changes between samples that aren't
// missing and have exactly the same position, however far it drifts there.
pub proof fn drift_is_never_a_climb(
  samples: [Sample],
  scale: F64,
  min_width: F64,
  options: RideOptions,
) {
  require is_flat_while_moving(samples)
  claim if best_in_ride(samples, scale, min_width, options) returns some(found) {
    found.whole_amount == 0
  }

  // The amount is the difference between the climbs to its two ends.
  if best_in_ride(samples, scale, min_width, options) returns some(found) {
    flat_rides_never_climb(samples, scale, found.first)
    flat_rides_never_climb(samples, scale, found.last)
  }
}

spec fn is_flat_while_moving(samples: [Sample]) -> Bool {
  every at, sample in samples {
    if is_present(samples, at) and samples.get(previous(samples, at)) is some(before) {
      sample.position == before.position or identical(sample.level, before.level)
    }
  }
}

proof fn flat_rides_never_climb(samples: [Sample], scale: F64, at: Int) {
  require is_flat_while_moving(samples)
  claim climb_to(samples, scale, at) == 0
}

// Carries what the searches prove about items over to the caller's samples.

import ../ride_rules {
  amount_between, is_arrival, is_as_good, is_best_left, is_departure, is_dropout, is_over,
  is_permitted, is_true_of, is_valid_recording, misses_all, totals_fit_at, whole, width_between,
}
import ../rules { amount_of, are_valid, totals_fit, width_of }
import ../search/input { Item, Options, Sample }
import ../search/stretch { Stretch }
import ./answer { RideStretch, is_in_samples }
import ./limits { are_options_for }
import ./request { RideOptions }
import ./steps { Step, are_items_of, are_steps_before, is_path }

// The steps were read from these samples, and the items were made from the steps.
spec fn describe(steps: [Step], items: [Item], samples: [Sample], scale: F64) -> Bool {
  is_valid_recording(samples, scale)
    and are_steps_before(samples, scale, samples.size, steps)
    and is_path(steps)
    and are_items_of(steps, items)
}

spec fn are_in_order(steps: [Step]) -> Bool {
  (every step in steps { step.first < step.last }) and every later in 0..steps.size {
    every earlier in 0..later { steps[earlier].last <= steps[later].first }
  }
}

proof fn all_in_order(steps: [Step], samples: [Sample], scale: F64) {
  require are_steps_before(samples, scale, samples.size, steps)
  claim are_in_order(steps)
}

proof fn totals_match(
  steps: [Step],
  items: [Item],
  samples: [Sample],
  scale: F64,
  start: Int,
  end: Int,
) {
  require describe(steps, items, samples, scale), 0 <= start < end <= steps.size
  claim amount_of(items, start, end)
    == amount_between(samples, scale, steps[start].first, steps[end - 1].last)
  claim width_of(items, start, end)
    == width_between(samples, scale, steps[start].first, steps[end - 1].last)
  claim width_of(items, start, end) > 0
  decreases end - start

  if start + 1 < end { totals_match(steps, items, samples, scale, start, end - 1) }
}

pub proof fn items_are_valid(steps: [Step], items: [Item], samples: [Sample], scale: F64) {
  require describe(steps, items, samples, scale)
  claim are_valid(items)

  all_in_order(steps, samples, scale)
  prove every end in 0..=items.size {
    every start in 0..end { totals_fit(items, start, end) }
  } by {
    totals_match(steps, items, samples, scale, start, end)
  }
}

proof fn dropouts_match(
  steps: [Step],
  samples: [Sample],
  scale: F64,
  options: RideOptions,
  start: Int,
  end: Int,
) {
  require are_steps_before(samples, scale, samples.size, steps), 0 <= start < end <= steps.size
  claim (every at in start..end {
    not is_over(steps[at].to - steps[at].from, options.longest_step, scale)
  })
    == every at in steps[start].first + 1..=steps[end - 1].last {
      not is_dropout(samples, scale, options, at)
    }

  all_in_order(steps, samples, scale)
  prove every step in steps {
    is_dropout(samples, scale, options, step.last)
      == is_over(step.to - step.from, options.longest_step, scale)
  }
}

proof fn permitted_match(
  steps: [Step],
  items: [Item],
  samples: [Sample],
  scale: F64,
  min_width: F64,
  options: RideOptions,
  made: Options,
  start: Int,
  end: Int,
) {
  require describe(steps, items, samples, scale), are_options_for(steps, options, scale, made)
  require 0 <= start < end <= steps.size
  claim rules.is_permitted(items, whole(min_width, scale), made, start, end)
    == is_permitted(samples, scale, min_width, options, steps[start].first, steps[end - 1].last)

  all_in_order(steps, samples, scale)
  totals_match(steps, items, samples, scale, start, end)
  dropouts_match(steps, samples, scale, options, start, end)
}

proof fn misses_match(
  steps: [Step],
  samples: [Sample],
  picks: [Stretch],
  given_picks: [RideStretch],
  start: Int,
  end: Int,
) {
  require are_in_order(steps), 0 <= start < end <= steps.size, picks.size == given_picks.size
  require every at, pick in picks { is_in_samples(pick, steps, samples, given_picks[at]) }
  claim rules.misses_all(picks, start, end)
    == misses_all(given_picks, steps[start].first, steps[end - 1].last)
}

proof fn as_good_match(
  steps: [Step],
  items: [Item],
  samples: [Sample],
  scale: F64,
  options: RideOptions,
  found: Stretch,
  answer: RideStretch,
  start: Int,
  end: Int,
) {
  require describe(steps, items, samples, scale), 0 <= start < end <= steps.size
  require is_in_samples(found, steps, samples, answer)
  claim rules.is_as_good(items, options.goal, found, start, end)
    == is_as_good(samples, scale, options.goal, answer, steps[start].first, steps[end - 1].last)

  all_in_order(steps, samples, scale)
  totals_match(steps, items, samples, scale, start, end)
}

// The step that begins at `first`, and the one after the step that ends at `last`.
spec fn steps_between(steps: [Step], first: Int, last: Int) -> (Int, Int) {
  (
    steps.find_where(step => step.first == first) else 0,
    (steps.find_where(step => step.last == last) else 0) + 1,
  )
}

proof fn stretches_are_steps(steps: [Step], samples: [Sample], scale: F64, first: Int, last: Int) {
  require are_steps_before(samples, scale, samples.size, steps)
  require first < last, is_departure(samples, first), is_arrival(samples, last)

  spec start = steps_between(steps, first, last).0
  spec end = steps_between(steps, first, last).1
  claim 0 <= start < end <= steps.size
    and steps[start].first == first
    and steps[end - 1].last == last

  all_in_order(steps, samples, scale)
}

pub proof fn ride_answer_is_best(
  steps: [Step],
  items: [Item],
  samples: [Sample],
  scale: F64,
  min_width: F64,
  options: RideOptions,
  made: Options,
  picks: [Stretch],
  given_picks: [RideStretch],
  found: Stretch?,
  answer: RideStretch?,
) {
  require describe(steps, items, samples, scale), are_options_for(steps, options, scale, made)
  require rules.is_best_left(items, whole(min_width, scale), made, picks, found)
  require picks.size == given_picks.size
  require every at, pick in picks { is_in_samples(pick, steps, samples, given_picks[at]) }
  require if found is some(best) {
    answer is some(given) and is_in_samples(best, steps, samples, given)
  } else {
    answer is none
  }

  claim is_best_left(samples, scale, min_width, options, given_picks, answer)

  all_in_order(steps, samples, scale)
  if found is some(best) and answer is some(given) {
    totals_match(steps, items, samples, scale, best.start, best.end)
    permitted_match(steps, items, samples, scale, min_width, options, made, best.start, best.end)
    misses_match(steps, samples, picks, given_picks, best.start, best.end)
  }

  prove every last in 0..samples.size {
    every first in 0..last {
      if is_permitted(samples, scale, min_width, options, first, last)
          and misses_all(given_picks, first, last) {
        answer is some(given) and is_as_good(samples, scale, options.goal, given, first, last)
      }
    }
  } by {
    stretches_are_steps(steps, samples, scale, first, last)
    (start, end) = steps_between(steps, first, last)
    permitted_match(steps, items, samples, scale, min_width, options, made, start, end)
    misses_match(steps, samples, picks, given_picks, start, end)
    if found is some(best) and answer is some(given) {
      as_good_match(steps, items, samples, scale, options, best, given, start, end)
    }
  }
}

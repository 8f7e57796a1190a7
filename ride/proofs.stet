// Carries what the searches prove about items over to the caller's samples.

import ../ride_rules {
  amount_between, are_in_ride_order, are_joined, are_made_of, follows, is_inside, is_arrival,
  is_as_good, is_best_left, is_departure, is_dropout, is_permitted, is_true_of, is_valid_recording,
  misses_all, totals_fit_at, whole, width_between,
}
import ../rules { amount_of, are_valid, totals_fit, width_of }
import ../search/input { Item, Options, Sample }
import ../search/joins
import ../search/stretch { Stretch }
import ./answer { RideStretch, is_in_samples }
import ./limits { are_options_for, is_step_too_long }
import ./request { RideOptions }
import ./steps { Step, are_items_of, are_steps_before, is_path }

// The steps were read from these samples, and the items were made from the steps.
spec fn describe(steps: [Step], items: [Item], samples: [Sample], scale: F64) -> Bool {
  is_valid_recording(samples, scale)
    and are_steps_before(samples, scale, samples.size, steps)
    and is_path(steps)
    and are_items_of(steps, items)
}

spec fn are_in_order(steps: [Step]) -> Bool {
  (every step in steps { step.first < step.last }) and every later in 0..steps.size {
    every earlier in 0..later { steps[earlier].last <= steps[later].first }
  }
}

proof fn all_in_order(steps: [Step], samples: [Sample], scale: F64) {
  require are_steps_before(samples, scale, samples.size, steps)
  claim are_in_order(steps)
}

proof fn totals_match(
  steps: [Step],
  items: [Item],
  samples: [Sample],
  scale: F64,
  start: Int,
  end: Int,
) {
  require describe(steps, items, samples, scale), 0 <= start < end <= steps.size
  claim amount_of(items, start, end)
    == amount_between(samples, scale, steps[start].first, steps[end - 1].last)
  claim width_of(items, start, end)
    == width_between(samples, scale, steps[start].first, steps[end - 1].last)
  claim width_of(items, start, end) > 0
  decreases end - start

  if start + 1 < end { totals_match(steps, items, samples, scale, start, end - 1) }
}

pub proof fn items_are_valid(steps: [Step], items: [Item], samples: [Sample], scale: F64) {
  require describe(steps, items, samples, scale)
  claim are_valid(items)

  all_in_order(steps, samples, scale)
  prove every end in 0..=items.size {
    every start in 0..end { totals_fit(items, start, end) }
  } by {
    totals_match(steps, items, samples, scale, start, end)
  }
}

proof fn dropouts_match(
  steps: [Step],
  samples: [Sample],
  scale: F64,
  options: RideOptions,
  start: Int,
  end: Int,
) {
  require are_steps_before(samples, scale, samples.size, steps), 0 <= start < end <= steps.size
  claim (every at in start..end {
    not is_step_too_long(steps[at], samples, options.longest_step, scale)
  })
    == every at in steps[start].first + 1..=steps[end - 1].last {
      not is_dropout(samples, scale, options, at)
    }

  all_in_order(steps, samples, scale)
  prove every step in steps {
    is_dropout(samples, scale, options, step.last)
      == is_step_too_long(step, samples, options.longest_step, scale)
  }
}

proof fn permitted_match(
  steps: [Step],
  items: [Item],
  samples: [Sample],
  scale: F64,
  min_width: F64,
  options: RideOptions,
  made: Options,
  start: Int,
  end: Int,
) {
  require describe(steps, items, samples, scale),
    are_options_for(steps, samples, options, scale, made)
  require 0 <= start < end <= steps.size
  claim rules.is_permitted(items, whole(min_width, scale), made, start, end)
    == is_permitted(samples, scale, min_width, options, steps[start].first, steps[end - 1].last)

  all_in_order(steps, samples, scale)
  totals_match(steps, items, samples, scale, start, end)
  dropouts_match(steps, samples, scale, options, start, end)
}

proof fn misses_match(
  steps: [Step],
  samples: [Sample],
  picks: [Stretch],
  given_picks: [RideStretch],
  start: Int,
  end: Int,
) {
  require are_in_order(steps), 0 <= start < end <= steps.size, picks.size == given_picks.size
  require every at, pick in picks { is_in_samples(pick, steps, samples, given_picks[at]) }
  claim rules.misses_all(picks, start, end)
    == misses_all(given_picks, steps[start].first, steps[end - 1].last)
}

proof fn as_good_match(
  steps: [Step],
  items: [Item],
  samples: [Sample],
  scale: F64,
  options: RideOptions,
  found: Stretch,
  answer: RideStretch,
  start: Int,
  end: Int,
) {
  require describe(steps, items, samples, scale), 0 <= start < end <= steps.size
  require is_in_samples(found, steps, samples, answer)
  claim rules.is_as_good(items, options.goal, found, start, end)
    == is_as_good(samples, scale, options.goal, answer, steps[start].first, steps[end - 1].last)

  all_in_order(steps, samples, scale)
  totals_match(steps, items, samples, scale, start, end)
}

// The step that begins at `first`, and the one after the step that ends at `last`.
spec fn steps_between(steps: [Step], first: Int, last: Int) -> (Int, Int) {
  (
    steps.find_where(step => step.first == first) else 0,
    (steps.find_where(step => step.last == last) else 0) + 1,
  )
}

proof fn stretches_are_steps(steps: [Step], samples: [Sample], scale: F64, first: Int, last: Int) {
  require are_steps_before(samples, scale, samples.size, steps)
  require first < last, is_departure(samples, first), is_arrival(samples, last)

  spec start = steps_between(steps, first, last).0
  spec end = steps_between(steps, first, last).1
  claim 0 <= start < end <= steps.size
    and steps[start].first == first
    and steps[end - 1].last == last

  all_in_order(steps, samples, scale)
}

pub proof fn ride_answer_is_best(
  steps: [Step],
  items: [Item],
  samples: [Sample],
  scale: F64,
  min_width: F64,
  options: RideOptions,
  made: Options,
  picks: [Stretch],
  given_picks: [RideStretch],
  found: Stretch?,
  answer: RideStretch?,
) {
  require describe(steps, items, samples, scale),
    are_options_for(steps, samples, options, scale, made)
  require rules.is_best_left(items, whole(min_width, scale), made, picks, found)
  require picks.size == given_picks.size
  require every at, pick in picks { is_in_samples(pick, steps, samples, given_picks[at]) }
  require if found is some(best) {
    answer is some(given) and is_in_samples(best, steps, samples, given)
  } else {
    answer is none
  }

  claim is_best_left(samples, scale, min_width, options, given_picks, answer)

  all_in_order(steps, samples, scale)
  if found is some(best) and answer is some(given) {
    totals_match(steps, items, samples, scale, best.start, best.end)
    permitted_match(steps, items, samples, scale, min_width, options, made, best.start, best.end)
    misses_match(steps, samples, picks, given_picks, best.start, best.end)
  }

  prove every last in 0..samples.size {
    every first in 0..last {
      if is_permitted(samples, scale, min_width, options, first, last)
          and misses_all(given_picks, first, last) {
        answer is some(given) and is_as_good(samples, scale, options.goal, given, first, last)
      }
    }
  } by {
    stretches_are_steps(steps, samples, scale, first, last)
    (start, end) = steps_between(steps, first, last)
    permitted_match(steps, items, samples, scale, min_width, options, made, start, end)
    misses_match(steps, samples, picks, given_picks, start, end)
    if found is some(best) and answer is some(given) {
      as_good_match(steps, items, samples, scale, options, best, given, start, end)
    }
  }
}

spec fn are_in_samples(
  found: [Stretch],
  steps: [Step],
  samples: [Sample],
  given: [RideStretch],
) -> Bool {
  found.size == given.size
    and every at in 0..found.size { is_in_samples(found[at], steps, samples, given[at]) }
}

// Only one stretch is the best that's left, so the items and the samples have the same next pick.
proof fn next_picks_agree(
  steps: [Step],
  items: [Item],
  samples: [Sample],
  scale: F64,
  min_width: F64,
  options: RideOptions,
  made: Options,
  picks: [Stretch],
  given_picks: [RideStretch],
  found: Stretch?,
  answer: RideStretch?,
) {
  require describe(steps, items, samples, scale),
    are_options_for(steps, samples, options, scale, made)
  require are_in_samples(picks, steps, samples, given_picks)
  require rules.is_best_left(items, whole(min_width, scale), made, picks, found)
  require is_best_left(samples, scale, min_width, options, given_picks, answer)
  claim if found is some(best) {
    answer is some(given) and is_in_samples(best, steps, samples, given)
  } else {
    answer is none
  }

  all_in_order(steps, samples, scale)
  if found is some(best) {
    // No claim is about the floats `amount` and `width`, so any will do.
    first = steps[best.start].first
    last = steps[best.end - 1].last
    mapped = RideStretch {
      first,
      last,
      from: samples[first].position,
      to: samples[last].position,
      amount: 0.0,
      width: 0.0,
      whole_amount: best.amount,
      whole_width: best.width,
    }

    ride_answer_is_best(
      steps, items, samples, scale, min_width, options, made, picks, given_picks, found, mapped,
    )
    prove answer is some(given) and given.first == mapped.first and given.last == mapped.last
  } else {
    ride_answer_is_best(
      steps, items, samples, scale, min_width, options, made, picks, given_picks, none, none,
    )
  }
}

// The picks of `top` and those of `top_in_ride` are the same, as far as `stop`.
pub proof fn picks_agree(
  steps: [Step],
  items: [Item],
  samples: [Sample],
  scale: F64,
  min_width: F64,
  count: Int,
  options: RideOptions,
  made: Options,
  picks: [Stretch],
  given_picks: [RideStretch],
  stop: Int,
) {
  require describe(steps, items, samples, scale),
    are_options_for(steps, samples, options, scale, made)
  require 0 <= stop <= max(picks.size, given_picks.size) <= max(count, 0)
  require every at, pick in picks {
    rules.is_best_left(items, whole(min_width, scale), made, picks[..at], pick)
  }

  require every at, pick in given_picks {
    is_best_left(samples, scale, min_width, options, given_picks[..at], pick)
  }

  require picks.size >= count
    or rules.is_best_left(items, whole(min_width, scale), made, picks, none)
  require given_picks.size >= count
    or is_best_left(samples, scale, min_width, options, given_picks, none)
  claim stop <= min(picks.size, given_picks.size)
    and every at in 0..stop { is_in_samples(picks[at], steps, samples, given_picks[at]) }
  decreases stop

  if stop > 0 {
    at = stop - 1
    picks_agree(
      steps, items, samples, scale, min_width, count, options, made, picks, given_picks, at,
    )
    next_picks_agree(
      steps,
      items,
      samples,
      scale,
      min_width,
      options,
      made,
      picks[..at],
      given_picks[..at],
      picks.get(at),
      given_picks.get(at),
    )
  }
}

// The steps `start..end` lie between two picks, and there may be none.
proof fn gaps_match(
  steps: [Step],
  items: [Item],
  samples: [Sample],
  scale: F64,
  start: Int,
  end: Int,
) {
  require describe(steps, items, samples, scale), 0 < start <= end < steps.size
  claim width_of(items, start, end)
    == width_between(samples, scale, steps[start - 1].last, steps[end].first)

  if start < end { totals_match(steps, items, samples, scale, start, end) }
}

// A stretch that has a pick in it is wide enough, since the pick is.
proof fn holding_a_pick_is_wide_enough(
  steps: [Step],
  items: [Item],
  samples: [Sample],
  scale: F64,
  min_width: F64,
  options: RideOptions,
  made: Options,
  pick: Stretch,
  start: Int,
  end: Int,
) {
  require describe(steps, items, samples, scale),
    are_options_for(steps, samples, options, scale, made)
  require rules.is_sound(items, whole(min_width, scale), made, pick)
  require 0 <= start <= pick.start, pick.end <= end <= steps.size
  claim rules.is_permitted(items, 0, made, start, end)
    == is_permitted(samples, scale, min_width, options, steps[start].first, steps[end - 1].last)

  totals_match(steps, items, samples, scale, start, end)
  totals_match(steps, items, samples, scale, pick.start, pick.end)
  permitted_match(steps, items, samples, scale, min_width, options, made, start, end)
}

pub proof fn ride_picks_are_joined(
  steps: [Step],
  items: [Item],
  samples: [Sample],
  scale: F64,
  min_width: F64,
  distance: F64,
  options: RideOptions,
  made: Options,
  picks: [Stretch],
  given_picks: [RideStretch],
  joined: [Stretch],
  answers: [RideStretch],
) {
  require describe(steps, items, samples, scale),
    are_options_for(steps, samples, options, scale, made)
  require every pick in picks { rules.is_sound(items, whole(min_width, scale), made, pick) }
  require joins.are_joined(items, made, picks, whole(distance, scale), joined)
  require are_in_samples(picks, steps, samples, given_picks)
  require are_in_samples(joined, steps, samples, answers)
  claim are_joined(samples, scale, min_width, distance, options, given_picks, answers)

  all_in_order(steps, samples, scale)
  prove are_in_ride_order(answers)
  prove are_made_of(given_picks, answers)
  prove every at, answer in answers {
    is_true_of(samples, scale, answer)
      and is_permitted(samples, scale, min_width, options, answer.first, answer.last)
  } by {
    // The stretch holds the pick that it begins with.
    stretch = joined[at]
    pick = picks[picks.find_where(it => it.start == stretch.start) else 0]
    totals_match(steps, items, samples, scale, stretch.start, stretch.end)
    holding_a_pick_is_wide_enough(
      steps, items, samples, scale, min_width, options, made, pick, stretch.start, stretch.end,
    )
  }

  prove every at, answer in answers {
    every one, pick in given_picks {
      every other, next in given_picks {
        if is_inside(pick, answer) and follows(given_picks, pick, next) {
          is_inside(next, answer)
            == (width_between(samples, scale, pick.last, next.first) <= whole(distance, scale)
              and is_permitted(samples, scale, min_width, options, answer.first, next.last))
        }
      }
    }
  } by {
    prove joins.is_inside(picks[one], joined[at]) and picks[one].end <= picks[other].start
    prove rules.misses_all(picks, picks[one].end, picks[other].start)
    prove is_inside(next, answer) == joins.is_inside(picks[other], joined[at])
    gaps_match(steps, items, samples, scale, picks[one].end, picks[other].start)
    holding_a_pick_is_wide_enough(
      steps,
      items,
      samples,
      scale,
      min_width,
      options,
      made,
      picks[other],
      joined[at].start,
      picks[other].end,
    )
  }
}

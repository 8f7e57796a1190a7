// Carries what the searches prove about items over to the caller's samples.

part of ride_search

// The steps were read from these samples, and the items were made from the steps.
spec fn were_read_from(steps: [Step], items: [Item], samples: [Sample], scale: F64) -> Bool {
  is_valid_recording(samples, scale)
    and are_steps_before(samples, scale, samples.size, steps)
    and is_path(steps)
    and are_items_of(steps, items)
}

// Each of `given` is the stretch of items that's at its index in `found`, in terms of the samples.
spec fn RideSearch.are_in_samples(self, found: [Stretch], given: [RideStretch]) -> Bool {
  found.size == given.size
    and every at in 0..found.size { is_in_samples(found[at], @steps, @samples, given[at]) }
}

// Whether the caller's limits permit the stretch that's made of the steps `start..end`.
spec fn RideSearch.permits(self, min_width: F64, start: Int, end: Int) -> Bool {
  0 <= start < end <= @steps.size
    and is_permitted(
      @samples,
      @scale,
      min_width,
      @options,
      @steps[start].first,
      @steps[end - 1].last,
    )
}

spec fn are_in_order(steps: [Step]) -> Bool {
  (every step in steps { step.first < step.last }) and every later in 0..steps.size {
    every earlier in 0..later { steps[earlier].last <= steps[later].first }
  }
}

proof fn all_in_order(steps: [Step], samples: [Sample], scale: F64) {
  require are_steps_before(samples, scale, samples.size, steps)
  claim are_in_order(steps)
}

proof fn totals_match(
  steps: [Step],
  items: [Item],
  samples: [Sample],
  scale: F64,
  start: Int,
  end: Int,
) {
  require were_read_from(steps, items, samples, scale), 0 <= start < end <= steps.size
  claim amount_of(items, start, end)
    == amount_between(samples, scale, steps[start].first, steps[end - 1].last)
  claim width_of(items, start, end)
    == width_between(samples, scale, steps[start].first, steps[end - 1].last)
  claim width_of(items, start, end) > 0
  decreases end - start

  if start + 1 < end { totals_match(steps, items, samples, scale, start, end - 1) }
}

proof fn items_are_valid(steps: [Step], items: [Item], samples: [Sample], scale: F64) {
  require were_read_from(steps, items, samples, scale)
  claim are_valid(items)

  all_in_order(steps, samples, scale)
  prove every end in 0..=items.size {
    every start in 0..end { totals_fit(items, start, end) }
  } by {
    totals_match(steps, items, samples, scale, start, end)
  }
}

proof fn dropouts_match(
  steps: [Step],
  samples: [Sample],
  scale: F64,
  options: RideOptions,
  start: Int,
  end: Int,
) {
  require are_steps_before(samples, scale, samples.size, steps), 0 <= start < end <= steps.size
  claim (every at in start..end {
    not is_step_too_long(steps[at], samples, options.longest_step, scale)
  })
    == every at in steps[start].first + 1..=steps[end - 1].last {
      not is_dropout(samples, scale, options, at)
    }

  all_in_order(steps, samples, scale)
  prove every step in steps {
    is_dropout(samples, scale, options, step.last)
      == is_step_too_long(step, samples, options.longest_step, scale)
  }
}

proof fn permitted_match(ride: RideSearch, min_width: F64, start: Int, end: Int) {
  require ride.options_match(), 0 <= start < end <= ride.steps.size
  claim rules.is_permitted(ride.items, whole(min_width, ride.scale), ride.whole_options, start, end)
    == ride.permits(min_width, start, end)

  all_in_order(ride.steps, ride.samples, ride.scale)
  totals_match(ride.steps, ride.items, ride.samples, ride.scale, start, end)
  dropouts_match(ride.steps, ride.samples, ride.scale, ride.options, start, end)
}

proof fn misses_match(
  ride: RideSearch,
  picks: [Stretch],
  given_picks: [RideStretch],
  start: Int,
  end: Int,
) {
  require ride.are_in_samples(picks, given_picks), 0 <= start < end <= ride.steps.size
  claim rules.misses_all(picks, start, end)
    == misses_all(given_picks, ride.steps[start].first, ride.steps[end - 1].last)

  all_in_order(ride.steps, ride.samples, ride.scale)
}

proof fn as_good_match(
  ride: RideSearch,
  found: Stretch,
  answer: RideStretch,
  start: Int,
  end: Int,
) {
  require is_in_samples(found, ride.steps, ride.samples, answer),
    0 <= start < end <= ride.steps.size

  spec first = ride.steps[start].first
  spec last = ride.steps[end - 1].last
  claim rules.is_as_good(ride.items, ride.options.goal, found, start, end)
    == is_as_good(ride.samples, ride.scale, ride.options.goal, answer, first, last)

  all_in_order(ride.steps, ride.samples, ride.scale)
  totals_match(ride.steps, ride.items, ride.samples, ride.scale, start, end)
}

// The step that begins at `first`, and the one after the step that ends at `last`.
spec fn steps_between(steps: [Step], first: Int, last: Int) -> (Int, Int) {
  (
    steps.find_where(step => step.first == first) else 0,
    (steps.find_where(step => step.last == last) else 0) + 1,
  )
}

proof fn stretches_are_steps(steps: [Step], samples: [Sample], scale: F64, first: Int, last: Int) {
  require are_steps_before(samples, scale, samples.size, steps)
  require first < last, is_departure(samples, first), is_arrival(samples, last)

  spec start = steps_between(steps, first, last).0
  spec end = steps_between(steps, first, last).1
  claim 0 <= start < end <= steps.size
    and steps[start].first == first
    and steps[end - 1].last == last

  all_in_order(steps, samples, scale)
}

proof fn answer_is_best_left(
  ride: RideSearch,
  min_width: F64,
  picks: [Stretch],
  given_picks: [RideStretch],
  found: Stretch?,
  answer: RideStretch?,
) {
  require rules.is_best_left(
    ride.items,
    whole(min_width, ride.scale),
    ride.whole_options,
    picks,
    found,
  )
  require ride.options_match(), ride.are_in_samples(picks, given_picks)
  require if found is some(best) {
    answer is some(given) and is_in_samples(best, ride.steps, ride.samples, given)
  } else {
    answer is none
  }

  claim ride.is_next(min_width, given_picks, answer)

  RideSearch { samples, scale, options, steps, items, .. } = ride
  if found is some(best) and answer is some(given) {
    totals_match(steps, items, samples, scale, best.start, best.end)
    permitted_match(ride, min_width, best.start, best.end)
  }

  prove every last in 0..samples.size {
    every first in 0..last {
      if is_permitted(samples, scale, min_width, options, first, last)
          and misses_all(given_picks, first, last) {
        answer is some(given) and is_as_good(samples, scale, options.goal, given, first, last)
      }
    }
  } by {
    stretches_are_steps(steps, samples, scale, first, last)
    (start, end) = steps_between(steps, first, last)
    permitted_match(ride, min_width, start, end)
    misses_match(ride, picks, given_picks, start, end)
    if found is some(best) and answer is some(given) {
      as_good_match(ride, best, given, start, end)
    }
  }
}

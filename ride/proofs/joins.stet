// Carries what joining proves about items over to the caller's samples.

part of ride_search

// The steps `start..end` lie between two picks, and there may be none.
proof fn gaps_match(ride: RideSearch, start: Int, end: Int) {
  require 0 < start <= end < ride.steps.size
  claim width_of(ride.items, start, end)
    == width_between(ride.samples, ride.scale, ride.steps[start - 1].last, ride.steps[end].first)

  if start < end {
    totals_match(ride.steps, ride.items, ride.samples, ride.scale, start, end)
  }
}

// A stretch that has a pick in it is wide enough, since the pick is.
proof fn holding_a_pick_is_wide_enough(
  ride: RideSearch,
  min_width: F64,
  pick: Stretch,
  start: Int,
  end: Int,
) {
  require rules.is_sound(ride.items, whole(min_width, ride.scale), ride.whole_options, pick)
  require ride.options_match(), 0 <= start <= pick.start, pick.end <= end <= ride.steps.size
  claim rules.is_permitted(ride.items, 0, ride.whole_options, start, end)
    == ride.permits(min_width, start, end)

  totals_match(ride.steps, ride.items, ride.samples, ride.scale, start, end)
  totals_match(ride.steps, ride.items, ride.samples, ride.scale, pick.start, pick.end)
  permitted_match(ride, min_width, start, end)
}

proof fn picks_are_joined(
  ride: RideSearch,
  min_width: F64,
  distance: F64,
  picks: [Stretch],
  given_picks: [RideStretch],
  joined: [Stretch],
  answers: [RideStretch],
) {
  require ride.options_match()
  require every pick in picks {
    rules.is_sound(ride.items, whole(min_width, ride.scale), ride.whole_options, pick)
  }

  require joins.are_joined(
    ride.items,
    ride.whole_options,
    picks,
    whole(distance, ride.scale),
    joined,
  )
  require ride.are_in_samples(picks, given_picks), ride.are_in_samples(joined, answers)
  claim are_joined(
    ride.samples, ride.scale, min_width, distance, ride.options, given_picks, answers,
  )

  RideSearch { samples, scale, options, steps, items, .. } = ride
  all_in_order(steps, samples, scale)
  prove are_in_ride_order(answers)
  prove are_made_of(given_picks, answers)
  prove every at, answer in answers {
    is_true_of(samples, scale, answer)
      and is_permitted(samples, scale, min_width, options, answer.first, answer.last)
  } by {
    // The stretch holds the pick that it begins with.
    stretch = joined[at]
    pick = picks[picks.find_where(it => it.start == stretch.start) else 0]
    totals_match(steps, items, samples, scale, stretch.start, stretch.end)
    holding_a_pick_is_wide_enough(ride, min_width, pick, stretch.start, stretch.end)
  }

  prove every at, answer in answers {
    every one, pick in given_picks {
      every other, next in given_picks {
        if is_inside(pick, answer) and follows(given_picks, pick, next) {
          is_inside(next, answer)
            == (width_between(samples, scale, pick.last, next.first) <= whole(distance, scale)
              and is_permitted(samples, scale, min_width, options, answer.first, next.last))
        }
      }
    }
  } by {
    prove joins.is_inside(picks[one], joined[at]) and picks[one].end <= picks[other].start
    prove rules.misses_all(picks, picks[one].end, picks[other].start)
    prove is_inside(next, answer) == joins.is_inside(picks[other], joined[at])
    gaps_match(ride, picks[one].end, picks[other].start)
    holding_a_pick_is_wide_enough(ride, min_width, picks[other], joined[at].start, picks[other].end)
  }
}

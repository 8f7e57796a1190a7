// Checks a ride and its limits, searches its steps as items, and answers in terms of its samples.

import ../ride_rules {
  amount_between, are_in_ride_order, are_joined, are_made_of, fits_scale, follows, is_arrival,
  is_as_good, is_best_left, is_departure, is_dropout, is_first_problem, is_inside, is_permitted,
  is_true_of, is_valid_input, is_valid_recording, misses_all, whole, width_between,
}
import ../rules { amount_of, are_valid, totals_fit, width_of }
import ../scaling { scaled }
import ../search/input { Item, Options, Sample }
import ../search/item_search { ItemSearch }
import ../search/joins
import ../search/stretch { Stretch }
import ./answer { RideStretch, in_samples, is_in_samples }
import ./dropouts { is_step_too_long }
import ./limits { are_options_for, min_width_in_units, options_for }
import ./request { RideOptions, RideProblem }
import ./steps { Step, are_items_of, are_steps_before, is_path, items_of, steps_of }

part proofs/ride_search, proofs/joins

pub type RideSearch {
  // Valid input, as the caller gave it.
  pub readonly samples: [Sample],
  pub readonly scale: F64,
  pub readonly min_widths: [F64],
  pub readonly options: read RideOptions,
  // The same in whole units. Item i is made from step i.
  steps: List<Step>,
  items: List<Item>,
  whole_mins: List<Int>,
  whole_options: Options,
}
  claim were_read_from(@steps, @items, @samples, @scale)
  claim rules.is_valid_input(@items, @whole_options)
  claim @whole_mins.size == @min_widths.size
    and every at, min_width in @min_widths { @whole_mins[at] == whole(min_width, @scale) }

// Every search of a ride is checked here, so they all name the same first problem.
pub fn RideSearch.new(
  samples: [Sample],
  scale: F64,
  min_widths: [F64],
  options: RideOptions,
) -> RideSearch fails RideProblem {
  spec widths_fit = every min_width in min_widths { fits_scale(min_width, scale) }
  claim succeeds == is_valid_input(samples, scale, widths_fit, options)
  claim if fails problem {
    is_first_problem(samples, scale, widths_fit, options, problem)
  }

  claim if succeeds {
    identical(result.samples, samples)
      and identical(result.scale, scale)
      and identical(result.min_widths, min_widths)
      and identical(result.options, options)
      and result.options_match()
  }

  steps = steps_of(samples, scale)
  whole_mins = min_widths.map(min_width => min_width_in_units(min_width, scale))
  whole_options = options_for(steps, samples, options, scale)
  items = items_of(steps)
  proof items_are_valid(steps, items, samples, scale)
  RideSearch { samples, scale, min_widths, options, steps, items, whole_mins, whole_options }
}

pub fn RideSearch.best(self) -> RideStretch? {
  proved require @min_widths.size == 1
  claim if @options_match() { @is_next(@min_widths[0], [], result) }

  found = @item_search().best(@whole_mins[0])
  answer = found.map(it => in_samples(it, @steps, @samples, @scale))
  proof if @options_match() {
    answer_is_best_left(self, @min_widths[0], [], [], found, answer)
  }

  answer
}

pub fn RideSearch.best_for_each(self) -> List<RideStretch?> {
  claim result.size == @min_widths.size
  claim if @options_match() {
    every at, min_width in @min_widths { @is_next(min_width, [], result[at]) }
  }

  found = @item_search().best_for_each(@whole_mins)
  answers = found.map(answer => answer.map(it => in_samples(it, @steps, @samples, @scale)))
  proof if @options_match() {
    prove every at, min_width in @min_widths { @is_next(min_width, [], answers[at]) } by {
      answer_is_best_left(self, min_width, [], [], found[at], answers[at])
    }
  }

  answers
}

pub fn RideSearch.top(self, count: Int) -> List<RideStretch> {
  proved require @min_widths.size == 1
  claim @are_in_samples(@picks(count), result) and result.size <= max(count, 0)
  claim if @options_match() {
    (every at, pick in result { @is_next(@min_widths[0], result[..at], pick) })
      and (result.size >= count or @is_next(@min_widths[0], result, none))
  }

  found = @picks(count)
  answers = found.map(it => in_samples(it, @steps, @samples, @scale))
  proof if @options_match() {
    prove every at, pick in answers { @is_next(@min_widths[0], answers[..at], pick) } by {
      answer_is_best_left(self, @min_widths[0], found[..at], answers[..at], found[at], pick)
    }

    if answers.size < count {
      answer_is_best_left(self, @min_widths[0], found, answers, none, none)
    }
  }

  answers
}

pub fn RideSearch.joined_top(self, count: Int, distance: F64) -> List<RideStretch>
    fails RideProblem {
  proved require @min_widths.size == 1
  claim succeeds == fits_scale(distance, @scale)
  claim if fails problem { problem is :joining_distance_out_of_range }
  claim if succeeds and @options_match() {
    are_joined(@samples, @scale, @min_widths[0], distance, @options, @top(count), result)
  }

  whole_distance = scaled(distance, @scale) else fail :joining_distance_out_of_range
  found = @picks(count)
  joined = joins.join(@items, @whole_options, found, whole_distance)
  answers = joined.map(it => in_samples(it, @steps, @samples, @scale))
  proof if @options_match() {
    picks_are_joined(self, @min_widths[0], distance, found, @top(count), joined, answers)
  }

  answers
}

// The picks as stretches of the items, which is how they're joined.
fn RideSearch.picks(self, count: Int) -> List<Stretch> {
  proved require @min_widths.size == 1

  @item_search().top(@whole_mins[0], count)
}

fn RideSearch.item_search(self) -> ItemSearch {
  ItemSearch(@items, @whole_options) catch _ { panic("a ride's items are valid") }
}

// The whole options limit a search just as the caller asked, which `new` ensures. This reaches
// `scaled_exactly`, so as a claim on the type it would make every proof assume that that returns.
pub spec fn RideSearch.options_match(self) -> Bool {
  are_options_for(@steps, @samples, @options, @scale, @whole_options)
}

// The answer is the best stretch that the picks have left, or none if they've left none.
pub spec fn RideSearch.is_next(
  self,
  min_width: F64,
  picks: [RideStretch],
  answer: RideStretch?,
) -> Bool {
  is_best_left(@samples, @scale, min_width, @options, picks, answer)
}

# densest

This Stet package finds the steepest climb in a recorded ride. You give it samples of distance and
height, and the least length that counts, such as two miles. It returns the stretch with the best
average among those that are long enough. The samples may be unevenly spaced, and the recording may
have stops and gaps.

It can also find descents, list further climbs, and search any other series that has an amount over
a width, such as a meter's readings over time. The search is proved to give what a check of every
permitted stretch would, once your numbers are rounded to a scale that you choose.
[What's proved](#whats-proved) and [What's only tested](#whats-only-tested) say just how far that
goes.

## Finding the steepest climb

Add the package to your project with `stet add PATH_TO_THIS_FOLDER local/densest`. Then put this in
src/main.stet, and run it with `stet run`:

```stet
import local/densest { RideOptions, Sample }

// The search counts in millionths of a mile, and of a foot.
const scale = 1_000_000.0

fn main() {
  // Miles and feet. The altimeter drifts by 96 feet during a stop at mile 2.
  ride = [
    Sample { position: 0.0, level: 104.0 },
    Sample { position: 1.0, level: 134.0 },
    Sample { position: 2.0, level: 194.0 },
    Sample { position: 2.0, level: 290.0 },
    Sample { position: 3.0, level: 370.0 },
    Sample { position: 4.5, level: 430.0 },
  ]

  if densest.best_in_ride(ride, scale, min_width: 2.0) is some(climb) {
    Console.print("{climb.amount} ft in {climb.width} miles, samples {climb.first} to {climb.last}")
  }

  // Now there's a junction at the stop, and we want up to five separate climbs.
  options = RideOptions { barriers: [:point(2.0)] }
  for pick in densest.top_in_ride(ride, scale, min_width: 2.0, count: 5, options: options) {
    Console.print("{pick.average()} ft a mile, from mile {pick.from} to {pick.to}")
  }
}
```

It prints:

```text
140 ft in 2 miles, samples 1 to 4
56 ft a mile, from mile 2 to 4.5
45 ft a mile, from mile 0 to 2
```

A *step* joins two neighboring samples, and a *stretch* is a run of consecutive whole steps. Its
*width* is how far its position moves, and is always positive. Its *amount* is its change of level,
and its average is the amount for each unit of width. Limits and answers are in the samples' own
units.

### Choosing a scale

The search compares whole numbers, so that it can be exact. It gets them by multiplying your
positions, levels and limits by `scale`, and rounding. So one *scaled unit* is 1 / `scale` of your
own unit. Choose a scale that keeps the digits that matter. For miles and feet, 1,000,000 does well.

- **The shortest move between two samples should be many scaled units.** If a sample has moved but
  rounds to the same position as the one before, the ride is refused with `:scale_too_coarse`. A
  slow ride that's sampled each second may have positions of 0, 0.0008, 0.0016 and 0.0024 miles. A
  scale of 1000 refuses that at sample 3, and at 1,000,000 each step is 800 units wide.
- **The smallest change of level that matters should be many units too.** Positions and levels share
  the scale. Levels that are rounded too much aren't refused, and can change which stretch is best.
- **Each scaled number and total has to fit in an Int,** which holds up to about 9.2 × 10^18. At
  1,000,000, that allows numbers and totals of up to about 9 × 10^12.

[The fine points of rounding](#the-fine-points-of-rounding) has the exact rules.

## Searching a ride

| Call | What it returns | Time for n samples |
|-|-|-|
| `best_in_ride(samples, scale, min_width, options)` | The best stretch, or none if no stretch is permitted | O(n) |
| `top_in_ride(samples, scale, min_width, count, options)` | Up to `count` stretches, or *picks*, each the best that shares no step with an earlier one | O(n log n), for any count |
| `joined_top_in_ride(samples, scale, min_width, count, joining_distance, options)` | The picks of `top_in_ride`, [joined](#joining-picks), in the order that they were ridden | O(n log n), for any count |
| `best_for_each_in_ride(samples, scale, min_widths, options)` | What `best_in_ride` gives for each minimum width, in the order given | At most O(n) for each |

A stretch may be exactly as wide as the minimum or the maximum. A tie goes to the stretch that
starts first, and then to the shorter one.

Each answer is a `RideStretch`. It runs from sample `first` to sample `last`, whose positions as
given are `from` and `to`. Its `amount`, `width` and `average()` are in the samples' units. They're
the nearest floats to what its exact totals give, and those are `whole_amount` and `whole_width`, in
scaled units.

The options can be left out:

| `RideOptions` | Default | Meaning |
|-|-|-|
| `goal` | `:highest` | It says whether the `:highest` or the `:lowest` average is best. |
| `max_width` | none | No stretch is wider than this. |
| `longest_step` | none | A step whose own width is more than this, once both are rounded, is a *dropout*, and is in no stretch. A step across missing samples counts at its full width. |
| `barriers` | `[]` | No stretch has a `:point(at)` strictly inside it, or overlaps a `:range(from, to)`. It may begin or end at a point or an edge. Barriers may overlap, come in any order, and lie outside the recording. |

### Stops and missing samples

A sample whose position or level is NaN is *missing*, and is passed over. The rest keep their
indexes.

Neighboring samples whose positions are equal, as given, make a *stop*. A stretch may run through
one, and a change of level there is *drift*, which counts in no stretch. A stretch that begins at a
stop names its last sample, and one that ends there names its first. A recording that never moves is
valid, and has no stretch.

Drift is left out only between samples that aren't missing and have exactly the same position. Any
other change of level counts, since a true climb could give the same samples. So drift comes back as
a climb or a descent in two ways:

- The level is missing at either end of a stop. That sample is passed over, and the drift next to it
  counts in the step that arrives at the stop, or the one that leaves.
- The position creeps during a stop, even by 0.001. That's a step like any other.

A barrier can rule out a step that you don't trust. Give a `:range` from the step's first position
to its last, such as `:range(1.0, 1.001)`.

### Joining picks

A long climb often fills several picks, which touch or have a short dip between them.
`joined_top_in_ride` gives it back as one stretch:

```stet
import local/densest { Sample }

fn main() {
  // Miles and feet. The first climb has a dip of half a mile.
  ride = [
    Sample { position: 0.0, level: 100.0 },
    Sample { position: 1.0, level: 160.0 },
    Sample { position: 2.0, level: 240.0 },
    Sample { position: 2.5, level: 230.0 },
    Sample { position: 3.5, level: 280.0 },
    Sample { position: 5.0, level: 190.0 },
    Sample { position: 6.0, level: 290.0 },
  ]

  climbs = densest.joined_top_in_ride(
    ride, scale: 1_000_000.0, min_width: 1.0, count: 4, joining_distance: 0.5,
  )
  for climb in climbs { Console.print("{climb.amount} ft, from mile {climb.from} to {climb.to}") }
}
```

It prints:

```text
180 ft, from mile 0 to 3.5
100 ft, from mile 5 to 6
```

- The picks are those of `top_in_ride`, so `count` limits them before any are joined.
- Going along the ride, a pick is joined to the stretch before it if it begins no more than
  `joining_distance` after that ends. So several picks may become one.
- The distance is in the samples' units, and is scaled and rounded like any width. If that gives 0,
  only picks that touch are joined, even at a stop. If it gives less, none are.
- A joined stretch keeps to your options, like any other. If joining a pick would take it across a
  barrier or a dropout, or past `max_width`, that pick starts a new stretch, even if the two touch.
- A joined stretch runs from the first sample of its first pick to the last sample of its last, and
  its totals include the steps between them. A pick that joins no other comes back unchanged.
- The distance limits a dip's width and not its depth, so a joined climb may descend overall.

### When a ride is refused

A call fails with a `RideProblem`, which names the first thing that's wrong, in this order:

1. The scale isn't positive and finite.
2. A sample is at fault, and the first is named by its index in your list. It's infinite or too
   large for the scale; or its position falls; or it has moved but rounds to the same position, so
   the scale is too coarse; or it ends a run of steps whose total is beyond ±(2^63 - 1).
3. A minimum width, then the maximum, and then the longest step, isn't finite or is too large for
   the scale.
4. A barrier is at fault, and the first is named by its index in your list. It isn't finite or is
   too large for the scale, or it's a range that ends before it begins.
5. The joining distance isn't finite or is too large for the scale.

## Searching items

If your data is already in whole numbers, you can search it as a list of items, with no scale and no
rounding:

```stet
import local/densest { Item, Options }

fn main() {
  // Meters climbed, and meters ridden.
  legs = [
    Item { amount: 10, width: 900 },
    Item { amount: 120, width: 1500 },
    Item { amount: 5, width: 400 },
    Item { amount: 150, width: 1600 },
    Item { amount: -90, width: 2000 },
  ]

  if densest.best(legs, min_width: 3219) is some(climb) {
    Console.print("{climb.amount} m up in {climb.width} m, on legs {climb.start}..{climb.end}")
  }

  // The lowest averages, of stretches that don't cross from leg 2 to leg 3.
  options = Options { goal: :lowest, max_width: 2500, barriers: [:before(3)] }
  for pick in densest.top(legs, min_width: 2000, count: 5, options: options) {
    Console.print(pick.average().to_fixed(3))
  }
}
```

It prints:

```text
275 m up in 3500 m, on legs 1..4
-0.045
0.054
```

| Call | What it returns | Time for n items |
|-|-|-|
| `best(items, min_width, options)` | The best stretch, or none if no stretch is permitted | O(n) |
| `top(items, min_width, count, options)` | Up to `count` stretches, each the best that shares no item with an earlier one | O(n log n), for any count |
| `best_for_each(items, min_widths, options)` | What `best` gives for each minimum width, in the order given | At most O(n) for each |
| `items_between(samples, scale)` | An item for each two neighboring samples, once those are scaled and rounded | O(n) |

An `Item` has a whole `amount` and a positive whole `width`. The amount is a total, such as the
height gained. If you have a rate, multiply it by the width.

A `Stretch` is the items `start..end`, without `end`, and their total `amount` and `width`. It's
made of whole items, and has at least one. Its `average()` is the nearest float, and
`a.is_denser_than(b)` compares exactly. Width limits and ties go as they do for a ride.

The options can be left out here too:

| `Options` | Default | Meaning |
|-|-|-|
| `goal` | `:highest` | It says whether the `:highest` or the `:lowest` average is best. |
| `max_width` | none | No stretch is wider than this. |
| `barriers` | `[]` | `:before(i)` stands between items i - 1 and i. `:item(i)` keeps item i out of every stretch. |

A search fails with a `Problem` if a width isn't positive, a barrier is outside the items, or any
run of items has a total beyond ±(2^63 - 1). It names the first item at fault, and its width before
a total that ends with it. If the items are valid, it names the first barrier in the list that's
outside them.

### Making items from samples

The items that `items_between` makes are in scaled units, so multiply your width limits by `scale`
too. With samples in miles and a scale of 1,000,000, two miles is a `min_width` of 2,000,000.
demo/main.stet is a longer example that works this way. Build it with
`stet build demo/main.stet -o tmp/demo`, and run `tmp/demo`.

`items_between` fails with a `Problem` if the scale isn't positive and finite, or if a sample isn't
finite or is too large. It also refuses the widths and totals that a search would. So its rounded
positions have to rise, and it refuses a stop. To allow stops, search the ride itself. It names the
scale first, and then reads the samples in order. It checks each sample, and then the width and the
totals of the item that ends there.

## How long a call takes

Add the time to sort the barriers and the minimum widths to the times in the tables above. These
figures are from test/large.stet:

- On a million samples, with or without many stops and barriers, `best_in_ride` took under 0.2 s,
  and `top_in_ride` about 1.5 s at most to pick until nothing was left. Joining the picks added
  about 0.1 s at most.
- On a million items, `best` took under 0.1 s, and `top` took at most 1.3 s to pick until nothing
  was left.

Asking `best_for_each` or `best_for_each_in_ride` for every width can take quadratic time, such as 5
s for 36,000 items.

## The fine points of rounding

Each position, level and width that you give is multiplied by `scale`, and rounded to the nearest
whole number. A half goes away from 0. Whole samples at a whole scale lose nothing. Most decimals
aren't exact as floats, so 0.145 at a scale of 100 is just under 14.5.

**The search is exact for the rounded numbers, and not for the ones that you gave.** Rounding may
reorder two stretches, or put one on the other side of a width limit, a barrier, the longest step or
the joining distance.

- A stretch's width is the difference between its rounded ends, and so is a gap between picks.
  Either can be off by a scaled unit, depending on where it lies. If an exact fit matters, leave a
  scaled unit of slack in the minimum and maximum widths, and in the joining distance.
- A dropout is judged by the step's own width instead. That's the exact difference between its two
  positions as given, which is then scaled and rounded like any width, and counts as at least one
  scaled unit. So steps of the same width are treated alike, wherever they lie. One that's no wider
  than `longest_step` is never a dropout, unless that limit rounds to 0 or less.
- Positions such as i / 3 aren't exact as floats, so their steps differ in the last digits. A very
  fine scale can show that, and so can a longest step that's just under a half once it's scaled.
- Samples are rounded, and not their differences, so errors don't add up along a stretch, except at
  stops. A stop's first and last levels are rounded like any others, so each stop that drifts can
  add up to one scaled unit to the error in a stretch's amount.

## What's proved

The claims are in densest.stet and proved.stet, and they hold for every input. For a ride, they're
about the samples and limits once those are rounded, and a stretch's totals here are its
`whole_amount` and `whole_width`.

These hold for all eight calls:

- A call fails exactly when its input has one of the problems above, and names the first of them,
  with the right index.
- A call always ends and never panics, given enough memory.

These hold for the searches of items and of rides alike:

- `best` and `best_in_ride` return what a check of every permitted stretch would give, with averages
  compared exactly and ties settled as above. They return none only if nothing is permitted. The
  same goes for each answer of `best_for_each` and `best_for_each_in_ride`.
- Each pick of `top` and `top_in_ride` is the best that shares no item or step with an earlier one.
  They return no more than `count`, and fewer only if nothing is left.
- No stretch, joined or not, crosses a barrier or a dropout, or breaks the width limits.
- A stretch has the true totals of all its items or steps, including any between joined picks.
- Raising the minimum width never improves the best average.

These also hold for all four searches of a ride:

- A stretch's `from` and `to` are its end samples' positions, unrounded. One that begins at a stop
  names its last sample, and one that ends there names its first.
- A stretch's totals leave out any change of level between neighboring samples that aren't missing
  and have exactly the same position, and no other.

These hold for `joined_top_in_ride`:

- Each pick of `top_in_ride` lies inside exactly one stretch. The stretches are in the order that
  they were ridden, share no step, and each begins and ends where a pick does.
- A pick is joined to the stretch before it exactly when it's within the joining distance, and the
  joined stretch keeps to the options.

These hold for dropouts, wherever a step's width is exactly a float. It always is, unless the step
crosses position 0 or one of its ends is over twice the other:

- A step is a dropout exactly when its own width is more than the longest step, as described above.
- Two steps of the same width are treated alike, wherever they lie.
- A step that's no wider than the longest is never a dropout, if that limit rounds to more than 0
  and is under 2^52 once it's scaled.

These hold for `items_between`:

- There's one item for each two neighboring samples, and it's the change between their rounded
  values.
- Rounding errors don't add up. A stretch's totals are the change between the rounded samples at its
  two ends.
- The items that it returns are valid for any search.

Rounding itself is proved only in part:

- A number that's at most 10^12 once it's scaled moves by at most 0.501 of a scaled unit.
- Rounding never swaps the order of two numbers, if both are under 2^52 once they're scaled.

The claims mean what rules.stet, sample_rules.stet and ride_rules.stet define, and a mistake in a
definition would get past them. So the tests also compare all eight calls with slow, plain versions
in tests/model.tests and tests/ride_model.tests.

## What's only tested

- The rounding of numbers above 10^12 once they're scaled, and which way a half goes, are tested
  against exact arithmetic.
- From 2^52 scaled units up, it's only tested that rounding keeps numbers in order. That order is
  why raising a ride's minimum never helps, why a range that's in order is never refused as
  backward, and why a step that's no wider than the longest isn't a dropout.
- Where no float holds a step's width, the searches are proved to go by the width that the code
  works out. That it's the right one is tested against exact fractions.
- The floats in an answer are tested: what `average()` returns, that a denser stretch never has a
  lower one, and that a `RideStretch`'s `amount` and `width` are its whole totals divided by the
  scale.
- Tests check that repeating a sample of a ride, or inserting a missing one, changes nothing but the
  indexes.
- The options' defaults are tested, and so is the wording of each `Problem` and `RideProblem`.
- For the running times, test/growth.sh counts each call's work at two sizes, and fails if it grows
  much faster than the tables say. test/large.stet runs each call on a million items or samples.
- test/added.sh checks that the package works once another project has added it, and that the
  examples above print what they say.
- test/released.sh checks that a program under `must not panic` can be released, whichever calls it
  makes. Such a release proves again that they can't panic.

`stet prove --thorough` checks the proofs, and `stet test --thorough --scripts` runs all the tests.

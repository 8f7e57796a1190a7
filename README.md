# densest

A Stet package that finds the consecutive stretch of items with the highest or lowest average, among
those of at least a given width. Items can have unequal widths, as when a cyclist wants the steepest
climb of at least two miles, from samples taken at uneven distances.

Add it to your project with `stet add PATH_TO_THIS_FOLDER local/densest`, and then:

```stet
import local/densest { Item, Options }

fn main() {
  // Meters climbed, and meters ridden.
  legs = [
    Item { amount: 10, width: 900 },
    Item { amount: 120, width: 1500 },
    Item { amount: 5, width: 400 },
    Item { amount: 150, width: 1600 },
    Item { amount: -90, width: 2000 },
  ]

  if densest.best(legs, min_width: 3219) is some(climb) {
    Console.print("{climb.amount} m up in {climb.width} m, on legs {climb.start}..{climb.end}")
  }

  // The lowest averages, of stretches that don't cross from leg 2 to leg 3.
  options = Options { goal: :lowest, max_width: 2500, barriers: [:before(3)] }
  for pick in densest.top(legs, min_width: 2000, count: 5, options: options) {
    Console.print(pick.average().to_fixed(3))
  }
}
```

It prints:

```text
275 m up in 3500 m, on legs 1..4
-0.045
0.054
```

demo/main.stet is a longer example, which starts from fractional samples. Build it with
`stet build demo/main.stet -o tmp/demo`, and run `tmp/demo`. If your samples have stops or gaps, see
[Searching a ride](#searching-a-ride).

## Calls

| Call | What it returns | Time for n items |
|-|-|-|
| `best(items, min_width, options)` | The best stretch, or none if no stretch is permitted | O(n) |
| `top(items, min_width, count, options)` | Up to `count` stretches, each the best that shares no item with an earlier one | O(n log n), for any count |
| `best_for_each(items, min_widths, options)` | What `best` gives for each minimum width, in the order given | At most O(n) for each |
| `items_between(samples, scale)` | Items made from fractional `Sample { position, level }` values, which are multiplied by `scale` and rounded | O(n) |

Add the time to sort the barriers and the minimum widths. On a million items, `best` took under
0.1 s, and `top` took at most 1.3 s to pick until nothing was left. test/large.stet has those runs.
Asking `best_for_each` for every width can take quadratic time, such as 5 s for 36,000 items.

- An `Item` has a whole `amount` and a positive whole `width`. The amount is a total, such as the
  height gained. If you have a rate, multiply it by the width.
- A `Stretch` is the items `start..end`, without `end`, and their total `amount` and `width`. Its
  `average()` is the nearest float, and `a.is_denser_than(b)` compares exactly.
- `items_between` multiplies each position and level by `scale`, and rounds to the nearest whole
  number. A half goes away from 0. Whole samples at a whole scale lose nothing. Most decimals
  aren't exact as floats, so 0.145 at a scale of 100 is just under 14.5.
- The items that it makes are in scaled units, so multiply your width limits by `scale` too. With
  samples in miles and a scale of 1000, two miles is a `min_width` of 2000.
- A stretch is made of whole items, and at least one. It may be exactly as wide as either limit.
- A tie goes to the stretch that starts first, and then to the shorter one.

The options can be left out:

| Option | Default | Meaning |
|-|-|-|
| `goal` | `:highest` | Whether the `:highest` or the `:lowest` average is best |
| `max_width` | none | The most that a stretch's width may be |
| `barriers` | `[]` | `:before(i)` stands between items i - 1 and i. `:item(i)` keeps item i out of every stretch |

A call fails with a `Problem` if a width isn't positive, a barrier is outside the items, or any run
of items has a total beyond ±(2^63 - 1). `items_between` also fails on a scale that isn't positive
and finite, and on a sample that isn't finite or is too large. Its rounded positions have to rise,
so it refuses a stop. To allow stops, search the ride itself, as below.

If several things are wrong, a search names the first item at fault, and its width before a total
that ends with it. If the items are valid, it names the first barrier in the list that's outside
them. `items_between` names the scale first, and then reads the samples in order. It checks each
sample, and then the width and the totals of the item that ends there.

## Searching a ride

You can also search samples as they were recorded, with limits and answers in their own units:

```stet
import local/densest { RideOptions, Sample }

fn main() {
  // Miles and feet. The altimeter drifts by 96 feet during a stop at mile 2.
  ride = [
    Sample { position: 0.0, level: 104.0 },
    Sample { position: 1.0, level: 134.0 },
    Sample { position: 2.0, level: 194.0 },
    Sample { position: 2.0, level: 290.0 },
    Sample { position: 3.0, level: 370.0 },
    Sample { position: 4.5, level: 430.0 },
  ]

  if densest.best_in_ride(ride, scale: 1000.0, min_width: 2.0) is some(climb) {
    Console.print("{climb.amount} ft in {climb.width} miles, samples {climb.first} to {climb.last}")
  }

  // Now there's a junction at the stop.
  options = RideOptions { barriers: [:point(2.0)] }
  for pick in densest.top_in_ride(ride, scale: 1000.0, min_width: 2.0, count: 5, options: options) {
    Console.print("{pick.average()} ft a mile, from mile {pick.from} to {pick.to}")
  }
}
```

It prints:

```text
140 ft in 2 miles, samples 1 to 4
56 ft a mile, from mile 2 to 4.5
45 ft a mile, from mile 0 to 2
```

| Call | What it returns | Time for n samples |
|-|-|-|
| `best_in_ride(samples, scale, min_width, options)` | The best stretch, or none if no stretch is permitted | O(n) |
| `top_in_ride(samples, scale, min_width, count, options)` | Up to `count` stretches, each the best that shares no step with an earlier one | O(n log n), for any count |
| `joined_top_in_ride(samples, scale, min_width, count, joining_distance, options)` | The picks of `top_in_ride`, [joined](#joining-picks), in the order that they were ridden | O(n log n), for any count |
| `best_for_each_in_ride(samples, scale, min_widths, options)` | What `best_in_ride` gives for each minimum width, in the order given | At most O(n) for each |

Add the time to sort the barriers and the minimum widths. On a million samples, with or without many
stops and barriers, `best_in_ride` took under 0.2 s, and `top_in_ride` about 1.5 s at most to pick
until nothing was left. Joining the picks added about 0.1 s at most.

- A step joins two neighboring samples. A stretch is consecutive whole steps, and has positive
  width. Ties go as they do for items.
- Each width and position that you give is scaled and rounded as `items_between` rounds a sample,
  and the search compares those whole numbers exactly.
- A stretch's width is the difference between its rounded ends, and so is a gap between picks.
  Either can be off by a scaled unit, depending on where it lies. If an exact fit matters, leave a
  scaled unit of slack in the minimum and maximum widths, and in the joining distance.
- A dropout is judged by the step's own width instead. That's the exact difference between its two
  positions as given, which is then scaled and rounded like any width, and counts as at least one
  scaled unit. So steps of the same width are treated alike, wherever they lie. One that's no wider
  than `longest_step` is never a dropout, unless that limit rounds to 0 or less.
- Positions such as i / 3 aren't exact as floats, so their steps differ in the last digits. A very
  fine scale can show that, and so can a longest step that's just under a half once it's scaled.
- A sample whose position or level is NaN is missing, and is passed over. The rest keep their indexes.
- Neighboring samples whose positions are equal, as given, make a stop. A stretch may run through
  one, and a change of level there is drift, which counts in no stretch. A stretch that begins at a
  stop names its last sample, and one that ends there names its first.
- Drift is left out only between samples that aren't missing and have exactly the same position. Any
  other change of level counts, since a true climb could give the same samples. So drift comes back
  as a climb or a descent in two ways:
  - The level is missing at either end of a stop. That sample is passed over, and the drift next to
    it counts in the step that arrives at the stop, or the one that leaves.
  - The position creeps during a stop, even by 0.001. That's a step like any other.
- A barrier can rule out a step that you don't trust. Give a `:range` from the step's first position
  to its last, such as `:range(1.0, 1.001)`.
- A stop's first and last levels are rounded like any others, so each stop that drifts can add up to
  one scaled unit to the rounding error in a stretch's amount.
- A `RideStretch` runs from sample `first` to sample `last`, whose positions as given are `from` and
  `to`. Its `amount`, `width` and `average()` are in the samples' units. They're the nearest floats
  to what its exact totals give, and those are `whole_amount` and `whole_width`, in scaled units.

| `RideOptions` | Default | Meaning |
|-|-|-|
| `goal` | `:highest` | Whether the `:highest` or the `:lowest` average is best |
| `max_width` | none | The most that a stretch's width may be |
| `longest_step` | none | A step whose own width is more than this, once both are rounded, is a dropout, and is in no stretch. One across missing samples counts at its full width |
| `barriers` | `[]` | No stretch has a `:point(at)` strictly inside it, or overlaps a `:range(from, to)`. It may begin or end at a point or an edge. Barriers may overlap, come in any order, and lie outside the recording |

A call fails with a `RideProblem`, which names the first thing that's wrong, in this order:

1. The scale isn't positive and finite.
2. A sample is at fault, and the first is named by its index in your list. It's infinite or too large
   for the scale; or its position falls; or it has moved but rounds to the same position, so the
   scale is too coarse; or it ends a run of steps whose total is beyond ±(2^63 - 1).
3. A minimum width, then the maximum, and then the longest step, isn't finite or is too large for
   the scale.
4. A barrier is at fault, and the first is named by its index in your list. It isn't finite or is too
   large for the scale, or it's a range that ends before it begins.
5. The joining distance isn't finite or is too large for the scale.

A recording that never moves is valid, and has no stretch.

### Joining picks

A long climb often fills several picks, which touch or have a short dip between them.
`joined_top_in_ride` gives it back as one stretch:

```stet
import local/densest { Sample }

fn main() {
  // Miles and feet. The first climb has a dip of half a mile.
  ride = [
    Sample { position: 0.0, level: 100.0 },
    Sample { position: 1.0, level: 160.0 },
    Sample { position: 2.0, level: 240.0 },
    Sample { position: 2.5, level: 230.0 },
    Sample { position: 3.5, level: 280.0 },
    Sample { position: 5.0, level: 190.0 },
    Sample { position: 6.0, level: 290.0 },
  ]

  climbs = densest.joined_top_in_ride(
    ride, scale: 1000.0, min_width: 1.0, count: 4, joining_distance: 0.5,
  )
  for climb in climbs { Console.print("{climb.amount} ft, from mile {climb.from} to {climb.to}") }
}
```

It prints:

```text
180 ft, from mile 0 to 3.5
100 ft, from mile 5 to 6
```

- The picks are those of `top_in_ride`, so `count` limits them before any are joined.
- Going along the ride, a pick is joined to the stretch before it if it begins no more than
  `joining_distance` after that ends. So several picks may become one.
- A joined stretch keeps to your options, like any other. If joining a pick would take it across a
  barrier or a dropout, or past `max_width`, that pick starts a new stretch, even if the two touch.
- A joined stretch runs from the first sample of its first pick to the last sample of its last, and
  its totals include the steps between them. A pick that joins no other comes back unchanged.
- The distance limits a dip's width and not its depth, so a joined climb may descend overall.
- The distance is in the samples' units, and is scaled and rounded like any width. If that gives 0,
  only picks that touch are joined, even at a stop. If it gives less, none are.

## What's proved

The claims are in densest.stet and proved.stet. These hold for every input to `best`, `top` and
`best_for_each`:

- `best`, and each answer of `best_for_each`, is what a check of every permitted stretch would give,
  with averages compared exactly and ties settled as above. It's none only if nothing is permitted.
- No stretch crosses a barrier or breaks the width limits, and each has its items' true totals.
- Raising the minimum width never improves the best average.
- Each pick of `top` is the best that shares no item with an earlier one. It returns no more than
  `count`, and fewer only if nothing is left.

These hold for every input to `items_between`:

- There's one item for each two neighboring samples, and it's the change between their rounded
  values.
- Rounding errors don't add up. A stretch's totals are the change between the rounded samples at its
  two ends.
- The items that it returns are valid for any search.

The rules for a ride are about its samples and limits once they're rounded, and a stretch's totals
here are its `whole_amount` and `whole_width`. These hold for every input to `best_in_ride`,
`top_in_ride` and `best_for_each_in_ride`:

- `best_in_ride`, and each answer of `best_for_each_in_ride`, is what a check of every permitted
  stretch of the recording would give, with averages compared exactly and ties settled as above.
  It's none only if nothing is permitted.
- No stretch crosses a barrier or a dropout, or breaks the width limits.
- A stretch that begins at a stop names its last sample, and one that ends there names its first.
- A stretch's `from` and `to` are its end samples' positions, unrounded. Its totals are those of its
  steps. They leave out any change of level between neighboring samples that aren't missing and have
  exactly the same position, and no other.
- Raising the minimum width never improves the best average.
- Each pick of `top_in_ride` is the best that shares no step with an earlier one. It returns no more
  than `count`, and fewer only if nothing is left.

These hold in the same way for every input to `joined_top_in_ride`:

- Each pick of `top_in_ride` lies inside exactly one stretch. The stretches are in the order that
  they were ridden, share no step, and each begins and ends where a pick does.
- A pick is joined to the stretch before it exactly when it's within the joining distance, and the
  joined stretch keeps to the options.
- No stretch crosses a barrier or a dropout, or breaks the width limits.
- A stretch's `from` and `to` are its end samples' positions, unrounded. Its totals are those of all
  its steps, between picks too, and leave out just the same drift.

These hold for dropouts in all four searches of a ride, wherever a step's width is exactly a float.
It always is, unless the step crosses position 0 or one of its ends is over twice the other:

- A step is a dropout exactly when its own width is more than the longest step, as described above.
- Two steps of the same width are treated alike, wherever they lie.
- A step that's no wider than the longest is never a dropout, if that limit rounds to more than 0
  and is under 2^52 once it's scaled.

And for all eight calls:

- A call fails exactly when its input has one of the problems above, and names the first of them,
  with the right index.
- A call always ends and never panics, given enough memory.

### Where the proofs stop

- The search is exact for the rounded numbers, and not for the ones that you gave. Rounding may
  reorder two stretches, or put one on the other side of a width limit, a barrier, the longest step
  or the joining distance. On a ride, rounding errors can also add up, by up to one scaled unit for
  each stop that drifts. So choose a scale that keeps the digits that matter.
- Rounding itself is proved only in part. A number that's at most 10^12 once it's scaled is proved
  to move by at most 0.501 of a scaled unit. Larger numbers, and which way a half goes, are only
  tested, against exact arithmetic.
- Rounding is proved never to swap the order of two numbers, if both are under 2^52 once they're
  scaled. Beyond that it's only tested. That order is why raising a ride's minimum never helps, why
  a range that's in order is never refused as backward, and why a step that's no wider than the
  longest isn't a dropout.
- Where no float holds a step's width, the searches are proved to go by the width that the code
  works out. That it's the right one is only tested, against exact fractions.
- The claims mean what rules.stet, sample_rules.stet and ride_rules.stet define, and a mistake in a
  definition would get past them. So the tests also compare all eight calls with slow, plain
  versions in model.tests and ride_model.tests.

## What's only tested

- What `average()` returns, and that a denser stretch never has a lower one.
- A `RideStretch`'s `amount` and `width`, which are its whole totals divided by the scale.
- That repeating a sample of a ride, or inserting a missing one, changes nothing but the indexes.
- The options' defaults, and the wording of each `Problem` and `RideProblem`.
- The running times. test/growth.sh counts each call's work at two sizes, and fails if it grows much
  faster than the tables say. test/large.stet runs each call on a million items or samples.
- That the package works once another project has added it, and that the examples above print what
  they say (test/added.sh).
- That a program under `must not panic` can be released, whichever calls it makes
  (test/released.sh). Its release proves again that they can't panic.

`stet prove --thorough` checks the proofs, and `stet test --thorough --scripts` runs all the tests.

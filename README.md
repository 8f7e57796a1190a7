# densest

A Stet package that finds the consecutive stretch of items with the highest or lowest average, among
those of at least a given width. Items can have unequal widths, as when a cyclist wants the steepest
climb of at least two miles, from samples taken at uneven distances.

Add it to your project with `stet add PATH_TO_THIS_FOLDER local/densest`, and then:

```stet
import local/densest { Item, Options }

fn main() {
  // Meters climbed, and meters ridden.
  legs = [
    Item { amount: 10, width: 900 },
    Item { amount: 120, width: 1500 },
    Item { amount: 5, width: 400 },
    Item { amount: 150, width: 1600 },
    Item { amount: -90, width: 2000 },
  ]

  if densest.best(legs, min_width: 3219) is some(climb) {
    Console.print("{climb.amount} m up in {climb.width} m, on legs {climb.start}..{climb.end}")
  }

  // The lowest averages, of stretches that don't cross from leg 2 to leg 3.
  options = Options { goal: :lowest, max_width: 2500, barriers: [:before(3)] }
  for pick in densest.top(legs, min_width: 2000, count: 5, options: options) {
    Console.print(pick.average().to_fixed(3))
  }
}
```

It prints:

```text
275 m up in 3500 m, on legs 1..4
-0.045
0.054
```

demo/main.stet is a longer example, which starts from fractional samples. Build it with
`stet build demo/main.stet -o tmp/demo`, and run `tmp/demo`.

## Calls

| Call | What it returns | Time for n items |
|-|-|-|
| `best(items, min_width, options)` | The best stretch, or none if no stretch is permitted | O(n) |
| `top(items, min_width, count, options)` | Up to `count` stretches, each the best that shares no item with an earlier one | O(n log n), for any count |
| `best_for_each(items, min_widths, options)` | What `best` gives for each minimum width, in the order given | At most O(n) for each |
| `items_between(samples, scale)` | Items made from fractional `Sample { position, level }` values, which are multiplied by `scale` and rounded | O(n) |

Add the time to sort the barriers and the minimum widths. On a million items, `best` took under
0.1 s, and `top` took at most 1.3 s to pick until nothing was left. test/large.stet has those runs.
Asking `best_for_each` for every width can take quadratic time, such as 5 s for 36,000 items.

- An `Item` has a whole `amount` and a positive whole `width`. The amount is a total, such as the
  height gained. If you have a rate, multiply it by the width.
- A `Stretch` is the items `start..end`, without `end`, and their total `amount` and `width`. Its
  `average()` is the nearest float, and `a.is_denser_than(b)` compares exactly.
- `items_between` multiplies each position and level by `scale`, and rounds to the nearest whole
  number. A half goes away from 0. Whole samples at a whole scale lose nothing. Most decimals
  aren't exact as floats, so 0.145 at a scale of 100 is just under 14.5.
- The items that it makes are in scaled units, so multiply your width limits by `scale` too. With
  samples in miles and a scale of 1000, two miles is a `min_width` of 2000.
- A stretch is made of whole items, and at least one. It may be exactly as wide as either limit.
- A tie goes to the stretch that starts first, and then to the shorter one.

The options can be left out:

| Option | Default | Meaning |
|-|-|-|
| `goal` | `:highest` | Whether the `:highest` or the `:lowest` average is best |
| `max_width` | none | The most that a stretch's width may be |
| `barriers` | `[]` | `:before(i)` stands between items i - 1 and i. `:item(i)` keeps item i out of every stretch |

A call fails with a `Problem` if a width isn't positive, a barrier is outside the items, or any run
of items has a total beyond ±(2^63 - 1). `items_between` also fails on a scale that isn't positive
and finite, and on a sample that isn't finite or is too large. Its rounded positions have to rise,
so first drop any sample that rounds to the same position as the one before, as when standing still.

If several things are wrong, a search names the first item at fault, and its width before a total
that ends with it. If the items are valid, it names the first barrier in the list that's outside
them. `items_between` names the scale first, and then reads the samples in order. It checks each
sample, and then the width and the totals of the item that ends there.

## What's proved

The claims are in densest.stet and proved.stet. These hold for every input to `best`, `top` and
`best_for_each`:

- `best`, and each answer of `best_for_each`, is what a check of every permitted stretch would give,
  with averages compared exactly and ties settled as above. It's none only if nothing is permitted.
- No stretch crosses a barrier or breaks the width limits, and each has its items' true totals.
- Raising the minimum width never improves the best average.
- Each pick of `top` is the best that shares no item with an earlier one. It returns no more than
  `count`, and fewer only if nothing is left.

These hold for every input to `items_between`:

- There's one item for each two neighboring samples, and it's the change between their rounded
  values.
- Rounding errors don't add up. A stretch's totals are the change between the rounded samples at its
  two ends.
- The items that it returns are valid for any search.

And for all four calls:

- A call fails exactly when its input has one of the problems above, and names the first of them,
  with the right index.
- A call always ends and never panics, given enough memory.

### Where the proofs stop

- The claims mean what rules.stet and sample_rules.stet define, and a mistake in a definition would
  get past them. So the tests also compare all four calls with slow, plain versions in model.tests.
- The claims round a sample by the same formula as the code. If its product with the scale is at
  most 10^12, the result is proved to be within 0.501 of that. Rounding beyond that, and which way a
  half goes, are only tested, against exact arithmetic.
- The search is exact for the rounded items, and not for the samples. Rounding may reorder two
  stretches, or move one across a width limit, so choose a scale that keeps the digits that matter.

## What's only tested

- What `average()` returns, and that a denser stretch never has a lower one.
- The options' defaults, and the wording of each `Problem`.
- The running times. test/growth.sh counts each call's work at two sizes, and fails if it grows much
  faster than the table says. test/large.stet runs each call on a million items.
- That the package works once another project has added it, and that the example above prints what
  it says (test/added.sh).

`stet prove --thorough` checks the proofs, and `stet test --thorough --scripts` runs all the tests.

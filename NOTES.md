# Notes

## Rules that must always hold
1. The stretch I get is the one I'd find by checking every permitted stretch, of my items or of my
   recording, with averages compared exactly. Each further pick is the best that shares no item or
   step with an earlier one. I get nothing only if no such stretch is permitted.
2. No stretch, joined or not, crosses a barrier or a dropout, or breaks my width limits.
3. A stretch's amount and width are the true totals of all its items or steps. For a joined stretch,
   that includes the steps between its picks.
4. Raising the minimum width never improves the best average, exactly or as `average()` shows it.
5. When picks are joined, every pick lies inside exactly one of the listed stretches, and no two of
   those share a step.
6. Bad input is refused with a reason that's true of it. Good input is never refused, and that
   includes any items that were made from samples.
7. Rounding errors don't add up along a stretch of items that were made from samples.
8. Whole samples at a whole scale lose nothing to rounding, however large they are.
9. Drift between samples that aren't missing, and have exactly the same position, counts in no
   stretch. Any other change of level counts in its step, since it could be a true climb.
10. Repeating a sample of a ride, or inserting a missing one, changes nothing in any answer but the
    indexes.
11. Whether a step is a dropout depends on its width, and not on where it lies. One that's no wider
    than my longest step is never a dropout, unless that limit rounds to 0 or less.
12. My program can be released under `must not panic`, whichever calls it makes.

## Other rules
Limits and picks:
- A minimum width of 0 or less allows any stretch that isn't empty.
- A maximum below the minimum permits nothing. It isn't an error, since a list of minimum widths may
  well run past the maximum. A longest step that rounds to 0 or less permits nothing either.
- A count of 0 or less gives no picks, and fewer than two samples make no items.
- Picks may touch. Each is the best that's left, which needn't make the best set of picks overall.
  So amounts of 8, 9, 9, 8 give only one pick of width 2.
- Barriers among items may repeat and come in any order. One before the first item or after the last
  does nothing.

What's checked:
- All of the input is checked even if there's nothing to find. That covers a count of 0 or less, an
  empty list of minimum widths, fewer than two samples, a ride that never moves, and no picks to
  join.
- An item or a sample has to be valid even if no stretch could use it, as when a barrier rules it
  out or it's in the middle of a stop.
- The limit on totals counts runs that cross barriers and dropouts too, but it doesn't count drift.
- A position that falls, or a range that's backward, is refused as such even if rounding would hide
  it.

Stops and missing samples:
- Two samples at the same position make a stop even if there are missing ones between them. 0 and -0
  are the same position.
- A sample with one NaN and one infinite value is missing.

Rounding:
- A range that's in order, and whose ends round to the same position, acts as a point.
- A number's product with the scale counts as a half if it's one in floats, as 0.15 at a scale of 10
  is. It's too large if it doesn't fit in an Int, either exactly or as a float. The same goes for
  the product of a step's exact width, even where no float holds that width.
- A step whose own width is too large for the scale isn't refused. It's a dropout at any longest
  step, and is allowed if there's none.

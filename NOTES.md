# Notes

## Open questions about the spec
None. The owner has settled the earlier ones.

## Rules that must always hold
1. The stretch I get is the one I'd find by checking every permitted stretch, of my items or of my
   recording, with averages compared exactly. I get nothing only if no stretch is permitted.
2. No stretch, joined or not, crosses a barrier or a dropout, or breaks my width limits.
3. A stretch's amount and width are the true totals of its items, or of its steps.
4. Raising the minimum width never improves the best average, exactly or as `average()` shows it.
5. Further stretches never share an item or a step, and each is the best that the earlier ones left.
6. Bad input is refused with a reason that's true of it, and good input is never refused.
7. Items that are made from samples are never refused by a search, and rounding errors don't add up
   along a stretch of them.
8. Whole samples at a whole scale lose nothing to rounding, however large they are.
9. Drift between samples that aren't missing, and have exactly the same position, counts in no
   stretch. Any other change of level counts in its step, since it could be a true climb.
10. Repeating a sample of a ride, or inserting a missing one, changes nothing in any answer but the
    indexes.
11. When picks are joined, every pick lies inside exactly one of the listed stretches, and no two of
    those share a step.
12. A joined stretch's amount and width are the true totals of all its steps, between picks too.
13. My program can be released under `must not panic`, whichever calls it makes.
14. Whether a step is a dropout depends on its width, and not on where it lies. One that's no wider
    than my longest step is never a dropout, unless that limit rounds to 0 or less.

## Other rules
- A minimum width of 0 or less allows any stretch that isn't empty.
- A maximum below the minimum permits nothing. It isn't an error, since a list of minimum widths may
  well run past the maximum. A longest step that rounds to 0 or less permits nothing either.
- A step whose own width is too large for the scale isn't refused. It's a dropout at any longest
  step, and is allowed if there's none.
- A count of 0 or less gives no picks. The input is checked even then, and when no widths are given.
- Picks may touch. Each is the best that's left, which needn't make the best set of picks overall.
  So one long climb can fill several picks, and amounts of 8, 9, 9, 8 give one pick of width 2.
- Barriers may repeat and come in any order. One before the first item or after the last does nothing.
- An item that a barrier rules out still has to be valid, so `:item(i)` can't hide one of width 0.
  The same goes for a ride's samples. The limit on totals counts runs that cross barriers and
  dropouts too.
- Fewer than two samples make no items. The scale, and a lone sample, are checked even then.
- A ride's widths and barriers are checked even if it never moves.
- Two samples at the same position make a stop even if there are missing ones between them. 0 and -0
  are the same position.
- A sample with one NaN and one infinite value is missing.
- A position that falls is refused as falling, even if it rounds to the same as the one before.
- A range that's backward as given is refused. One that's in order, and whose ends round to the same
  position, acts as a point.
- Drift can't make a total too large. But each sample of a stop still has to be finite and to fit the
  scale.
- A joining distance is checked even if there are no picks to join. Whether it's below 0 is judged
  after rounding, so at a scale of 1000, -0.0004 joins picks that touch.
- A sample's product with the scale counts as a half if it's one in floats, as 0.15 at a scale of 10
  is. It's too large if it doesn't fit in an Int, either exactly or as a float. The same goes for the
  product of a step's exact width, even where no float holds that width.

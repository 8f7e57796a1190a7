# Notes

## Open questions about the spec
- **Are fractional amounts and widths wanted?** The spec only says how whole numbers compare. Items
  are whole numbers here, so every comparison is exact. Fractional samples are rounded first, to
  units that the caller chooses. A half goes away from 0, so a descent rounds as a climb does.
- **May the scale for samples be 0 or less?** No, it's refused. A negative one would turn each climb
  into a descent. If your positions fall, reverse the samples or negate the positions.
- **Is a barrier a place between two items, or an item?** The spec doesn't say, so it can be either.
- **Which of two stretches with the same average wins?** The one that starts first, and then the
  shorter one.
- **What does it mean to avoid earlier picks?** Here, to share no item with them. Picks may touch.
  Each is the best that's left, which needn't make the best set of picks overall. So one long climb
  can fill several picks, and amounts of 8, 9, 9, 8 give one pick of width 2, though two would fit.
- **Should a sample that hasn't moved be skipped?** Now it fails the whole call, though most real
  rides have a stop. Skipping it would shift the indexes, so a stretch wouldn't name its samples.
- **May an item that a barrier rules out be invalid?** No, so `:item(i)` can't hide an item of
  width 0. The limit on totals counts runs that cross barriers too.
- **How many minimum widths is "many"?** Each may cost a search, which suits hundreds of widths on a
  million items. A curve of every width on a large input would need a different algorithm.

## Rules that must always hold
1. The stretch I get is the one I'd find by checking every permitted stretch, with averages compared
   exactly. I get nothing only if no stretch is permitted.
2. No stretch crosses a barrier or breaks my width limits.
3. A stretch's amount and width are the true totals of its items.
4. Raising the minimum width never improves the best average, exactly or as `average()` shows it.
5. Further stretches never share an item, and each is the best that the earlier ones left.
6. Bad input is refused with a reason that's true of it, and good input is never refused.
7. Items that are made from samples are never refused by a search, and rounding errors don't add up
   along a stretch.
8. Whole samples at a whole scale lose nothing to rounding.

## Other rules
- A minimum width of 0 or less allows any stretch that isn't empty.
- A maximum below the minimum permits nothing. It isn't an error, since a list of minimum widths may
  well run past the maximum.
- A count of 0 or less gives no picks. The input is checked even then, and when no widths are given.
- Barriers may repeat and come in any order. One before the first item or after the last does nothing.
- Fewer than two samples make no items. The scale, and a lone sample, are checked even then.
- A sample's product with the scale counts as a half if it's one in floats, as 0.15 at a scale of 10
  is. It's too large if it doesn't fit in an Int, either exactly or as a float.

# Reviews

## 2027-01-09, at 337c624

**No bug found.**

### What I tried
All of it ran in a built program of another project, which had added the package.
- 112,000 random inputs, against a separate check of every stretch in exact fractions. That covered
  every call but `items_between`, which I only read. They had many ties, stops, missing samples,
  barriers, dropouts, totals near 2^63 and scales from the tiniest to the largest float. Every
  answer agreed, to the last bit of `amount`, `width` and `average()`, and so did every refusal.
- The ticket's seven cases, and joining together with a maximum width or a barrier.
- A million items in seven shapes under four pairs of limits, a known best stretch among a million,
  and a million samples, barriers or minimum widths. No call took over 0.9 s.

### For the owner to decide
README.md or NOTES.md gives the first three as rules, so I don't count them as bugs.

1. **A maximum width can undo joining.** On the ticket's ride, five picks at a distance of 0 give
   0 to 4 as one climb. With a `max_width` of 2 it comes back as 0 to 2 and 3 to 4, which touch.
   With a `max_width` of 1, nothing is joined. The ticket joins every pick that's near enough, and
   SPEC.md lets no stretch break the limits. This is NOTES.md's first open question.
2. **A joined climb can be a descent.** Take levels 0, 50, -200, -150 at positions 0, 1, 2, 3, a
   scale of 1000 and a minimum of 1. Two picks at a distance of 1 give one stretch, of amount -150.
   That's as the ticket asks, since it limits a dip's width and not its depth.
3. **Rounding can move a stretch across a limit, with no warning.**
   - At a scale of 1, a step from 0 to 2 is returned in spite of a `:point(0.4)`. A step from 0 to
     1.6 meets a minimum of 2, and gives its width as 2.
   - At a scale of 1000, the step from 1.0004 to 1.5008 is a dropout at a `longest_step` of 0.5004.
     Picks on either side of it aren't joined at a distance of 0.5004.
4. **A caller under `must not panic` can't use the package.** There, `stet prove` says that `best`
   and `joined_top_in_ride` may panic, and ends with NOT READY, even after `stet prove deps` passes.
   I saw no panic, and the package's own proof did catch one that I planted in a copy. The cause may
   be in Stet, and not in the package.

These are settled as built, and I saw that they still hold:
- `best_for_each` with every width took 5 s on 36,000 items of falling amounts, and 40 s on 100,000.
- Rounding adds up across stops. At a scale of 1, 100 steps from level 0.49 to 0.51, with a stop
  that drifts back between each two, give an amount of 100 where the true one is 2.
- One move that's lost in rounding refuses the whole ride, as 1 to 1.0002 does at a scale of 1000.

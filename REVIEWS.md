# Reviews

## 2027-01-09, at 337c624

**No bug found.**

### What I tried
All of it ran in a built program of another project, which had added the package.
- 112,000 random inputs, against a separate check of every stretch in exact fractions. That covered
  every call but `items_between`, which I only read. They had many ties, stops, missing samples,
  barriers, dropouts, totals near 2^63 and scales from the tiniest to the largest float. Every
  answer agreed, to the last bit of `amount`, `width` and `average()`, and so did every refusal.
- The ticket's seven cases, and joining together with a maximum width or a barrier.
- A million items in seven shapes under four pairs of limits, a known best stretch among a million,
  and a million samples, barriers or minimum widths. No call took over 0.9 s.

### For the owner to decide
README.md or NOTES.md gives the first three as rules, so I don't count them as bugs.

1. **A maximum width can undo joining.** On the ticket's ride, five picks at a distance of 0 give
   0 to 4 as one climb. With a `max_width` of 2 it comes back as 0 to 2 and 3 to 4, which touch.
   With a `max_width` of 1, nothing is joined. The ticket joins every pick that's near enough, and
   SPEC.md lets no stretch break the limits. This is NOTES.md's first open question.
2. **A joined climb can be a descent.** Take levels 0, 50, -200, -150 at positions 0, 1, 2, 3, a
   scale of 1000 and a minimum of 1. Two picks at a distance of 1 give one stretch, of amount -150.
   That's as the ticket asks, since it limits a dip's width and not its depth.
3. **Rounding can move a stretch across a limit, with no warning.**
   - At a scale of 1, a step from 0 to 2 is returned in spite of a `:point(0.4)`. A step from 0 to
     1.6 meets a minimum of 2, and gives its width as 2.
   - At a scale of 1000, the step from 1.0004 to 1.5008 is a dropout at a `longest_step` of 0.5004.
     Picks on either side of it aren't joined at a distance of 0.5004.
4. **A caller under `must not panic` can't use the package.** There, `stet prove` says that `best`
   and `joined_top_in_ride` may panic, and ends with NOT READY, even after `stet prove deps` passes.
   I saw no panic, and the package's own proof did catch one that I planted in a copy. The cause may
   be in Stet, and not in the package.

These are settled as built, and I saw that they still hold:
- `best_for_each` with every width took 5 s on 36,000 items of falling amounts, and 40 s on 100,000.
- Rounding adds up across stops. At a scale of 1, 100 steps from level 0.49 to 0.51, with a stop
  that drifts back between each two, give an amount of 100 where the true one is 2.
- One move that's lost in rounding refuses the whole ride, as 1 to 1.0002 does at a scale of 1000.

## 2027-01-09, second review, at a72264e

**No bug found.**

### What I tried
I looked where the review above didn't, mostly from other projects that had added the package.
- `items_between` on 100,000 random inputs, with its items passed on to `top`. They were crowded
  near halves, 2^52, 2^53 and 2^63, and a fifth were refused.
- 1,500 rides of 50 to 250 samples, with stops, dropouts, barriers and ties, picked and joined. Each
  was run again with samples repeated and missing ones inserted.
- Both sets agreed with a separate check in exact fractions, to the last bit and the wording of each
  refusal. They did so in a native build, in JavaScript and in WebAssembly.
- 640 runs of `best` and `top` on a million items of very unequal widths, such as one giant among
  tiny ones, with a maximum at or near the minimum. None took over 0.6 s. A million barriers or
  minimum widths, in orders that trouble a sort or a hash, took 0.1 s.
- The demo, `stet release` and `stet publish` in a copy, a caller's release, a search in a `const`,
  answers as JSON, and `average()` of a stretch made by hand with a width of 0 or less.

### For the owner to decide
Each of these follows README.md's rules, so I don't count it as a bug. None gives a warning.

1. **One missing level can turn drift into a climb.** At a scale of 1000 and a minimum of 1, take
   positions 0, 1, 1, 2 and levels 100, 100, 196, 196. The best amount is 0, as it should be. With
   either level at position 1 as NaN, it's 96, though the positions still show the stop. It's also
   96 if the position creeps to 1.001 during the stop, as a GPS's may. NOTES.md's rule 9 only holds
   for a stop whose ends are both recorded, at exactly the same position.
2. **A scale that's too coarse for the levels gives the wrong stretch,** where for positions it's
   refused. Take positions 0, 60, 120, 180, levels 0, 0.45, 0.55, 0.6 and a minimum of 60. A scale
   of 1 gives samples 1 to 2 with an amount of 1. That step rose by 0.1, and the first by 0.45.
   Positions and levels share one scale, so it can't always be raised. With positions in nanoseconds
   since 1970 (1.8e18), a scale of 6 is refused, and the caller has to shift them first.
3. **A longest step that equals the sampling interval can rule out the whole ride.** Take 3,001
   samples at positions i / 3, a `longest_step` of 1 / 3 and a minimum of 1. The answer is none at
   scales of 1000, 10^6 and 10^12, since steps that round up count as dropouts. This is the first
   review's point 3, but a finer scale, which README.md advises, doesn't help. Slack in the limit
   would.

On the first review's other points:
- A caller under `must not panic` is still NOT READY. One under `must only panic explicitly` passes.
- Every width is slow on plausible rides too. `best_for_each_in_ride` took 1 to 4 s on 36,000
  samples, and 7 to 26 s on 86,400, which is a day at one a second.
- README.md's scale of 1000, in miles, refuses a ride sampled each second at 3 mph, and says why.
  A scale of 10^6 takes it.

# Reviews

## 2027-01-07, at 7a9f972
**No bug found.** Four cases below do as README.md or NOTES.md says, but could mislead an adviser.

What I tried, on the built program:
- 1,000 random scenarios against a model written for this review, which takes only the luck from the
  program. They mix all the curves and methods, `max_change`, delays, stresses and deadlines. The
  traces, table figures and rankings agreed, and the 52 with no unfished level were refused.
- The 24 given cases, and `rebuild_years` at and past each edge, with `--years` and `--trace`.
- Input that's cut short, doubled, deeply nested, in UTF-16, linked or piped, with a byte-order
  mark, or with repeated or misplaced settings. Names with newlines, escapes, formulas and accents.
- 1,000,000 trials (13 s), 1,000,000 years, 2,000 rules, 500 stresses and 207 ages.

### For the owner to decide
Worst first. Each is examples/cod.json with the changes given.

1. **With time to rebuild, fishing harder can look safer than closing the fishery.** This is the
   open question in NOTES.md, and it does change rankings. Set `rebuild_years` to 12, `start` to
   `{"fish": [100000, 100000, 100000, 100000, 3400000, 500000, 300000]}`, which is an ageing stock
   just under the danger level, and try fixed quotas of 0 and 2,000 t.
   - The closed fishery is excluded, with 863 collapses. Its stock gets to the level in year 1, and
     slips back. In trial 1 it ends year 4 at 19,415 t.
   - 2,000 t is ranked first, with none. It keeps the stock under the level in those years, so it's
     excused, though in trial 1 it ends year 4 at 14,169 t.
   - A healthier start can do worse too. With 12 years and the example's own rules, a start at 0.149
     of unfished ranks three of them. At 0.151, all seven collapse in all 1,000 trials.

   Should every year before the deadline be excused? Or at least for a stock that starts low?
2. **Rounding can collapse every trial of a stock that starts exactly at the danger level.** You
   settled that there's no allowance for rounding, but NOTES.md's example needs no breeding noise
   and a danger level of the whole unfished stock. Neither is needed. Set both shares of unfished to
   0.17, with a fixed quota of 0: it's excluded, with 1,000 collapses. At 0.16 there are 2, and at
   0.18 there are 3. The first year's recruits don't breed yet, so the stock should end that year
   unchanged, but goes from 28821.324000000015 t to 28821.32400000001 t. Both shares at 0.2, with
   `max_recruits` of 15000000, do the same. `rebuild_years` doesn't help. Is that still acceptable?
3. **A stress can pass a rule without testing it, in more ways than README.md warns of.**
   - `"survey_bias": 10, "from_year": 49` meets two surveys, but neither is published in time. It
     shows the unstressed figures, and "yes" for "Take 12%".
   - `"extra_delay_years": 50` stops every survey, so each rule that needs one keeps the opening
     quota. With an opening quota of 6000, "Take 25%" gets "yes", with no collapses. Setting
     `survey.delay_years` to 50 does the same without a stress, and ranks that rule.

   Should the report say when a rule never saw a survey, or a stress changed nothing?
4. **A mistyped number of trials runs on without a word,** as NOTES.md allows. `--trials
   10000000000` would need about 650 GB. It isn't refused, and had taken 140 MB and was still
   growing when I stopped it after 10 s. Should there be a lower limit?

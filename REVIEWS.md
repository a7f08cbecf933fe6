# Reviews

## 2027-01-07, at 7a9f972
**No bug found.** Four cases below do as README.md or NOTES.md says, but could mislead an adviser.

What I tried, on the built program:
- 1,000 random scenarios against a model written for this review, which takes only the luck from the
  program. They mix all the curves and methods, `max_change`, delays, stresses and deadlines. The
  traces, table figures and rankings agreed, and the 52 with no unfished level were refused.
- The 24 given cases, and `rebuild_years` at and past each edge, with `--years` and `--trace`.
- Input that's cut short, doubled, deeply nested, in UTF-16, linked or piped, with a byte-order
  mark, or with repeated or misplaced settings. Names with newlines, escapes, formulas and accents.
- 1,000,000 trials (13 s), 1,000,000 years, 2,000 rules, 500 stresses and 207 ages.

### For the owner to decide
Worst first. Each is examples/cod.json with the changes given.

1. **With time to rebuild, fishing harder can look safer than closing the fishery.** This is the
   open question in NOTES.md, and it does change rankings. Set `rebuild_years` to 12, `start` to
   `{"fish": [100000, 100000, 100000, 100000, 3400000, 500000, 300000]}`, which is an ageing stock
   just under the danger level, and try fixed quotas of 0 and 2,000 t.
   - The closed fishery is excluded, with 863 collapses. Its stock gets to the level in year 1, and
     slips back. In trial 1 it ends year 4 at 19,415 t.
   - 2,000 t is ranked first, with none. It keeps the stock under the level in those years, so it's
     excused, though in trial 1 it ends year 4 at 14,169 t.
   - A healthier start can do worse too. With 12 years and the example's own rules, a start at 0.149
     of unfished ranks three of them. At 0.151, all seven collapse in all 1,000 trials.

   Should every year before the deadline be excused? Or at least for a stock that starts low?
2. **Rounding can collapse every trial of a stock that starts exactly at the danger level.** You
   settled that there's no allowance for rounding, but NOTES.md's example needs no breeding noise
   and a danger level of the whole unfished stock. Neither is needed. Set both shares of unfished to
   0.17, with a fixed quota of 0: it's excluded, with 1,000 collapses. At 0.16 there are 2, and at
   0.18 there are 3. The first year's recruits don't breed yet, so the stock should end that year
   unchanged, but goes from 28821.324000000015 t to 28821.32400000001 t. Both shares at 0.2, with
   `max_recruits` of 15000000, do the same. `rebuild_years` doesn't help. Is that still acceptable?
3. **A stress can pass a rule without testing it, in more ways than README.md warns of.**
   - `"survey_bias": 10, "from_year": 49` meets two surveys, but neither is published in time. It
     shows the unstressed figures, and "yes" for "Take 12%".
   - `"extra_delay_years": 50` stops every survey, so each rule that needs one keeps the opening
     quota. With an opening quota of 6000, "Take 25%" gets "yes", with no collapses. Setting
     `survey.delay_years` to 50 does the same without a stress, and ranks that rule.

   Should the report say when a rule never saw a survey, or a stress changed nothing?
4. **A mistyped number of trials runs on without a word,** as NOTES.md allows. `--trials
   10000000000` would need about 650 GB. It isn't refused, and had taken 140 MB and was still
   growing when I stopped it after 10 s. Should there be a lower limit?

## 2027-01-07, at d363dbf
**No bug found.** I looked where the review above didn't, and its four cases are still open. Four
more below do as README.md says, but could mislead an adviser.

What I tried, on the built program:
- **The luck,** which that review took on trust. Over 300,000 years, five settings gave the mean,
  spread and persistence that were asked for, with no link between breeding and survey errors. No
  draw repeated in 2,640 trials from 44 seeds, and neighbouring seeds and trials aren't correlated.
- A model with its own random numbers, on five of the first example's rules. Over 30,000 trials,
  its average catches, poor trials and collapses agreed with the program's, within sampling error.
- 300 scenarios against the builds from before rebuilding (25c20f2) and before stresses (958f06f).
  The reports and traces are the same to the byte, and the first example is as quick. The catches
  also hold with the last age split up, and scale exactly with a stock 1,024 times as large.
- 6,000 scenarios with values from 5e-324 to the largest float, as a report and as a trace. Each
  was run or refused, with no panic, NaN or catch above its quota.
- Numbers with exponents, quotes, `-0` or `null`, settings that mix two forms, and odd options.
  Stress names that look like options, wide or right-to-left names, and closed or full streams.
- One to four cores, which give the same report. 50,000 rules, 300 rules under 300 stresses, 3,007
  ages, and a trace of 7,000,000 rows (6 s, 840 MB). The slowest was a rule that averages all its
  surveys, for 1,000 trials of 10,000 years (13 s).

### For the owner to decide
Worst first. Each is examples/cod.json with the changes given.

5. **For a stock that breeds once and dies, catching every adult can be ranked first, as safe as
   closing.** Fish breed before they're caught, as README.md says. But salmon and squid are caught
   before they breed, and nothing warns that the model doesn't suit them. Set `bend_tonnes` to 2000,
   try fixed quotas of 0 and 1,000,000 t, and give these `ages`:

       { "survival": 0.3, "weight_kg": 0.1, "maturity": 0, "catchability": 0 },
       { "survival": 0, "weight_kg": 2, "maturity": 1, "catchability": 1 }

   The large quota lands the whole breeding stock every year, and is ranked first. It has 2
   collapses, as the closed fishery does, and the same recruits. Should a scenario be able to put
   fishing before breeding, or should README.md warn of this?
6. **A bias that's typed as the excess is accepted, and turns a stress round.** For a survey that
   reads 30% high, add a stress with `"survey_bias": 0.3, "limit": 0.1`, in place of 1.3. "Ramp to
   15%" passes it with no collapses and stays first, where 1.3 excludes it with 237. Likewise, a
   `survey.bias` of 0.1 in place of 1.1 ranks "Take 25%" with none, in place of 978. The low catches
   are the only clue. Should the report print the bias, and each stress's settings?
7. **Before the deadline, no depth counts against a rule.** The ticket excuses a stock that's still
   low, and the report doesn't show how low. Start at 0.1 of unfished, with `rebuild_years` of 50
   and an extreme `delay_years` of 20. "Keep 70,000 t" is ranked with no collapses, though in trial
   1 the stock falls from 16,954 t to 33 t. Should there be a floor while a stock rebuilds?
8. **"Quota caught" shows 100.0% for rules that did promise fish that couldn't be caught.** With no
   changes, "Ramp to 15%" falls short in 2 trials, "Keep 70,000 t" in 6 and the steadied ramp in 9.
   In year 30 of trial 650, the last lands 16,133 t of 22,999 t. All three round up to 100.0%,
   which a reader of README.md could take to mean never. Should it be rounded down?

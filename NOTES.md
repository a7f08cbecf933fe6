# Notes

## Open questions about the spec
None.

## Rules that must always hold
1. A rule sees only surveys that are already published, and never the true stock.
2. The catch at any age never exceeds the fish present, and a year's catch never exceeds its quota.
3. A trial counts as one collapse if any year that's judged ends below the danger level, however
   many do and even if the stock recovers. Otherwise it counts as none. A stock that starts below
   the level is judged from the end of year `rebuild_years` on, and any other from year 1.
4. A rule is ranked exactly when it's within the unstressed limit and every stress's limit.
5. The comparison is fair: every rule meets the same breeding years and the same survey errors,
   stressed or not, and its results don't depend on which other rules or stresses I list.
6. The same scenario and seed always give the same report.
7. For the same rule and the same last quota, a lower estimate never gives a larger quota.
8. After a quota above 0, a rule with `max_change` never raises it by more than the larger of its
   two allowances: that share of the last quota, and `allow_rise_tonnes`.
9. Once a survey is published, an escapement rule whose `rate` is at most 1 never sets a quota above
   its estimated surplus, and sets 0 if there's none.
10. Before a stress's first year, each trial is exactly as it is unstressed. A stress that changes
    nothing gives exactly the unstressed figures.
11. A stress never moves the starting fish, the unfished level or the danger level.
12. The rules above about surveys, quotas, catches and counting collapses hold under each stress.
13. A depleted stock that's back at the danger level by the deadline, and never drops below it
    again, hasn't collapsed. The deadline is the same under each stress.
14. More years to rebuild never give a rule more collapses.
15. `rebuild_years` changes no survey, quota, catch or trace. The rebuilding years count toward the
    catch figures like any others.
16. Leaving more fish never counts against a rule. Of two rules in the same trial, under the same
    stress, if one's breeding stock ends every year at least as large as the other's, it collapses
    only if the other does.
17. A stock is below the danger level only if it's short by more than a billionth of that level,
    wherever the two are compared.
18. "Quota caught" never shows 100.0% for a rule that set a quota which wasn't landed in full.

## Other rules
- The collapse limit is a share of the trials. A rule exactly at the limit is ranked.
- The ranking goes by average catch, highest first. A tie goes to fewer collapses, then the smaller
  swing, then the earlier rule. Catches are compared before they're rounded for the report.
- Excluded rules are listed in the scenario's order. A study in which all are excluded exits with 0.
- The user gives the opening quota. It's never worked out from the stock.
- `rebuild_years` is accepted for a stock that doesn't start below the danger level, and changes
  nothing there. It's still a mistake if it's after the last year.
- A collapse doesn't end a trial, and the years after it count toward the catch.
- The allowance for rounding is only for the danger level. A catch that's short of its quota by any
  amount holds "Quota caught" to 99.9%, in the table of the trials in which that happened.
- Swing is 0 if there's one year or no catch. The step from the opening quota isn't part of it.
- `max_change` starts from the opening quota, and applies to a fixed rule too. So does
  `allow_rise_tonnes`, which lets a quota rise even if `max_change` is 0.
- More years or more trials extend the same luck. A change to the survey settings leaves the
  breeding luck as it was, and the reverse.
- A stock that dies out even without fishing has no unfished level, so its start has to be given in
  fish and its danger level in tonnes.
- Unknown settings, blank or repeated names of rules or of stresses, and a limit with over nine
  decimal places are refused. A stress may have the same name as a rule.
- `bias` and `survey_bias` are above 0 and at most 10. `boost` has no upper limit, since huge year
  classes are real.
- A stress's collapses are counted over the whole study, and not just over its own years.
- Only a survey that's taken can hold up later ones. One that's delayed past the end of the study
  holds up all the rest.
- A stress that starts after the last year is a mistake even in a trace that doesn't use it.
- Names are compared as they read. The kind or number of spaces, control or invisible characters and
  the way that an accent is typed don't make another name. Capitals and other alphabets do.
  `--stress` finds its stress in the same way.
- Too many years or trials in the scenario is a mistake even if an option replaces the number. The
  two limits are separate, so a study that's near both is accepted, however long it would take.
- `-` in place of the scenario's file reads standard input. A pipe whose reader has gone ends the
  command quietly, with 141.
- The trace may put a `'` before a name that a spreadsheet would take for a number, a date or a
  formula. It keeps a name's control characters, which the report replaces.

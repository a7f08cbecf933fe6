# Notes

## Rules that must always hold
They hold unstressed and under each stress.

1. A rule sees only surveys that are already published, and never the true stock.
2. The catch at any age never exceeds the fish present, and a year's catch never exceeds its quota.
3. A trial counts as one collapse if any year that's judged ends below the danger level, however
   many do and even if the stock recovers. Otherwise it counts as none. A stock that starts below
   the level is judged from the end of year `rebuild_years` on, and any other from year 1. Wherever
   a stock is compared with the level, it's below only if it's short by more than a billionth of it.
4. More years to rebuild never give a rule more collapses, and they change nothing else: no survey,
   quota, catch, trace or catch figure.
5. Leaving more fish never counts against a rule. Of two rules in the same trial, under the same
   stress, if one's breeding stock ends every year at least as large as the other's, it collapses
   only if the other does.
6. A rule is ranked exactly when it's within the unstressed limit and every stress's limit.
7. The comparison is fair: every rule meets the same breeding years and the same survey errors,
   stressed or not, and its results don't depend on which other rules or stresses are listed.
8. The same scenario and seed always give the same report.
9. For the same rule and the same last quota, a lower estimate never gives a larger quota.
10. After a quota above 0, a rule with `max_change` never raises it by more than the larger of its
    two allowances: that share of the last quota, and `allow_rise_tonnes`.
11. Once a survey is published, an escapement rule whose `rate` is at most 1 never sets a quota
    above its estimated surplus, and sets 0 if there's none.
12. A stress never moves the starting fish, the unfished level, the danger level or the deadline to
    rebuild. Before its first year, each trial is exactly as it is unstressed, and a stress that
    changes nothing gives exactly the unstressed figures.
13. "Quota caught" never shows 100.0% for a rule that set a quota which wasn't landed in full, by
    however little, in the trials that its table covers.

## Other rules
- Catches are ranked before they're rounded for the report.
- A study in which every rule is excluded exits with 0.
- A collapse doesn't end a trial, and the years after it count toward the catch.
- A stress's collapses are counted over the whole study, and not just over its own years.
- Swing is 0 if there's one year or no catch. The step from the opening quota isn't part of it.
- `max_change` starts from the opening quota, and applies to a fixed rule too.
- More years or more trials extend the same luck. A change to the survey settings leaves the
  breeding luck as it was, and the reverse.
- A stock that dies out even without fishing has no unfished level, so its start has to be given in
  fish and its danger level in tonnes.
- Unknown settings, blank or repeated names of rules or of stresses, a bias of 0 or less, and a
  limit with over nine decimal places are refused. A stress may have the same name as a rule.
- Names are compared as they read. The kind or number of spaces, control or invisible characters and
  the way that an accent is typed don't make another name. Capitals and other alphabets do.
  `--stress` finds its stress in the same way.
- A stress that starts after the last year is a mistake even in a trace that doesn't use it.
- Too many years or trials in the scenario is a mistake even if an option replaces the number. The
  two limits are separate, so a study that's near both is accepted, however long it would take.
- `-` in place of the scenario's file reads standard input. A pipe whose reader has gone ends the
  command quietly, with 141.
- The trace may put a `'` before a name that a spreadsheet would take for a number, a date or a
  formula. It keeps a name's control characters, which the report replaces.

# Notes

## Open questions about the spec
- **Is the collapse limit a count or a share of trials?** It's taken as a share, so that it means
  the same when the number of trials changes. A rule exactly at the limit is ranked.
- **What does the ranking go by?** It's taken as average catch, highest first. Swings are shown, and
  only break ties.
- **What is the quota before any survey is published?** The user gives an opening quota.
- **Has a stock that starts dangerously low collapsed?** Only if it's still too low at the end of a
  year, since no rule can change where it starts.

## Rules that must always hold
1. A rule sees only surveys that are already published, and never the true stock.
2. The catch at any age never exceeds the fish present, and a year's catch never exceeds its quota.
3. A trial counts as one collapse if the breeding stock ever fell dangerously low, however often it
   fell and even if it recovered. Otherwise it counts as none.
4. A rule above my collapse limit is never ranked, and every other rule is.
5. The comparison is fair: every rule meets the same breeding years and the same survey errors, and
   its results don't depend on which other rules I list.
6. The same scenario and seed always give the same report.

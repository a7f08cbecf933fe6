# Fishing Quota Rehearsal

`quota` is a command for fishery advisers who have to choose a rule for setting each year's catch
quota. You describe a fish stock and some candidate rules, and it simulates decades of fishing under
each rule, many times over. Good breeding years come by chance, and the rules see only noisy, late
surveys. It then ranks the rules by average catch, and excludes those under which the stock
collapses more often than you allow.

**In this model fish breed before they're caught, so it understates the risk for a stock that's
fished before it breeds,** such as salmon or squid. For those, it can rank a quota that lands every
adult first, and call it as safe as closing the fishery.

## Running a study
A study is described by a JSON file, which is called its [scenario](#the-scenario). From the top of
this project, these two commands build the program and run the example, which tries seven rules on a
made-up cod stock:

    stet build -o tmp/quota
    tmp/quota examples/cod.json

The second command prints this report, which is the same on every run:

```
1,000 trials of 50 years, seed 1
Breeding stock: 84,769 t at the start, 169,537 t if unfished
Collapse: any year that ends below 25,431 t
Limit: at most 50 of 1,000 trials may collapse

Rank  Rule                   Average catch (t)  Poor trial (t)  Swing  Quota caught  Collapses
   1  Ramp to 15%                       10,767           8,756  40.3%         99.9%         49
   2  Take 12%                          10,608           8,907  22.7%        100.0%         12
   3  Keep 70,000 t                      8,603           6,484  55.7%         99.9%         12
   4  Fixed 8,000 t                      7,991           8,000   0.0%         99.9%         11

Excluded, for collapsing too often:
   -  Fixed 12,000 t                     8,415           4,023   2.0%         70.1%        717
   -  Take 25%                          11,090           8,869  27.2%         99.5%        978
   -  Ramp to 15%, steadied             10,049           8,160  21.4%         99.9%         65
```

A trial is one possible future, here of 50 years, and every rule is run through the same 1,000
trials. The breeding stock is the weight of the mature fish, and a trial counts as a collapse if any
of its years ends with that below the danger level, which here is 25,431 t. The example allows 50
collapses. "Ramp to 15%" has 49, and lands the most of the rules that are within that limit, so it's
ranked first. "Take 25%" lands more, but it's excluded, since it collapses in 978 trials.

- **Average catch** is the tonnes landed in a year, averaged over all the years and trials.
- **Poor trial** is the tenth percentile of the trials' average catches.
- **Swing** is the average change in catch from one year to the next, over the average catch.
- **Quota caught** is the share of all quota that was landed. It's 100.0% only if every year of
  every trial landed its whole quota. Otherwise it's at most 99.9%, because the rule promised fish
  that the fleet couldn't catch.
- **Collapses** is the number of trials that collapsed. A stock that starts below the danger level
  may be given [time to rebuild](#rebuilding-a-depleted-stock).

A rule that's exactly at the limit is ranked. A tie in average catch goes to fewer collapses, then
to the smaller swing, and then to the earlier rule. Excluded rules are in the scenario's order. To
also exclude the rules that are unsafe when your assumptions are wrong, list your doubts as
[stresses](#stresses).

**The count of collapses is itself a sample, so run more trials when a rule is near the limit.** The
options `--trials`, `--years` and `--seed` replace the scenario's own settings. With a million
trials, the winner above is excluded:

    tmp/quota examples/cod.json --trials 1000000

To see why a rule behaves as it does, print one trial year by year. This prints trial 3 as CSV, with
the true stock beside the latest published survey:

    tmp/quota examples/cod.json --years 30 --seed 2 --trace 3

A study has at most 10,000,000 trials and 1,000,000 years. More is refused at once, in the scenario
or as an option, and even with `--trace`.

The command exits with 1 for a mistake in the scenario, with 2 for a wrong option or an unreadable
file, and with 3 if the results can't be written.

## The scenario
Start from [examples/cod.json](examples/cod.json), whose stock is made up. Fish are counted singly
and weighed in kg, and stocks and quotas are in tonnes. Shares are from 0 to 1.

| Setting | Meaning | Default |
|-|-|-|
| `years`, `trials`, `seed` | The size of the study, and its luck. At most 1,000,000 years and 10,000,000 trials | 50, 1000, 1 |
| `ages` | One entry for each age, youngest first. The last also holds all older fish | |
| `ages[].survival` | The share of uncaught fish that live through the year. Below 1 for the last age | |
| `ages[].weight_kg`, `.maturity` | The weight of one fish, and the share that breed | |
| `ages[].catchability` | The share that the fleet would catch in a year of fishing flat out | |
| `breeding.curve` | Average recruits for a breeding stock. They reach at most `max_recruits`. At `bend_tonnes`, the `shape` `beverton_holt` gives half of that, `ricker` peaks and `hockey_stick` levels off | |
| `breeding.noise`, `survey.noise` | Lognormal noise. `cv` is its standard deviation over its mean, and `persistence` is the correlation of its logarithm from year to year | `persistence` 0 |
| `breeding.good_years` | The `chance` of a year with `boost` times an ordinary year's recruits. `boost` has no upper limit. The curve stays the average of all years | none |
| `start` | `{"share_of_unfished": 0.5}`, or `{"fish": [...]}` with a number for each age | unfished |
| `survey.bias` | The average estimate of the breeding stock, as a multiple of the truth | 1 |
| `survey.delay_years` | With 2, year 1's survey is first used for year 3's quota | |
| `survey.every_years` | With 3, there are surveys in years 1, 4, 7 and so on | 1 |
| `opening_quota` | The quota now in force. Rules that need a survey keep it until one is published | |
| `collapse.below` | The danger level: `{"share_of_unfished": 0.2}` or `{"tonnes": 20000}` | |
| `collapse.limit` | The greatest share of trials that may collapse | |
| `collapse.rebuild_years` | The year by whose end a depleted stock has to be back at the danger level. See [Rebuilding](#rebuilding-a-depleted-stock) | 1 |
| `rules` | Each has a `name` and a `method`, and may have `average_of`, `max_change` and `allow_rise_tonnes` | |
| `stresses` | Ways in which these settings might be wrong. See [Stresses](#stresses) | none |

A rule's estimate is the mean of the latest `average_of` published surveys, by default just one.

| The method's `type` | Its quota |
|-|-|
| `fixed` | `tonnes` |
| `proportional` | `rate` × the estimate |
| `ramp` | The same, but the rate falls in a straight line from `rate` at an estimate of `full_above` to 0 at `closed_below` |
| `escapement` | `rate` × the surplus, which is the part of the estimate that's above `reserve` |

A `rate` can be at most 2, either `cv` at most 3, and a bias at most 10. More is refused as a
mistake, since it's likely to be a percentage: write 12% as 0.12, 40% as 0.4, and 110% as 1.1.

**A survey that reads 30% high has a bias of 1.3.** A bias of 0.3 is accepted, but it means that the
survey reads 70% low, which makes rules look safer. That goes for a stress's `survey_bias` too.

`max_change` holds a quota within that share of the last one, with these exceptions:
- Below a ramp's `full_above`, a cut is made in full. A rise is still held.
- When it holds back an escapement rule's cut, it holds the quota no higher than the surplus. The
  cut is never deeper than the method asks for.
- After a quota of 0, there's no limit.

A share of a tiny quota is tiny too. With a `max_change` of 0.15, a fishery that reopens on 20 t
needs 40 years to pass 5,000 t, however well the stock does. To let it recover, give the rule an
`allow_rise_tonnes`. Its quota may then rise each year by the larger of that and `max_change` times
the last quota, so with 2000 it can pass 5,000 t in three years. This works with every method, has
no effect on cuts, and never lifts a quota above what the method asks for. It's 0 by default, and a
value above 0 without `max_change` is a mistake.

Each year the stock is surveyed and breeds. Then the fleet catches the quota, or as much of it as
it can, from each age in proportion to its catchability. Then natural deaths follow, the survivors
grow a year older, and the recruits join the youngest age. The breeding stock, which is the weight
of the mature fish, is then compared with the danger level.

To allow for rounding, a stock is below the danger level only if it's short by more than a billionth
of that level. That goes for its start as well as for each year's end.

## Rebuilding a depleted stock
A stock that starts below the danger level has, by default, only the first year to get back to it.
Start the first example at 10% of unfished, and every rule collapses in all 1,000 trials. To find
the rules that rebuild it by a set year, give that year as `rebuild_years`:

```json
"start": { "share_of_unfished": 0.1 },
"collapse": { "below": { "share_of_unfished": 0.15 }, "limit": 0.05, "rebuild_years": 12 },
```

Now "Ramp to 15%" and "Keep 70,000 t" are ranked, with 36 and 12 collapses. Being low at the
end of years 1 to 11 isn't held against a rule, but being low at the end of year 12, or of any later
year, is a collapse. Exactly at the level is enough, and the deadline is the same under each stress.

- **A stock that starts below the danger level is judged only from the end of year `rebuild_years`
  on.** No earlier year counts against it, however low, and even if it reached the level and slipped
  back. The report doesn't show how low it went in those years, but `--trace` does.
- A stock that starts at or above the level is judged from year 1, whatever `rebuild_years` is.
- It changes no survey, quota, catch or trace. The rebuilding years count toward the catch figures
  like any others.
- It's a whole number from 1 to the last year that's run, counting `--years`. Anything else is a
  mistake, even with `--trace`.

## Stresses
A rule should stay safe when your assumptions are wrong. List each doubt as a stress, and every rule
runs through all the trials unstressed, and again under each stress separately. It's ranked only if
it's within the unstressed limit and every stress's limit.
[examples/cod_stressed.json](examples/cod_stressed.json) is the first example with two doubts:

```json
"stresses": [
  { "name": "Survey reads high", "survey_bias": 1.3, "limit": 0.1 },
  { "name": "Poorer breeding", "recruits_times": 0.85, "from_year": 10 }
]
```

The main table still has the unstressed figures, and they order the ranked rules. A table for each
stress follows it. This is part of [the report](examples/cod_stressed.txt):

```
Rank  Rule                   Average catch (t)  Poor trial (t)  Swing  Quota caught  Collapses
   1  Take 12%                          10,608           8,907  22.7%        100.0%         12
   2  Keep 70,000 t                      8,603           6,484  55.7%         99.9%         12

Excluded, for collapsing too often:
   -  Fixed 12,000 t                     8,415           4,023   2.0%         70.1%        717
   -  Take 25%                          11,090           8,869  27.2%         99.5%        978
   -  Ramp to 15%, steadied             10,049           8,160  21.4%         99.9%         65

Excluded, for collapsing too often under a stress:
   -  Fixed 8,000 t                      7,991           8,000   0.0%         99.9%         11
   -  Ramp to 15%                       10,767           8,756  40.3%         99.9%         49

Stress: Survey reads high
Limit: at most 100 of 1,000 trials may collapse
Safe  Rule                   Average catch (t)  Poor trial (t)  Swing  Quota caught  Collapses
 yes  Take 12%                          11,204           9,383  23.1%        100.0%         50
 yes  Keep 70,000 t                      9,798           7,585  53.3%         99.9%         64
  no  Fixed 12,000 t                     8,415           4,023   2.0%         70.1%        717
  no  Take 25%                          10,156           7,935  29.5%         98.4%      1,000
  no  Ramp to 15%, steadied             10,698           8,737  20.8%         99.9%        267
 yes  Fixed 8,000 t                      7,991           8,000   0.0%         99.9%         11
  no  Ramp to 15%                       11,380           9,346  39.6%         99.9%        237
```

The old winner, "Ramp to 15%", is out: it collapses in 237 trials if the survey reads high. "Fixed
8,000 t" ignores the survey, but the next table has it collapse in 154 under poorer breeding, where
50 may. To see one trial under a stress, name it. `--trace` alone is unstressed.

    tmp/quota examples/cod_stressed.json --trace 3 --stress "Poorer breeding"

| A stress's setting | Meaning | Default |
|-|-|-|
| `name` | Its name, which no other stress may have | |
| `from_year`, `to_year` | Its first and last year, both included. It has to start by the last year that's run, counting `--years`, but may end later | the whole study |
| `recruits_times` | Multiplies the recruits bred in those years. From 0 to 2 | 1 |
| `survival_times` | Multiplies every age's survival in those years. From 0 to 1 | 1 |
| `survey_bias` | Replaces the bias of the surveys taken in those years, whenever they're published | `survey.bias` |
| `extra_delay_years` | Adds to the delay of the surveys taken in those years. Surveys come out in order, so any that's due sooner waits, and comes out with the late one | 0 |
| `limit` | The greatest share of trials that may collapse under this stress | `collapse.limit` |

A stress never moves the starting fish, the unfished level or the danger level, and each trial keeps
its breeding luck and survey errors. So use a stress in place of a second scenario: lowering
`max_recruits` there would also lower a danger level that's a share of the unfished stock, which can
make a rule look safer.

**A stress's survey settings do nothing unless a survey is taken in its years.** With `every_years`
of 3, a `survey_bias` or `extra_delay_years` for years 2 to 3 meets no survey. A stress that can't
have any effect is still run, and shows the unstressed figures, so a rule can look safe under a
stress that never reached it.

**A survey that's never published tests nothing.** A stress on the last years' surveys may show the
unstressed figures, since the study ends before they come out. With a delay as long as the study,
whether it's in `survey.delay_years` or in a stress, a rule that needs a survey keeps the opening
quota throughout, and can look safe.

## What's proved, and what's tested
The compiler proves the following for every study that finishes, unstressed and under each stress.
The proofs show that the program follows its formulas, and not that those suit a real stock. Nothing
has been compared with another fisheries tool.

- **A rule never sees the true stock.** Each year's quota is what the rule gives for the published
  surveys and the last quota. A survey's figure is the breeding stock at the start of its year,
  times its bias and its error. It's published as soon as its delay has passed and all the earlier
  surveys are out, and no sooner.
- **A quota stays within its rule's bounds.** It's between the last quota and what the method asks
  for, and after a quota above 0 it rises no faster than `max_change` and `allow_rise_tonnes` allow.
  For the same last quota, a lower estimate never gives a larger quota. An estimate below
  `closed_below`, or at or below a `reserve`, closes the fishery. Once a survey is published, an
  escapement rule whose `rate` is at most 1 never sets a quota above its estimated surplus.
- **The catch at any age never exceeds the fish present.** The stock is fished once a year, and
  loses exactly the fish that are caught. The fleet lands the quota, or all that it can catch if
  that's less. The tonnes landed are the weight of those fish, to within a billionth plus a
  microgram, though that bound is proved only up to 1,000 ages, 10^20 fish of one age and 1,000 t
  for one fish.
- **A missed quota is never rounded away.** If any year of any trial landed less than its quota, the
  figure for quota caught isn't 100.0%.
- **A trial counts once as a collapse if a year that's judged ends below the danger level, and
  otherwise not at all.** A stock that starts low is judged from its deadline on, and any other from
  year 1. More years to rebuild never add a collapse, and change no other figure and no trace.
- **Leaving more fish never counts against a rule.** In the same trial, a rule whose breeding stock
  ends every year at least as large as another's collapses only if the other does.
- **The allowance for rounding is about a billionth.** A stock at or above the danger level is never
  counted as below it. For levels from a milligram and weights up to 10^20 t, the allowance is
  between 0.999 and 1.001 billionths.
- **A rule is ranked exactly when it's within the unstressed limit and every stress's limit.** Each
  rule is handed to the report once, with its own name, average catch and collapses, and in the
  group and the order that are described above.
- **A stress changes only what it names, and only from its first year.** Its trials start from the
  scenario's fish, and are judged by the scenario's danger level and deadline. A stress that changes
  nothing gives exactly the unstressed figures.
- **The comparison is fair.** In a trial, every rule meets the same breeding luck and survey errors,
  whatever the stress. A rule's figures don't depend on which other rules or stresses are listed.
  The command uses no clock, and no chance but the seed's.

The rest is only tested:
- The tests check that the scenario and the options are read rightly, with their defaults, that
  mistakes are refused, and that a sound scenario is run.
- They check the breeding curves and the unfished stock, and so any start or danger level that's a
  share of it.
- They check that each trial and each seed has different luck, and that the noise and the good years
  have the averages, spread and persistence that were asked for.
- They check that the allowance for rounding ends at exactly a billionth, and the figures for a poor
  trial, swing and quota caught.
- They check what's printed, which includes putting each proved figure in its table, and the exit
  codes. One test works out the report's whole table from the traces of its trials, and another
  compares studies with a plain model.

Overflow is checked as the program runs. A scenario whose numbers grow too large is refused, and
gives no report.

## Working on the program
`stet prove --thorough` checks the proofs, and `stet test --thorough --scripts` runs the tests.
[NOTES.md](NOTES.md) lists the rules that any change has to keep.

The modules in src/ are the code that runs. A claim about one call of a function is at the top of
that function. Everything in src/proofs/ is only for the prover, and each longer proof has a file
there that's named for its rule, such as more_fish.stet or rebuilding.stet. Two files there,
known_stock.stet and true_stock.stet, define the terms that the claims about a trial use.

Each module's tests are beside it. Those in src/command_tests/ run the whole command, with a file
for each subject, and src/samples.tests has the scenarios that the tests share. The spec functions
and src/model.tests repeat the code on purpose. Keep them apart from it, or one slip would change
both.

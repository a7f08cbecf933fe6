1,000 trials of 50 years, seed 1
Breeding stock: 84,769 t at the start, 169,537 t if unfished
Collapse: any year that ends below 25,431 t
Limit: at most 50 of 1,000 trials may collapse

Rank  Rule                   Average catch (t)  Poor trial (t)  Swing  Quota caught  Collapses
   1  Take 12%                          10,608           8,907  22.7%        100.0%         12
   2  Keep 70,000 t                      8,603           6,484  55.7%         99.9%         12

Excluded, for collapsing too often:
   -  Fixed 12,000 t                     8,415           4,023   2.0%         70.1%        717
   -  Take 25%                          11,090           8,869  27.2%         99.5%        978
   -  Ramp to 15%, steadied             10,049           8,160  21.4%         99.9%         65

Excluded, for collapsing too often under a stress:
   -  Fixed 8,000 t                      7,991           8,000   0.0%         99.9%         11
   -  Ramp to 15%                       10,767           8,756  40.3%         99.9%         49

Stress: Survey reads high
Limit: at most 100 of 1,000 trials may collapse
Safe  Rule                   Average catch (t)  Poor trial (t)  Swing  Quota caught  Collapses
 yes  Take 12%                          11,204           9,383  23.1%        100.0%         50
 yes  Keep 70,000 t                      9,798           7,585  53.3%         99.9%         64
  no  Fixed 12,000 t                     8,415           4,023   2.0%         70.1%        717
  no  Take 25%                          10,156           7,935  29.5%         98.4%      1,000
  no  Ramp to 15%, steadied             10,698           8,737  20.8%         99.9%        267
 yes  Fixed 8,000 t                      7,991           8,000   0.0%         99.9%         11
  no  Ramp to 15%                       11,380           9,346  39.6%         99.9%        237

Stress: Poorer breeding
Limit: at most 50 of 1,000 trials may collapse
Safe  Rule                   Average catch (t)  Poor trial (t)  Swing  Quota caught  Collapses
 yes  Take 12%                           9,236           7,770  22.6%        100.0%         39
 yes  Keep 70,000 t                      6,925           5,059  60.7%         99.9%         13
  no  Fixed 12,000 t                     6,883           3,826   3.4%         57.4%        949
  no  Take 25%                           9,339           7,400  27.4%         99.5%        997
  no  Ramp to 15%, steadied              8,487           6,805  24.1%         99.9%        106
  no  Fixed 8,000 t                      7,895           8,000   0.1%         98.7%        154
  no  Ramp to 15%                        9,085           7,289  44.6%         99.9%        101

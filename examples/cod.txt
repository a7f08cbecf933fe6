1,000 trials of 50 years, seed 1
Breeding stock: 84,769 t at the start, 169,537 t if unfished
Collapse: any year that ends below 25,431 t
Limit: at most 50 of 1,000 trials may collapse

Rank  Rule                   Average catch (t)  Poor trial (t)  Swing  Quota caught  Collapses
   1  Ramp to 15%                       10,767           8,756  40.3%         99.9%         49
   2  Take 12%                          10,608           8,907  22.7%        100.0%         12
   3  Keep 70,000 t                      8,603           6,484  55.7%         99.9%         12
   4  Fixed 8,000 t                      7,991           8,000   0.0%         99.9%         11

Excluded, for collapsing too often:
   -  Fixed 12,000 t                     8,415           4,023   2.0%         70.1%        717
   -  Take 25%                          11,090           8,869  27.2%         99.5%        978
   -  Ramp to 15%, steadied             10,049           8,160  21.4%         99.9%         65

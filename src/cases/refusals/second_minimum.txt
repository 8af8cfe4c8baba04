A second minimum is refused at its line.

--- rules.txt
title Two minimums
period month
chart $0.00 to $2,000.00
old schedule Now
  bracket from $0.00 copay 7% of income
new schedule Proposed
  bracket from $0.00 copay 7% of income
  minimum fee $50.00
  minimum fee $30
household Parent
  people 2
  children 1
  price $1,200.00
--- cliffs rules.txt --report
--- exit 1
cliffs: rules.txt, line 9: the minimum fee was already given

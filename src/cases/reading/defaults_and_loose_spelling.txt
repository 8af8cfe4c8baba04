The title and the period have defaults, and capitals, dollar signs and order are free. These rules
begin with a byte-order mark, and their lines end with CR LF.

--- rules.txt
﻿# No title and no period.
CHART 0 to 4000
household Núñez family
  price 1200
  children 2
  people 4

New Schedule Plan #2
  for 3 to 4 people
    Bracket From 0 Copay 2.125% of Income
old schedule Current Fees
  bracket from 0 copay 60
  cutoff OVER 2,500.5
--- cliffs rules.txt --report
What a family keeps after childcare
Earnings from $0.00 to $4,000.00 a month

Núñez family
4 people, with 2 children in care at a full price of $1,200.00 a month

  Old: Current Fees
    Loss range  Starts at  Regained at  Earlier best  Worst loss   Worst at
    1           $2,500.51    $3,640.50     $2,440.50   $1,139.99  $2,500.51

    Jump                   Closed dot   Open dot      Change
    Cutoff over $2,500.50   $2,440.50  $1,300.50  -$1,140.00

  New: Plan #2
    No raise on this chart loses money.

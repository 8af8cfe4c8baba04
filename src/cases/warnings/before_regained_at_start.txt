A range that's regained at the chart's start gets a warning, and a cent later it's listed.

--- rules.txt
title Regained at the start, or a cent later
period month
chart $3,200.00 to $5,000.00
old schedule Now
  bracket from $0.00 copay $0
  cutoff over $2,000.00
new schedule Proposed
  bracket from $0.00 copay $0
  cutoff over $2,000.01
household Parent
  people 2
  children 1
  price $1,200.00
--- cliffs rules.txt --report
Regained at the start, or a cent later
Earnings from $3,200.00 to $5,000.00 a month

Parent
2 people, with 1 child in care at a full price of $1,200.00 a month

  Old: Now
    No raise on this chart loses money.
    Before this chart, a raise from $2,000.00 to $2,000.01 loses money.

  New: Proposed
    Loss range  Starts at  Regained at  Earlier best  Worst loss   Worst at
    1           $2,000.02    $3,200.01     $2,000.01   $1,199.99  $2,000.02

A cutoff below the chart gets a warning.

--- rules.txt
title A lowered cutoff
period month
chart $4,000.00 to $6,000.00
old schedule Now
  bracket from $0.00 copay $0
  cutoff over $4,500.00
new schedule Proposed
  bracket from $0.00 copay $0
  cutoff over $2,000.00
household Parent
  people 2
  children 1
  price $1,200.00
--- cliffs rules.txt --report
A lowered cutoff
Earnings from $4,000.00 to $6,000.00 a month

Parent
2 people, with 1 child in care at a full price of $1,200.00 a month

  Old: Now
    Loss range  Starts at  Regained at  Earlier best  Worst loss   Worst at
    1           $4,500.01    $5,700.00     $4,500.00   $1,199.99  $4,500.01

    Jump                   Closed dot   Open dot      Change
    Cutoff over $4,500.00   $4,500.00  $3,300.00  -$1,200.00

  New: Proposed
    No raise on this chart loses money.
    Before this chart, a raise from $2,000.00 to $2,000.01 loses money.

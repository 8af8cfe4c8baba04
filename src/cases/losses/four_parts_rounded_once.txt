All four parts of a copay are added up, and then rounded once.

--- rules.txt
title Four parts, rounded once
period week
chart $0.00 to $900.00
old schedule Now
  bracket from $0.00 copay $0
  bracket over $400.10 copay $5.00 + $10.00 per child + 5% of income + 10% of price
new schedule Proposed
  bracket from $0.00 copay $0
  bracket over $400.10 copay 5% of income + 10% of price
household Two children
  people 3
  children 2
  price $300.05
household Child alone
  people 1
  children 1
  price $150.00
--- cliffs rules.txt --report
Four parts, rounded once
Earnings from $0.00 to $900.00 a week

Two children
3 people, with 2 children in care at a full price of $300.05 a week

  Old: Now
    Loss range  Starts at  Regained at  Earlier best  Worst loss  Worst at
    1             $400.11      $479.06       $400.10      $75.00   $400.11

    Jump                  Closed dot  Open dot   Change
    Bracket over $400.10     $400.10   $325.09  -$75.01

  New: Proposed
    Loss range  Starts at  Regained at  Earlier best  Worst loss  Worst at
    1             $400.11      $452.74       $400.10      $50.00   $400.11

    Jump                  Closed dot  Open dot   Change
    Bracket over $400.10     $400.10   $350.09  -$50.01

Child alone
1 person, with 1 child in care at a full price of $150.00 a week

  Old: Now
    Loss range  Starts at  Regained at  Earlier best  Worst loss  Worst at
    1             $400.11      $452.74       $400.10      $50.00   $400.11

    Jump                  Closed dot  Open dot   Change
    Bracket over $400.10     $400.10   $350.09  -$50.01

  New: Proposed
    Loss range  Starts at  Regained at  Earlier best  Worst loss  Worst at
    1             $400.11      $436.95       $400.10      $35.00   $400.11

    Jump                  Closed dot  Open dot   Change
    Bracket over $400.10     $400.10   $365.09  -$35.01

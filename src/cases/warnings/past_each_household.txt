Each household gets its own warning.

--- rules.txt
title Each household has its own
period month
chart $1,000.00 to $4,000.00
old schedule Now
for 2 people
  bracket from $0.00 copay $0
  cutoff over $2,500.00
for 3 or more people
  bracket from $0.00 copay $0
  cutoff over $4,500.00
new schedule Proposed
  bracket from $0.00 copay $0
  bracket over $2,000.00 copay $100.00 per child
  cutoff from $5,000.00
household Parent
  people 2
  children 1
  price $1,200.00
household Parent of two
  people 3
  children 2
  price $200.00
--- cliffs rules.txt --report
Each household has its own
Earnings from $1,000.00 to $4,000.00 a month

Parent
2 people, with 1 child in care at a full price of $1,200.00 a month

  Old: Now
    Loss range  Starts at  Regained at  Earlier best  Worst loss   Worst at
    1           $2,500.01    $3,700.00     $2,500.00   $1,199.99  $2,500.01

    Jump                   Closed dot   Open dot      Change
    Cutoff over $2,500.00   $2,500.00  $1,300.00  -$1,200.00

  New: Proposed
    Loss range  Starts at  Regained at  Earlier best  Worst loss   Worst at
    1           $2,000.01    $2,100.00     $2,000.00      $99.99  $2,000.01
    Past this chart, a raise from $4,999.99 to $5,000.00 loses money.

    Jump                    Closed dot   Open dot    Change
    Bracket over $2,000.00   $2,000.00  $1,900.00  -$100.00

Parent of two
3 people, with 2 children in care at a full price of $200.00 a month

  Old: Now
    No raise on this chart loses money.
    Past this chart, a raise from $4,500.00 to $4,500.01 loses money.

  New: Proposed
    Loss range  Starts at  Regained at  Earlier best  Worst loss   Worst at
    1           $2,000.01    $2,200.00     $2,000.00     $199.99  $2,000.01

    Jump                    Closed dot   Open dot    Change
    Bracket over $2,000.00   $2,000.00  $1,800.00  -$200.00

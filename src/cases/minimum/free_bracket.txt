A minimum applies in a bracket whose copay is $0.

--- rules.txt
title A minimum in the free bracket
period month
chart $0.00 to $4,500.00
old schedule Now
  bracket from $0.00 copay $0
  bracket over $2,000.00 copay $120.00
  cutoff over $3,000.00
new schedule Proposed
  minimum fee $25
  bracket from $0.00 copay $0
  bracket over $2,000.00 copay $120.00
  cutoff over $3,000.00
household Parent
  people 2
  children 1
  price $1,200.00
--- cliffs rules.txt --report
A minimum in the free bracket
Earnings from $0.00 to $4,500.00 a month

Parent
2 people, with 1 child in care at a full price of $1,200.00 a month

  Old: Now
    Loss range  Starts at  Regained at  Earlier best  Worst loss   Worst at
    1           $2,000.01    $2,120.00     $2,000.00     $119.99  $2,000.01
    2           $3,000.01    $4,080.00     $2,880.00   $1,079.99  $3,000.01

    Jump                    Closed dot   Open dot      Change
    Bracket over $2,000.00   $2,000.00  $1,880.00    -$120.00
    Cutoff over $3,000.00    $2,880.00  $1,800.00  -$1,080.00

  New: Proposed
    Loss range  Starts at  Regained at  Earlier best  Worst loss   Worst at
    1           $2,000.01    $2,095.00     $1,975.00      $94.99  $2,000.01
    2           $3,000.01    $4,080.00     $2,880.00   $1,079.99  $3,000.01

    Jump                    Closed dot   Open dot      Change
    Bracket over $2,000.00   $1,975.00  $1,880.00     -$95.00
    Cutoff over $3,000.00    $2,880.00  $1,800.00  -$1,080.00

Each size of household has its own minimum, or none.

--- rules.txt
title Minimums by size
period month
chart $0.00 to $2,000.00
old schedule Now
  bracket from $0.00 copay $0
  bracket over $1,500.00 copay $20.00 per child
  minimum fee $15.00
new schedule Proposed
for 2 people
  bracket from $0.00 copay $0
  bracket over $1,500.00 copay $20.00 per child
for 3 or more people
  bracket from $0.00 copay $0
  bracket over $1,500.00 copay $20.00 per child
  minimum fee $30.00
household Parent
  people 2
  children 1
  price $1,200.00
household Two parents
  people 4
  children 2
  price $2,300.00
--- cliffs rules.txt --report --changes
Minimums by size
Earnings from $0.00 to $2,000.00 a month

Parent
2 people, with 1 child in care at a full price of $1,200.00 a month

  Old: Now
    Loss range  Starts at  Regained at  Earlier best  Worst loss   Worst at
    1           $1,500.01    $1,505.00     $1,485.00       $4.99  $1,500.01

    Jump                    Closed dot   Open dot  Change
    Bracket over $1,500.00   $1,485.00  $1,480.00  -$5.00

  New: Proposed
    Loss range  Starts at  Regained at  Earlier best  Worst loss   Worst at
    1           $1,500.01    $1,520.00     $1,500.00      $19.99  $1,500.01

    Jump                    Closed dot   Open dot   Change
    Bracket over $1,500.00   $1,500.00  $1,480.00  -$20.00

  Change from old to new, at all earnings
    Family pays   From    Through  Largest at  Old payment  New payment   Change
    less         $0.00  $1,500.00       $0.00       $15.00        $0.00  -$15.00

Two parents
4 people, with 2 children in care at a full price of $2,300.00 a month

  Old: Now
    Loss range  Starts at  Regained at  Earlier best  Worst loss   Worst at
    1           $1,500.01    $1,525.00     $1,485.00      $24.99  $1,500.01

    Jump                    Closed dot   Open dot   Change
    Bracket over $1,500.00   $1,485.00  $1,460.00  -$25.00

  New: Proposed
    Loss range  Starts at  Regained at  Earlier best  Worst loss   Worst at
    1           $1,500.01    $1,510.00     $1,470.00       $9.99  $1,500.01

    Jump                    Closed dot   Open dot   Change
    Bracket over $1,500.00   $1,470.00  $1,460.00  -$10.00

  Change from old to new, at all earnings
    Family pays   From    Through  Largest at  Old payment  New payment   Change
    more         $0.00  $1,500.00       $0.00       $15.00       $30.00  +$15.00

Steps that are under the minimum vanish.

--- rules.txt
title Small steps vanish
period month
chart $0.00 to $2,500.00
old schedule Now
  bracket from $0.00 copay $0
  bracket from $1,000.00 copay $10.00
  bracket over $1,500.00 copay $25.00
  bracket from $2,000.00 copay $60.00
new schedule Proposed
  bracket from $0.00 copay $0
  bracket from $1,000.00 copay $10.00
  bracket over $1,500.00 copay $25.00
  bracket from $2,000.00 copay $60.00
  minimum fee $25.00
household Parent
  people 2
  children 1
  price $1,200.00
--- cliffs rules.txt --report --changes
Small steps vanish
Earnings from $0.00 to $2,500.00 a month

Parent
2 people, with 1 child in care at a full price of $1,200.00 a month

  Old: Now
    Loss range  Starts at  Regained at  Earlier best  Worst loss   Worst at
    1           $1,000.00    $1,009.99       $999.99       $9.99  $1,000.00
    2           $1,500.01    $1,515.00     $1,490.00      $14.99  $1,500.01
    3           $2,000.00    $2,034.99     $1,974.99      $34.99  $2,000.00

    Jump                    Closed dot   Open dot   Change
    Bracket from $1,000.00     $990.00  $1,000.00  -$10.00
    Bracket over $1,500.00   $1,490.00  $1,475.00  -$15.00
    Bracket from $2,000.00   $1,940.00  $1,975.00  -$35.00

  New: Proposed
    Loss range  Starts at  Regained at  Earlier best  Worst loss   Worst at
    1           $2,000.00    $2,034.99     $1,974.99      $34.99  $2,000.00

    Jump                    Closed dot   Open dot   Change
    Bracket from $2,000.00   $1,940.00  $1,975.00  -$35.00

  Change from old to new, at all earnings
    Family pays   From    Through  Largest at  Old payment  New payment   Change
    more         $0.00  $1,500.00       $0.00        $0.00       $25.00  +$25.00

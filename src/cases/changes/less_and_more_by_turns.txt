A household may pay less and more by turns.

--- rules.txt
title Who pays more and who pays less
period month
chart $1,500.00 to $6,500.00
old schedule Now
  bracket from $0.00 copay $0
  bracket over $2,000.00 copay $120.00 per child
  bracket over $2,800.00 copay $300.00 per child
  cutoff over $3,600.00
new schedule Proposed
  bracket from $0.00 copay $0
  bracket from $2,200.00 copay 7% of income
  cutoff over $4,400.00
  reduce by 40% of income over $3,200.00
household Parent
  people 2
  children 1
  price $1,200.00
--- cliffs rules.txt --report --changes
Who pays more and who pays less
Earnings from $1,500.00 to $6,500.00 a month

Parent
2 people, with 1 child in care at a full price of $1,200.00 a month

  Old: Now
    Loss range  Starts at  Regained at  Earlier best  Worst loss   Worst at
    1           $2,000.01    $2,120.00     $2,000.00     $119.99  $2,000.01
    2           $2,800.01    $2,980.00     $2,680.00     $179.99  $2,800.01
    3           $3,600.01    $4,500.00     $3,300.00     $899.99  $3,600.01

    Jump                    Closed dot   Open dot    Change
    Bracket over $2,000.00   $2,000.00  $1,880.00  -$120.00
    Bracket over $2,800.00   $2,680.00  $2,500.00  -$180.00
    Cutoff over $3,600.00    $3,300.00  $2,400.00  -$900.00

  New: Proposed
    Loss range  Starts at  Regained at  Earlier best  Worst loss   Worst at
    1           $2,200.00    $2,365.58     $2,199.99     $153.99  $2,200.00
    2           $4,400.01    $4,812.00     $3,612.00     $411.99  $4,400.01

    Jump                    Closed dot   Open dot    Change
    Bracket from $2,200.00   $2,046.00  $2,200.00  -$154.00
    Cutoff over $4,400.00    $3,612.00  $3,200.00  -$412.00

  Change from old to new, at all earnings
    Family pays       From    Through  Largest at  Old payment  New payment    Change
    less         $2,000.01  $2,199.99   $2,000.01      $120.00        $0.00  -$120.00
    more         $2,200.00  $2,800.00   $2,800.00      $120.00      $196.00   +$76.00
    less         $2,800.01  $3,361.68   $2,800.01      $300.00      $196.00  -$104.00
    more         $3,361.73  $3,600.00   $3,600.00      $300.00      $412.00  +$112.00
    less         $3,600.01  $4,400.00   $3,600.01    $1,200.00      $412.00  -$788.00

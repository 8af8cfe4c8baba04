A bracket may be one cent wide, and a schedule may have no subsidy.

--- rules.txt
title No subsidy, and a bracket of one cent
period month
chart $0.00 to $5,000.00
old schedule None
  cutoff from $0.00
new schedule Proposed
  bracket from $0.00 copay $0
  bracket from $3,000.00 copay $100.00
  cutoff over $3,000.00
household Parent
  people 2
  children 1
  price $1,200.00
--- cliffs rules.txt --report --changes
No subsidy, and a bracket of one cent
Earnings from $0.00 to $5,000.00 a month

Parent
2 people, with 1 child in care at a full price of $1,200.00 a month

  Old: None
    No raise on this chart loses money.

  New: Proposed
    Loss range  Starts at  Regained at  Earlier best  Worst loss   Worst at
    1           $3,000.00    $4,199.99     $2,999.99   $1,199.98  $3,000.01

    Jump                    Closed dot   Open dot      Change
    Bracket from $3,000.00   $2,900.00  $3,000.00    -$100.00
    Cutoff over $3,000.00    $2,900.00  $1,800.00  -$1,100.00

  Change from old to new, at all earnings
    Family pays   From    Through  Largest at  Old payment  New payment      Change
    less         $0.00  $3,000.00       $0.00    $1,200.00        $0.00  -$1,200.00

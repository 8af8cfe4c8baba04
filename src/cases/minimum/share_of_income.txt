A family pays more until its share of income nears the minimum.

--- rules.txt
title A share of income passes the minimum
period month
chart $0.00 to $2,000.00
old schedule Now
  bracket from $0.00 copay 7% of income
new schedule Proposed
  bracket from $0.00 copay 7% of income
  minimum fee $50.00
household Parent
  people 2
  children 1
  price $1,200.00
--- cliffs rules.txt --report --changes
A share of income passes the minimum
Earnings from $0.00 to $2,000.00 a month

Parent
2 people, with 1 child in care at a full price of $1,200.00 a month

  Old: Now
    No raise on this chart loses money.

  New: Proposed
    No raise on this chart loses money.

  Change from old to new, at all earnings
    Family pays   From  Through  Largest at  Old payment  New payment   Change
    more         $0.00  $714.14       $0.00        $0.00       $50.00  +$50.00

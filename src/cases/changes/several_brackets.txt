One range spans several brackets, and its tie goes to the lowest earnings.

--- rules.txt
title One range over several brackets
period month
chart $0.00 to $900.00
old schedule Now
  bracket from $0.00 copay $0
  bracket over $1,000.00 copay $50.00
  bracket over $2,000.00 copay $100.00
  bracket over $3,000.00 copay $150.00
  cutoff over $4,000.00
new schedule Proposed
  bracket from $0.00 copay $10.00
  bracket over $1,000.00 copay $90.00
  bracket over $2,000.00 copay $120.00
  bracket over $3,000.00 copay $190.00
  cutoff over $4,000.00
household Parent
  people 2
  children 1
  price $1,200.00
--- cliffs rules.txt --report --changes
One range over several brackets
Earnings from $0.00 to $900.00 a month

Parent
2 people, with 1 child in care at a full price of $1,200.00 a month

  Old: Now
    No raise on this chart loses money.
    Past this chart, a raise from $1,000.00 to $1,000.01 loses money.

  New: Proposed
    No raise on this chart loses money.
    Past this chart, a raise from $1,000.00 to $1,000.01 loses money.

  Change from old to new, at all earnings
    Family pays   From    Through  Largest at  Old payment  New payment   Change
    more         $0.00  $4,000.00   $1,000.01       $50.00       $90.00  +$40.00

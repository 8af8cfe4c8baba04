Each household has its own changes, or none.

--- rules.txt
title Each household has its own changes
period month
chart $0.00 to $1,500.00
old schedule Now
for 2 people
  bracket from $0.00 copay $123.45
  bracket over $2,000.00 copay $1,300.00
for 3 or more people
  bracket from $0.00 copay $100.00 per child
  cutoff over $5,000.00
new schedule Proposed
  bracket from $0.00 copay 10% of price
  bracket over $2,000.00 copay $1,500.00
household Parent
  people 2
  children 1
  price $1,234.55
household Parent of two
  people 3
  children 2
  price $2,000.00
--- cliffs rules.txt --report --changes
Each household has its own changes
Earnings from $0.00 to $1,500.00 a month

Parent
2 people, with 1 child in care at a full price of $1,234.55 a month

  Old: Now
    No raise on this chart loses money.
    Past this chart, a raise from $2,000.00 to $2,000.01 loses money.

  New: Proposed
    No raise on this chart loses money.
    Past this chart, a raise from $2,000.00 to $2,000.01 loses money.

  Change from old to new, at all earnings
    No payment changes, apart from rounding.

Parent of two
3 people, with 2 children in care at a full price of $2,000.00 a month

  Old: Now
    No raise on this chart loses money.
    Past this chart, a raise from $5,000.00 to $5,000.01 loses money.

  New: Proposed
    No raise on this chart loses money.
    Past this chart, a raise from $2,000.00 to $2,000.01 loses money.

  Change from old to new, at all earnings
    Family pays       From    Through  Largest at  Old payment  New payment      Change
    more         $2,000.01  $5,000.00   $2,000.01      $200.00    $1,500.00  +$1,300.00
    less         $5,000.01     no end   $5,000.01    $2,000.00    $1,500.00    -$500.00

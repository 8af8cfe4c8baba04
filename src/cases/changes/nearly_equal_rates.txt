Rates that are nearly the same give one range, with no flicker.

--- rules.txt
title Rates that are nearly the same
period year
chart $0.00 to $90,000.00
old schedule Now
  bracket from $0.00 copay 7% of income
new schedule Proposed
  bracket from $0.00 copay 7.0001% of income
household Parent
  people 2
  children 1
  price $14,000.00
--- cliffs rules.txt --report --changes
Rates that are nearly the same
Earnings from $0.00 to $90,000.00 a year

Parent
2 people, with 1 child in care at a full price of $14,000.00 a year

  Old: Now
    No raise on this chart loses money.

  New: Proposed
    No raise on this chart loses money.

  Change from old to new, at all earnings
    Family pays        From      Through   Largest at  Old payment  New payment  Change
    more         $10,000.00  $199,999.85  $199,997.14   $13,999.80   $14,000.00  +$0.20

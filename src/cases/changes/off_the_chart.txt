Changes below and past the chart are listed.

--- rules.txt
title Changes below and past the chart
period month
chart $2,000.00 to $3,000.00
old schedule Now
  bracket from $0.00 copay $0
  bracket over $1,000.00 copay $50.00
new schedule Proposed
  bracket from $0.00 copay $10.00
  bracket over $1,000.00 copay $50.00
  bracket over $4,000.00 copay $25.00
  bracket from $5,000.00 copay $50.01
household Parent
  people 2
  children 1
  price $1,200.00
--- cliffs rules.txt --report --changes
Changes below and past the chart
Earnings from $2,000.00 to $3,000.00 a month

Parent
2 people, with 1 child in care at a full price of $1,200.00 a month

  Old: Now
    No raise on this chart loses money.
    Before this chart, a raise from $1,000.00 to $1,000.01 loses money.

  New: Proposed
    No raise on this chart loses money.
    Before this chart, a raise from $1,000.00 to $1,000.01 loses money.
    Past this chart, a raise from $4,999.99 to $5,000.00 loses money.

  Change from old to new, at all earnings
    Family pays       From    Through  Largest at  Old payment  New payment   Change
    more             $0.00  $1,000.00       $0.00        $0.00       $10.00  +$10.00
    less         $4,000.01  $4,999.99   $4,000.01       $50.00       $25.00  -$25.00
    more         $5,000.00     no end   $5,000.00       $50.00       $50.01   +$0.01

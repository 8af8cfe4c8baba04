A step of two cents gets a warning, and a step of one doesn't.

--- rules.txt
title Steps of one cent and two
period month
chart $0.00 to $3,000.00
old schedule Now
  bracket from $0.00 copay $0
  bracket over $3,000.00 copay $0.01
new schedule Proposed
  bracket from $0.00 copay $0
  bracket over $3,000.00 copay $0.02
household Parent
  people 2
  children 1
  price $1,200.00
--- cliffs rules.txt --report
Steps of one cent and two
Earnings from $0.00 to $3,000.00 a month

Parent
2 people, with 1 child in care at a full price of $1,200.00 a month

  Old: Now
    No raise on this chart loses money.

    Jump                    Closed dot   Open dot  Change
    Bracket over $3,000.00   $3,000.00  $2,999.99  -$0.01

  New: Proposed
    No raise on this chart loses money.
    Past this chart, a raise from $3,000.00 to $3,000.01 loses money.

    Jump                    Closed dot   Open dot  Change
    Bracket over $3,000.00   $3,000.00  $2,999.98  -$0.02

Rules with no indents, or with uneven ones, are accepted.

--- rules.txt
title Flat and uneven indents
chart $0 to $6,000
old schedule Now
for 2 people
bracket from $0 copay $0
for 3 or more people
bracket from $0 copay $0
cutoff over $3,000
new schedule Proposed
  for 2 people
    bracket from $0 copay $0
  for 3 or more people
      bracket from $0 copay $0
# The cutoff is still indented more than its for line.

   cutoff over $3,500
household Parent
  people 2
  children 1
  price $1,200
household Parent of two
people 3
children 2
price $2,000
--- cliffs rules.txt --report
Flat and uneven indents
Earnings from $0.00 to $6,000.00 a month

Parent
2 people, with 1 child in care at a full price of $1,200.00 a month

  Old: Now
    No raise on this chart loses money.

  New: Proposed
    No raise on this chart loses money.

Parent of two
3 people, with 2 children in care at a full price of $2,000.00 a month

  Old: Now
    Loss range  Starts at  Regained at  Earlier best  Worst loss   Worst at
    1           $3,000.01    $5,000.00     $3,000.00   $1,999.99  $3,000.01

    Jump                   Closed dot   Open dot      Change
    Cutoff over $3,000.00   $3,000.00  $1,000.00  -$2,000.00

  New: Proposed
    Loss range  Starts at  Regained at  Earlier best  Worst loss   Worst at
    1           $3,500.01    $5,500.00     $3,500.00   $1,999.99  $3,500.01

    Jump                   Closed dot   Open dot      Change
    Cutoff over $3,500.00   $3,500.00  $1,500.00  -$2,000.00

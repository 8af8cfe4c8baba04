A mistake is refused with --changes too.

--- rules.txt
title The same amounts on the other side
period month
chart $0.00 to $2,500.00
old schedule Now
  bracket from $0.00 copay $0
  bracket from $2,000.00 copay $100.00
  cutoff over $3,000.00
new schedule Proposed
  bracket from $0.00 copay $0
  bracket over $2,000.00 copay $100.00
  cutoff from $1,000.00
household Parent
  people 2
  children 1
  price $1,200.00
--- cliffs rules.txt --changes
--- exit 1
cliffs: rules.txt, line 11: this has to start above the bracket before it, whose first cent is $2,000.01

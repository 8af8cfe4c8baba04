An amount whose comma doesn't separate thousands is refused.

--- rules.txt
chart $0 to $6,000
old schedule Now
  bracket from $0 copay $0
new schedule Proposed
  bracket from $0 copay $0
  bracket over $2,000 copay $1,50
household Two parents
  people 5
  children 3
  price $2,300
--- cliffs rules.txt --report
--- exit 1
cliffs: rules.txt, line 6: expected an amount from $0 to $999,999,999.99, in whole cents, but found "$1,50"

A household that no "for" line covers is refused at its line.

--- rules.txt
chart $0 to $6,000
old schedule Now
  bracket from $0 copay $0
new schedule Proposed
  for 2 people
    bracket from $0 copay $0
  for 3 to 4 people
    bracket from $0 copay $0
household Two parents
  people 5
  children 3
  price $2,300
--- cliffs rules.txt --report
--- exit 1
cliffs: rules.txt, line 9: the new schedule has no rules for a household of 5

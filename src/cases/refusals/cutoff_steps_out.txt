A cutoff that's level with the "for" lines is refused.

--- rules.txt
chart $0 to $6,000
old schedule Now
  bracket from $0 copay $0
new schedule Proposed
  for 2 people
    bracket from $0 copay $0
  for 3 or more people
    bracket from $0 copay $0
  cutoff over $3,000
household Parent
  people 2
  children 1
  price $1,200
--- cliffs rules.txt --report
--- exit 1
cliffs: rules.txt, line 9: this rule isn't indented like those above it. Put it under each "for" line that it's meant for

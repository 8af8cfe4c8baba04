The rules are never overwritten, even under another spelling of their name.

--- rules.txt
chart $0 to $6,000
old schedule Now
  bracket from $0 copay $0
new schedule Proposed
  bracket from $0 copay $0
household Two parents
  people 5
  children 3
  price $2,300
--- cliffs rules.txt -o ./rules.txt
--- exit 2
cliffs: the output would overwrite the rules

A minimum that steps back out is refused, even after a comment and a blank line. These indents are
tabs.

--- rules.txt
chart $0 to $6,000
old schedule Now
  bracket from $0 copay $0
new schedule Proposed
	for 2 people
		bracket from $0 copay $0

# For everyone
minimum fee $50
	for 3 or more people
		bracket from $0 copay $0
household Parent
  people 2
  children 1
  price $1,200
--- cliffs rules.txt --report
--- exit 1
cliffs: rules.txt, line 9: this rule isn't indented like those above it. Put it under each "for" line that it's meant for

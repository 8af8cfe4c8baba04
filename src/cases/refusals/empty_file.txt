Something that the file lacks is reported with no line.

--- rules.txt
--- cliffs rules.txt
--- exit 1
cliffs: rules.txt: the file needs a line like "chart $0 to $6,000"

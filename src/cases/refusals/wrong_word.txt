A mistake is reported with its line, and nothing is saved.

--- rules.txt

cutoff at $5
--- cliffs rules.txt -o saved
--- exit 1
cliffs: rules.txt, line 2: expected "from" or "over", but found "at"

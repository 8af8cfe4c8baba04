A rules file that isn't there is refused.

--- rules.txt
--- cliffs lost
--- exit 2
cliffs: "lost": no such file or folder

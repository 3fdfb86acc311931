#!/bin/sh
# Merges exports whose folders have the same paths, and many links in common with each other. This
# takes seconds, unless every folder is compared with every other.
set -eu

python3 - <<'PY'
def links(names):
    return "".join(f'<DT><A HREF="https://x.example/{name}">Page</A>\n' for name in names)

# "Bookmark all tabs" every day, with the same ten tabs pinned.
with open("sessions.html", "w") as out:
    for day in range(2000):
        out.write(f"<DT><H3>Day {day}</H3><DL>{links([*range(10), f'day/{day}'])}</DL>\n")

# No list is closed, so each folder holds all the later ones.
with open("unclosed.html", "w") as out:
    for folder in range(600):
        out.write(f"<DT><H3>Folder {folder}</H3><DL>{links(f'{folder}/{n}' for n in range(10))}")
PY

merge_five() { timeout 60 "$PROGRAM" "$1" "$1" "$1" "$1" "$1" --out "merged-$1" > report; }

merge_five sessions.html
test "$(grep -c '<A ' merged-sessions.html)" = 2010
test "$(grep -c '<H3' merged-sessions.html)" = 2000

merge_five unclosed.html
test "$(grep -c '<A ' merged-unclosed.html)" = 6000
test "$(grep -c '<H3' merged-unclosed.html)" = 600

#!/bin/sh
# Runs README.md's examples through the built program, $PROGRAM. It starts in an empty folder.
set -eu

cp -R "$(dirname "$0")/../examples" .
"$PROGRAM" examples/laptop.html examples/desktop.html --out merged.html > report.txt
diff examples/expected/merged.html merged.html
diff examples/expected/report.txt report.txt

# README.md shows that report, indented, and then a blank line.
awk '/^    Read / { on = 1 } /^[^ ]/ { on = 0 } on' "$(dirname "$0")/../README.md" > shown
{ sed 's/^./    &/' report.txt; echo; } | diff - shown

"$PROGRAM" examples/laptop.html examples/desktop.html --keep-first --out kept.html > kept-report.txt
diff examples/expected/kept.html kept.html
diff examples/expected/kept-report.txt kept-report.txt

"$PROGRAM" examples/laptop.html examples/desktop.html --sort --out sorted.html > report.txt
diff examples/expected/sorted.html sorted.html
diff examples/expected/report.txt report.txt

# A link to an export is still that export.
cp examples/laptop.html before.html
ln -s examples/laptop.html link.html
code=0
"$PROGRAM" examples/laptop.html --out link.html --replace 2> error || code=$?
test "$code" = 1
grep -qF "can't be the output" error
cmp before.html examples/laptop.html

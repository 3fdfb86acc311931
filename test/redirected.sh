#!/bin/sh
# Sends the built program's standard output to a file that it also saves or reads.
set -eu

examples="$(dirname "$0")/../examples"
cp "$examples/laptop.html" new
cp "$examples/desktop.html" old

# The first argument is the file that the message has to name.
is_refused() {
  name=$1
  shift
  code=0
  "$PROGRAM" new old --out f "$@" 2> error || code=$?
  test "$code" = 1
  grep -qF "bookmark-merger: $name is also standard output" error
}

is_refused f --replace > f
is_refused f >> f
test ! -s f

# It goes by the file, whatever name the shell opened it under.
echo precious > f
for file in new old f; do
  ln "$file" "hard-$file"
  ln -s "$file" "soft-$file"
  for target in "$file" "hard-$file" "soft-$file"; do
    is_refused "$file" --replace >> "$target"
    is_refused "$file" --replace 1<> "$target"
  done
done
test "$(cat f)" = precious
cmp new "$examples/laptop.html"
cmp old "$examples/desktop.html"

# A copy of an export, a pipe and a device will all do.
cp new copy
"$PROGRAM" new old --out f --replace >> copy
grep -q '^Duplicates:' copy
"$PROGRAM" new old --out f --replace | grep -q '^Duplicates:'
"$PROGRAM" new old --out f --replace > /dev/null

# An export isn't changed by a refusal, a warning or an error either.
code=0
"$PROGRAM" new old --out f --replace >> old 2>&1 || code=$?
test "$code" = 1
code=0
"$PROGRAM" gone old --out f --replace 2>> hard-old || code=$?
test "$code" = 1
cmp old "$examples/desktop.html"

echo '<DL>' > part
"$PROGRAM" part --out f --replace > report 2>> part
grep -qx '  part' report
test "$(cat part)" = '<DL>'

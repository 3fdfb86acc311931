#!/bin/sh
# Sends the built program's standard output to a file that it also saves or reads.
set -eu

code=0
"$PROGRAM" "$(dirname "$0")/../examples/laptop.html" --out f --replace > f 2> error || code=$?
test "$code" = 1
grep -qF "f is also standard output" error
test ! -s f

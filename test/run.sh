#!/bin/sh
# Runs the built program, $PROGRAM, with its real Rust half. It starts in an empty folder.
set -eu

printf 'block margin-top=20 margin-bottom=-15\nblock margin-top=12 text=10\n' > page
"$PROGRAM" layout page > out
grep -qF 'block margin-top=12 text=10            # old 12..22, new 5..15' out

code=0
"$PROGRAM" layout missing 2> err || code=$?
test "$code" = 2
grep -qF 'no such file or folder' err

# Output is lost if the reader stops early, which is quiet, or if it can't be written at all.
{ code=0; "$PROGRAM" generate 1 --blocks 100000 2> err || code=$?; echo "$code" > code; } | head -n 1 > out
test "$(cat code)" = 3
test ! -s err

for command in 'compare --pages 6' 'generate 1' 'layout page' 'prune page' --help 'help prune'; do
  code=0
  "$PROGRAM" $command 1< page 2> err || code=$?
  test "$code" = 3
  grep -qF 'margins: the output is incomplete' err
done

#!/bin/sh
# Runs the built program, $PROGRAM, with its real Rust half. It starts in an empty folder.
set -eu

printf 'block margin-top=20 margin-bottom=-15\nblock margin-top=12 text=10\n' > page
"$PROGRAM" layout page > out
grep -qF 'block margin-top=12 text=10            # old 12..22, new 5..15' out

code=0
"$PROGRAM" layout missing 2> err || code=$?
test "$code" = 2
grep -qF 'no such file or folder' err

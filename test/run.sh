#!/bin/sh
# Runs the built program, $PROGRAM, on an image that's written byte by byte.
set -eu

word() { printf "\\$1\\0\\0\\0\\0\\0\\0\\0"; }

# Two cells and the root #0. Cell 0 is #1 and 4, and cell 1 is + and 3. The bytes are in octal.
{ printf '\211GRAPH\0\1'; for byte in 002 000 004 021 042 015; do word $byte; done; } > sum.grp

"$PROGRAM" run sum.grp > out
printf 'answer: 7\nrewrites: 1\nmemory cycles: 3\ncollections: 0\n' | diff - out

code=0
"$PROGRAM" run sum.grp --max-rewrites 0 > out 2> err || code=$?
test $code = 4
cmp sum.grp stopped.grp

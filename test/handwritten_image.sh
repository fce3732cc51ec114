#!/bin/sh
# Runs the built program, $PROGRAM, on an image that's written byte by byte.
. "$(dirname "$0")/helpers.sh"

word() { printf "\\$1\\0\\0\\0\\0\\0\\0\\0"; }

# Two cells and the root #0. Cell 0 is #1 and 4, and cell 1 is + and 3. The bytes are in octal.
{ printf '\211GRAPH\0\1'; for byte in 002 000 004 021 042 015; do word $byte; done; } > sum.grp

expect_exit 0 run sum.grp
printf 'answer: 7\nrewrites: 1\nmemory cycles: 3\ncollections: 0\n' | diff - out

expect_exit 4 run sum.grp --max-rewrites 0
cmp sum.grp stopped.grp

#!/bin/sh
# Runs the built program, $PROGRAM, with its graph saved to where it also prints.
set -eu

printf 'sum n = if n == 0 then 0 else n + sum (n - 1)\nmain = sum 1000\n' > sum.lazy

code=0
"$PROGRAM" run sum.lazy --cells 100 --save /dev/stdout > saved 2> err || code=$?
if [ $code = 3 ]; then "$PROGRAM" run saved | grep -qx 'answer: 500500'; fi

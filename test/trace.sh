#!/bin/sh
# Runs the built program, $PROGRAM, with a long trace whose lines stay short.
set -eu

printf 'down n = if n == 0 then 7 else down (n - 1)\nmain = down 50000\n' > loop.lazy
timeout 40 "$PROGRAM" run loop.lazy --trace | tail -n 4 | grep -qx 'answer: 7' || {
  echo "the trace didn't finish in 40 seconds"
  exit 1
}

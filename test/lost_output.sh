#!/bin/sh
# Runs the built program, $PROGRAM, with a standard output that can't all be written. `ulimit -f`
# stands in for a full disk.
set -eu

printf 'sum n = if n == 0 then 0 else n + sum (n - 1)\nmain = sum 1000\n' > sum.lazy
lost="grp: couldn't write standard output"

# Runs a command line, which may have redirections, with room for this many blocks in a file.
grp() {
  line=$2
  code=0
  said=$( (ulimit -f "$1"; eval "\"\$PROGRAM\" $line") 2>&1) || code=$?
}

expect() {
  [ "$code $said" = "$1 $2" ] || { echo "$line: expected $1 $2, but got $code $said"; exit 1; }
}

grp 8 'run sum.lazy --trace --max-rewrites 200 > trace.txt'
expect 2 "grp: reached the rewrite limit: to resume, run ./stopped.grp
$lost"
"$PROGRAM" run stopped.grp | grep -qx 'answer: 500500'

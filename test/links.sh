#!/bin/sh
# Runs the built program, $PROGRAM, in a folder that someone else has put a link in.
set -eu

mkdir clone
printf 'sum n = if n == 0 then 0 else n + sum (n - 1)\nmain = sum 1000\n' > clone/sum.lazy
echo precious > profile
ln -s ../profile clone/stopped.grp

(cd clone && "$PROGRAM" run sum.lazy --cells 100) > out 2> err || true
[ "$(head -c 9 profile)" = precious ] || { echo "a file outside the folder was replaced"; exit 1; }

#!/bin/sh
# Runs the built program, $PROGRAM, with its save aimed at an image that it also has open as a
# descriptor. `ulimit -f` stands in for a full disk.
set -eu

printf 'sum n = if n == 0 then 0 else n + sum (n - 1)\nmain = sum 1000\n' > sum.lazy
"$PROGRAM" run sum.lazy --cells 100 --save old.grp > out 2> err || test $? = 3

# Runs a command line, which may have redirections, with room for this many blocks in a file.
grp() {
  line=$2
  code=0
  (ulimit -f "$1"; eval "\"\$PROGRAM\" $line") > out 2> err || code=$?
}

complain() { echo "$line: $1, and exited with $code: $(cat err)"; exit 1; }

expect_refused() {
  cp old.grp k.grp
  grp "$1" "$2 $3 $4"
  cmp -s old.grp k.grp || complain "changed the image"
  [ $code = 2 ] && [ ! -s out ] || complain "wasn't refused"
  [ "$(cat err)" = "grp: can't save to $3, since it's a descriptor whose file isn't empty" ] \
    || complain "gave the wrong reason"
}

expect_refused 8 'run k.grp --cells 1000 --save' /dev/fd/3 '3<> k.grp'
expect_refused 8 'run k.grp --cells 1000 --save' /dev/stdin '< k.grp'
expect_refused unlimited 'build sum.lazy -o' /dev/stdout '>> k.grp'
"$PROGRAM" run k.grp | grep -qx 'answer: 500500'

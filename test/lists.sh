#!/bin/sh
# Runs the built program, $PROGRAM, on lists of a million items. Each takes about a second, and
# would take hours if an item or a collection paid for all the items before it.
set -eu

expect_exit() {
  expected=$1
  shift
  code=0
  timeout 60 "$PROGRAM" run "$@" --items 1000000 > out 2> err || code=$?
  [ "$code" = "$expected" ] || { echo "$*: exited with $code, not $expected: $(cat err)"; exit 1; }
}

field() { sed -n "s/^$1: //p" out; }

# The answer is what these awk statements print.
expect_answer() {
  awk "BEGIN { $1 }" > expected
  field answer | cmp - expected
}

# An endless list. The run stops twice, and its parts add up to the whole.
printf 'from n = n : from (n + 1)\nmain = from 1\n' > from.lazy
counting='printf "["; for (i = 1; i <= 1000000; i++) printf "%d, ", i; print "...]"'
expect_exit 0 from.lazy --cells 3000000
expect_answer "$counting"
rewrites=$(field rewrites)
expect_exit 4 from.lazy --max-rewrites 1001
expect_exit 3 stopped.grp
rewrites=$((rewrites - 1001 - $(field rewrites)))
expect_exit 0 stopped.grp --cells 3000000
expect_answer "$counting"
test "$(field rewrites)" = "$rewrites"

# The same items, written out.
awk 'BEGIN { printf "main = [1"; for (i = 2; i <= 1000000; i++) printf ", %d", i; print "]" }' > long.lazy
expect_exit 0 long.lazy --cells 2000000
expect_answer "$counting"

# Lists a million deep, of which one contains itself and the other is made as it's shown.
for main in '[main]' 'nest 0'; do
  printf 'nest n = [nest (n + 1), n]\nmain = %s\n' "$main" > deep.lazy
  expect_exit 0 deep.lazy --cells 8000000
  expect_answer 'for (i = 0; i < 1000000; i++) printf "["; printf "[...]"
    for (i = 0; i < 1000000; i++) printf ", ...]"; print ""'
done

# A few shared cells give 786,000 items, and the item after them takes thousands of collections.
cat > shared.lazy <<END
tree n = if n == 0 then [0] else let half = tree (n - 1) in [half, half]
down n = if n == 0 then true else down (n - 1)
main = [tree 18, down 2000000]
END
expect_exit 0 shared.lazy --cells 500
field answer | grep -q '\]\], true\]$'
test "$(field collections)" -gt 10000

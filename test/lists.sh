#!/bin/sh
# Runs the built program, $PROGRAM, on lists of a million items. Each takes about a second, and
# would take hours if an item or a collection paid for all the items before it.
. "$(dirname "$0")/helpers.sh"

million='--items 1000000'

# The answer is what these awk statements print.
expect_answer() {
  awk "BEGIN { $1 }" > expected
  field answer | cmp - expected
}

# An endless list. The run stops twice, and its parts add up to the whole.
printf 'from n = n : from (n + 1)\nmain = from 1\n' > from.lazy
counting='printf "["; for (i = 1; i <= 1000000; i++) printf "%d, ", i; print "...]"'
expect_exit 0 run from.lazy $million --cells 3000000
expect_answer "$counting"
rewrites=$(field rewrites)
expect_exit 4 run from.lazy $million --max-rewrites 1001
expect_exit 3 run stopped.grp $million
rewrites=$((rewrites - 1001 - $(field rewrites)))
expect_exit 0 run stopped.grp $million --cells 3000000
expect_answer "$counting"
expect_field rewrites "$rewrites"

# The same items, written out.
awk 'BEGIN { printf "main = [1"; for (i = 2; i <= 1000000; i++) printf ", %d", i; print "]" }' > long.lazy
expect_exit 0 run long.lazy $million --cells 2000000
expect_answer "$counting"

# Lists a million deep, of which one contains itself and the other is made as it's shown.
for main in '[main]' 'nest 0'; do
  printf 'nest n = [nest (n + 1), n]\nmain = %s\n' "$main" > deep.lazy
  expect_exit 0 run deep.lazy $million --cells 8000000
  expect_answer 'for (i = 0; i < 1000000; i++) printf "["; printf "[...]"
    for (i = 0; i < 1000000; i++) printf ", ...]"; print ""'
done

# A few shared cells give 786,000 items, and the item after them takes thousands of collections.
cat > shared.lazy <<END
tree n = if n == 0 then [0] else let half = tree (n - 1) in [half, half]
down n = if n == 0 then true else down (n - 1)
main = [tree 18, down 2000000]
END
expect_exit 0 run shared.lazy $million --cells 500
field answer | grep -q '\]\], true\]$'
test "$(field collections)" -gt 10000

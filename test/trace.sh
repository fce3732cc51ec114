#!/bin/sh
# Runs the built program, $PROGRAM, with long traces whose lines stay short. A line should cost what
# it prints, however many rewrites came before it, so each of these takes a few seconds. They take
# minutes if a line pays for the turns that the loop has already made.
. "$(dirname "$0")/helpers.sh"

check() {
  cat > loop.lazy <<END
down n x = if n == 0 then x else down (n - 1) x
count n = if n == 0 then 7 else count (n - 1)
even n = n == 0 || odd (n - 1)
odd n = n != 0 && even (n - 1)
main = $1
END
  expect_exit 0 run loop.lazy --cells 4000000
  grp run loop.lazy --cells 4000000 --trace 2> err | tail -n 4 | cmp -s - out \
    || complain "took over a minute, or changed the answer or the counts of $1"
}

# The loop's result is the answer, an operand, a condition, a function, or shared.
check 'count 50000'
check '1 + count 50000'
check 'if even 50000 then 1 else 2'
check 'down 50000 (K 7) 0'
check 'let x = count 50000 in x * x'

# A finished loop's result is kept while another runs.
check 'let x = count 50000 in x + count 50000 + x'

#!/bin/sh
# Runs the built program, $PROGRAM, on long runs and deep graphs.
. "$(dirname "$0")/helpers.sh"

# 28 million rewrites are the same in a tiny pool as in a large one.
cp "$examples/fibonacci.lazy" .
expect_exit 0 run fibonacci.lazy
expect_field answer 832040
rewrites=$(field rewrites)
expect_exit 0 run fibonacci.lazy --cells 300
expect_field answer 832040
expect_field rewrites "$rewrites"

# A million additions wait at once. The run stops twice, and its parts add up to the whole.
sed 's/^main = .*/main = sum 1000000/' "$examples/sum.lazy" > deep.lazy
expect_exit 0 run deep.lazy --cells 20000000
rewrites=$(field rewrites)
expect_exit 3 run deep.lazy --cells 1000
rewrites=$((rewrites - $(field rewrites)))
expect_exit 3 run stopped.grp
rewrites=$((rewrites - $(field rewrites)))
expect_exit 0 show stopped.grp
expect_exit 0 run stopped.grp --cells 3000000
expect_field answer 500000500000
expect_field rewrites "$rewrites"

# A loop of a million turns keeps nothing.
printf 'down n = if n == 0 then true else down (n - 1)\nmain = down 1000000\n' > loop.lazy
expect_exit 0 run loop.lazy --cells 50
expect_field answer true

# A fault finds that loop's result, even at the end of a million forwarding cells.
printf 'down n = if n == 0 then 7 else down (n - 1)\nx = down 1000000\nmain = (x > 0) + x\n' > fault.lazy
for cells in 50 20000000; do
  expect_exit 1 run fault.lazy --cells $cells
  grep -q ', in + true 7$' err
done

# A program with 100,000 definitions, and an expression with as many terms.
awk 'BEGIN {
  for (i = 0; i < 100000; i++) print "v" i " = 1 + v" i + 1
  printf "v100000 = 0\nf x = 0"
  for (i = 0; i < 100000; i++) printf " + x"
  print "\nmain = f v0"
}' > long.lazy
expect_exit 0 run long.lazy
expect_field answer 10000000000

#!/bin/sh
# Runs the built program, $PROGRAM, with a standard output that can't all be written.
. "$(dirname "$0")/helpers.sh"

cp "$examples/sum.lazy" .
lost="grp: couldn't write standard output"

capture_with_room 8 'run sum.lazy --trace --max-rewrites 200 > trace.txt'
expect_said 2 "grp: reached the rewrite limit: to resume, run ./stopped.grp
$lost"
expect_resumes stopped.grp

# However a command ends, losing any of its output adds one line and changes the exit code.
printf 'down n = if n == 0 then 1 / 0 else down (n - 1)\nmain = down 100\n' > fault.lazy
printf 'main = 1 : main\n' > ones.lazy
"$PROGRAM" build sum.lazy -o sum.grp

for command in 'show sum.lazy' 'run ones.lazy --items 100000' 'run fault.lazy --trace' \
  'run sum.lazy --trace --cells 50' 'run sum.lazy --trace --max-rewrites 50' 'run --help'; do
  cp sum.grp stopped.grp
  capture "$command > whole"
  usual_code=$(exit_code) usual=$(said)
  mv stopped.grp usual.grp
  for output in '> out' '> /dev/full' '>&-' '1< whole'; do
    cp sum.grp stopped.grp
    capture_with_room 2 "$command $output"
    if cmp -s whole out; then
      expect_said $usual_code "$usual"
    else
      expect_said 2 "${usual:+$usual
}$lost"
    fi

    cmp usual.grp stopped.grp
  done
done

# A failed save is reported too.
capture_with_room 1 'run sum.lazy --trace --cells 100 > /dev/full'
expect_said 2 "grp: out of cells, and couldn't save the graph: ./stopped.grp: it's too large
$lost"

# An image that's lost there is a failed save.
capture 'build sum.lazy -o /dev/stdout > /dev/full'
expect_said 2 'grp: /dev/stdout: the disk is full'

# A reader that leaves early ends the command quietly.
mkfifo pipe
for command in 'run sum.lazy --trace' 'run ones.lazy --items 1000000'; do
  head -c 1 < pipe > first_byte &
  capture "$command > pipe"
  wait
  expect_said 141 ''
done

# So does one that has gone before the first write, even if the caller ignores SIGPIPE.
for action in - ''; do
  trap "$action" PIPE
  capture 'show sum.lazy 3<> pipe > pipe 3<&-'
  expect_said 141 ''
done

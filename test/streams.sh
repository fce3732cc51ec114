#!/bin/sh
# Runs the built program, $PROGRAM, with its graph saved to each place that its output may go.
# A run either leaves a graph that resumes, or is refused before it begins.
. "$(dirname "$0")/helpers.sh"

cp "$examples/sum.lazy" .
ln -s /dev/stdout link

# Like `capture`, these send standard output to the file out, and standard error to err.
appended() { grp "$@" >> out 2>> err; }
to_pipes() { { grp "$@" | cat > out; } 2>&1 | cat > err; }

is_refused() { [ "$(exit_code)" = 2 ] && [ ! -s out ] && grep -q 'where the run prints' err; }

# Saves to $1, which leads to the file $2.
check() {
  rm -f out err other
  $streams run sum.lazy $stop --save "$1"
  if [ "$2" != other ] && is_refused; then return; fi
  expect_code $stopped
  expect_resumes "$2"
}

for streams in capture appended to_pipes; do
  for stop in "--cells 100" "--max-rewrites 5" "--max-rewrites 5 --trace"; do
    case $stop in --cells*) stopped=3 ;; *) stopped=4 ;; esac
    for path in /dev/stdout /dev/fd/1 link; do check $path out; done
    for path in /dev/stderr /dev/fd/2; do check $path err; done
    check other other
  done
done

# A graph may be thrown away along with the output, and `build` prints nothing but its image.
grp run sum.lazy --cells 100 --save /dev/null > /dev/null 2>&1
expect_code 3
grp build sum.lazy -o /dev/stdout | expect_resumes /dev/stdin

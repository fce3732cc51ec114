#!/bin/sh
# Runs the built program, $PROGRAM, with its graph saved to each place that its output may go.
# A run either leaves a graph that resumes, or is refused before it begins.
set -eu

printf 'sum n = if n == 0 then 0 else n + sum (n - 1)\nmain = sum 1000\n' > sum.lazy
ln -s /dev/stdout link

run() {
  code=0
  "$PROGRAM" run sum.lazy "$@" || code=$?
  echo $code > code
}

# Each of these sends standard output to the file out, and standard error to err.
to_files() { run "$@" > out 2> err; }
appended() { run "$@" >> out 2>> err; }
to_pipes() { { run "$@" | cat > out; } 2>&1 | cat > err; }

resumes() { [ "$(cat code)" = "$1" ] && "$PROGRAM" run "$2" | grep -qx 'answer: 500500'; }
is_refused() { [ "$(cat code)" = 2 ] && [ ! -s out ] && grep -q 'where the run prints' err; }

check() {
  rm -f out err other
  $streams $stop --save "$1"
  resumes $stopped "$2" || { [ "$2" != other ] && is_refused; } || {
    echo "$streams $stop --save $1: exited with $(cat code), and left no graph that resumes"
    exit 1
  }
}

for streams in to_files appended to_pipes; do
  for stop in "--cells 100" "--max-rewrites 5" "--max-rewrites 5 --trace"; do
    case $stop in --cells*) stopped=3 ;; *) stopped=4 ;; esac
    for path in /dev/stdout /dev/fd/1 link; do check $path out; done
    for path in /dev/stderr /dev/fd/2; do check $path err; done
    check other other
  done
done

# A graph may be thrown away along with the output, and `build` prints nothing but its image.
run --cells 100 --save /dev/null > /dev/null 2>&1
test "$(cat code)" = 3
"$PROGRAM" build sum.lazy -o /dev/stdout | "$PROGRAM" run /dev/stdin | grep -qx 'answer: 500500'

# A device doesn't keep the graph, so the run only says why it stopped.
said() { [ "$(cat code) $(cat err)" = "$1" ] || { echo "expected $1: $(cat code err)"; exit 1; }; }

ln -s /dev/null nowhere
for path in /dev/null nowhere; do
  to_files --cells 100 --save $path
  said '3 grp: out of cells'
  to_files --max-rewrites 5 --save $path
  said '4 grp: reached the rewrite limit'
done

# A descriptor that leads to a file does keep it, and one that leads to a pipe can't be saved to.
is_pipe="it's a pipe, a socket or a device that can't be used here"
to_files --max-rewrites 5 --save /dev/fd/3 3> kept
said '4 grp: reached the rewrite limit: to resume, run /dev/fd/3'
to_files --max-rewrites 5 --save /dev/fd/3 --trace 3>&1 | cat
said "2 grp: /dev/fd/3: $is_pipe"
test ! -s out

# Nor can a named pipe, even if it has a reader.
mkfifo pipe
to_files --cells 100 --save pipe --trace 3<> pipe
said "2 grp: pipe: $is_pipe"
test ! -s out

# A missing folder or descriptor is found before the run too, within the program's real limits.
ln -s no/x.grp dangling
for path in no/x.grp dangling /dev/fd/9; do
  to_files --save $path 9>&-
  said "2 grp: $path: no such file or folder"
  test ! -s out
done

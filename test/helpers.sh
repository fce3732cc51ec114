# What the scripts here share. Each starts in an empty folder, with the built program in $PROGRAM.
set -eu

examples=$(cd "$(dirname "$0")/../examples" && pwd)
top=$PWD
room=unlimited

# Runs the program for a minute at most. The arguments are read again as a command line, so they may
# have redirections in quotes. The line and the exit code go in files, which outlast a pipeline.
grp() {
  echo "$*" > "$top/line"
  code=0
  (ulimit -f $room; eval "timeout 60 \"\$PROGRAM\" $*") || code=$?
  echo $code > "$top/code"
}

# Does the same, with standard output in the file out, and standard error in err.
capture() { grp "$@" > "$top/out" 2> "$top/err"; }

# Does that with room for only $1 blocks in a file, which stands in for a full disk.
capture_with_room() {
  room=$1
  shift
  capture "$@"
  room=unlimited
}

write_text() { echo precious > "$1"; }

# The rest are about the last command that `grp` ran.
exit_code() { cat "$top/code"; }
said() { cat "$top/err"; }
field() { sed -n "s/^$1: //p" "$top/out"; }

complain() {
  echo "grp $(cat "$top/line"): $1. It exited with $(exit_code): $(said)" >&2
  exit 1
}

expect_code() { [ "$(exit_code)" = "$1" ] || complain "should have exited with $1"; }
expect_field() { [ "$(field "$1")" = "$2" ] || complain "gave $1: $(field "$1"), not $2"; }
expect_nothing_printed() { [ ! -s "$top/out" ] || complain "printed something"; }

# It exited with $1, and $2 is all that it said.
expect_said() {
  expect_code "$1"
  [ "$(said)" = "$2" ] || complain "should have said \"$2\""
}

# It printed nothing, and gave this reason.
expect_refused() {
  expect_said 2 "grp: $1"
  expect_nothing_printed
}

# It refused to replace what `write_text` had put in this file.
expect_text_kept() {
  echo precious | cmp -s - "$1" || complain "changed the text"
  expect_code 2
  said | grep -q "would overwrite a file that isn't an image" || complain "gave the wrong reason"
}

# This image resumes to the answer of examples/sum.lazy.
expect_resumes() {
  "$PROGRAM" run "$1" | grep -qx 'answer: 500500' || complain "left no graph in $1 that resumes"
}

# Captures a command, which has to exit with $1.
expect_exit() {
  expected=$1
  shift
  capture "$@"
  expect_code "$expected"
}

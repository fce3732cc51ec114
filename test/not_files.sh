#!/bin/sh
# Runs the built program, $PROGRAM, with a --save that can't be an ordinary file: a device, a named
# pipe, or a name in a missing folder.
. "$(dirname "$0")/helpers.sh"

cp "$examples/sum.lazy" .

# A device doesn't keep the graph, so the run only says why it stopped.
ln -s /dev/null nowhere
for path in /dev/null nowhere; do
  capture run sum.lazy --cells 100 --save $path
  expect_said 3 'grp: out of cells'
  capture run sum.lazy --max-rewrites 5 --save $path
  expect_said 4 'grp: reached the rewrite limit'
done

# A named pipe is refused before the run, even if it has a reader.
mkfifo pipe
capture run sum.lazy --cells 100 --save pipe --trace 3<> pipe
expect_refused "pipe: it's a pipe, a socket or a device that can't be used here"

# So is a missing folder, which has to be found within the program's real limits.
ln -s no/x.grp dangling
for path in no/x.grp dangling; do
  capture run sum.lazy --save $path
  expect_refused "$path: no such file or folder"
done

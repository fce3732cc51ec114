#!/bin/sh
# Runs the built program, $PROGRAM, with its save aimed at a text. However the text is reached, and
# whenever it gets there, it has to be kept.
set -eu

printf 'sum n = if n == 0 then 0 else n + sum (n - 1)\nmain = sum 1000\n' > sum.lazy
"$PROGRAM" build sum.lazy -o sum.grp
echo precious > text

grp() {
  code=0
  timeout 60 "$PROGRAM" "$@" 2> err || code=$?
  echo $code > code
}

complain() { echo "$1: exited with $(cat code): $(cat err)"; exit 1; }

expect_kept() {
  cmp -s text stopped.grp || complain "$1 changed the text"
  [ "$(cat code)" = 2 ] && grep -q "would overwrite a file that isn't an image" err || complain "$1"
}

# The trace is much longer than a pipe holds, so the run is under way until the rest is read.
write_text_meanwhile() { read -r _; cp text stopped.grp; cat > out; }

for set_up in "rm -f" "cp /dev/null" "cp sum.grp"; do
  for stop in "--cells 1000" "--max-rewrites 5000"; do
    for save in "" "--save stopped.grp"; do
      $set_up stopped.grp
      grp run sum.lazy --trace $stop $save | write_text_meanwhile
      expect_kept "after $set_up, a run with $stop $save"
      grep -q "couldn't save the graph" err || complain "$stop $save"
    done
  done
done

# Any other name is judged by the file that it leads to.
ln -s stopped.grp link
ln -s link onward
for name in link onward /dev/fd/3; do
  for command in "build sum.lazy -o" "run sum.lazy --cells 100 --save"; do
    cp text stopped.grp
    grp $command $name > out 3>> stopped.grp
    expect_kept "$command $name"
    [ ! -s out ] || complain "$command $name printed something"

    head -c 10 sum.grp > stopped.grp
    grp $command $name > out 3>> stopped.grp
    if [ $name = /dev/fd/3 ]; then
      [ "$(cat code)" = 2 ] && head -c 10 sum.grp | cmp -s - stopped.grp
    else
      "$PROGRAM" run stopped.grp | grep -qx 'answer: 500500'
    fi || complain "$command $name"
  done
done

# So is standard output, when it's a file.
cp text stopped.grp
grp build sum.lazy -o /dev/stdout >> stopped.grp
expect_kept "appending"
grp build sum.lazy -o /dev/stdout 1<> stopped.grp
expect_kept "writing in place"
grp build sum.lazy -o /dev/stdout > stopped.grp
cmp -s sum.grp stopped.grp || complain "writing to an emptied file"

# A caller may collect the output in a file that has no name.
{ rm unnamed; grp build sum.lazy -o /dev/stdout >&3; cmp sum.grp - <&4; } 3> unnamed 4< unnamed

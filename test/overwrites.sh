#!/bin/sh
# Runs the built program, $PROGRAM, with its save aimed at a text. However the text is reached, and
# whenever it gets there, it has to be kept.
. "$(dirname "$0")/helpers.sh"

cp "$examples/sum.lazy" .
"$PROGRAM" build sum.lazy -o sum.grp
echo precious > text

expect_kept() {
  cmp -s text stopped.grp || complain "changed the text"
  expect_code 2
  grep -q "would overwrite a file that isn't an image" err || complain "gave the wrong reason"
}

# The trace is much longer than a pipe holds, so the run is under way until the rest is read.
write_text_meanwhile() { read -r _; cp text stopped.grp; cat > out; }

for set_up in "rm -f" "cp /dev/null" "cp sum.grp"; do
  for stop in "--cells 1000" "--max-rewrites 5000"; do
    for save in "" "--save stopped.grp"; do
      $set_up stopped.grp
      grp run sum.lazy --trace $stop $save 2> err | write_text_meanwhile
      expect_kept
      grep -q "couldn't save the graph" err || complain "didn't fail at its save, after $set_up"
    done
  done
done

# Any other name is judged by the file that it leads to.
ln -s stopped.grp link
ln -s link onward
for name in link onward /dev/fd/3; do
  for command in "build sum.lazy -o" "run sum.lazy --cells 100 --save"; do
    cp text stopped.grp
    capture $command $name 3>> stopped.grp
    expect_kept
    [ ! -s out ] || complain "printed something"

    head -c 10 sum.grp > stopped.grp
    capture $command $name 3>> stopped.grp
    if [ $name = /dev/fd/3 ]; then
      [ "$(exit_code)" = 2 ] && head -c 10 sum.grp | cmp -s - stopped.grp
    else
      expect_resumes stopped.grp
    fi || complain "didn't keep the damaged image"
  done
done

# So is standard output, when it's a file.
cp text stopped.grp
capture 'build sum.lazy -o /dev/stdout >> stopped.grp'
expect_kept
capture 'build sum.lazy -o /dev/stdout 1<> stopped.grp'
expect_kept
capture 'build sum.lazy -o /dev/stdout > stopped.grp'
cmp -s sum.grp stopped.grp || complain "didn't save"

# A caller may collect the output in a file that has no name.
{ rm unnamed; grp build sum.lazy -o /dev/stdout >&3; cmp sum.grp - <&4; } 3> unnamed 4< unnamed

#!/bin/sh
# Runs the built program, $PROGRAM, with its save aimed at a text. The text has to be kept, even if
# it gets there during the run, or is behind a link.
. "$(dirname "$0")/helpers.sh"

cp "$examples/sum.lazy" .
"$PROGRAM" build sum.lazy -o sum.grp

# The trace is much longer than a pipe holds, so the run is under way until the rest is read.
write_text_meanwhile() { read -r _; write_text stopped.grp; cat > out; }

for set_up in "rm -f" "cp /dev/null" "cp sum.grp"; do
  for stop in "--cells 1000" "--max-rewrites 5000"; do
    for save in "" "--save stopped.grp"; do
      $set_up stopped.grp
      grp run sum.lazy --trace $stop $save 2> err | write_text_meanwhile
      expect_text_kept stopped.grp
      grep -q "couldn't save the graph" err || complain "didn't fail at its save, after $set_up"
    done
  done
done

# A link is judged by the file that it leads to, so a text is kept, and a damaged image is replaced.
ln -s stopped.grp link
ln -s link onward
for name in link onward; do
  for command in "build sum.lazy -o" "run sum.lazy --cells 100 --save"; do
    write_text stopped.grp
    capture $command $name 3>> stopped.grp
    expect_text_kept stopped.grp
    expect_nothing_printed

    head -c 10 sum.grp > stopped.grp
    capture $command $name 3>> stopped.grp
    expect_resumes stopped.grp
  done
done

#!/bin/sh
# Runs the built program, $PROGRAM, with its save aimed at an image that it also has open as a
# descriptor. `ulimit -f` stands in for a full disk.
set -eu

printf 'sum n = if n == 0 then 0 else n + sum (n - 1)\nmain = sum 1000\n' > sum.lazy
"$PROGRAM" run sum.lazy --cells 100 --save old.grp > out 2> err || test $? = 3

# Runs a command line, which may have redirections, with room for this many blocks in a file.
grp() {
  line=$2
  code=0
  (ulimit -f "$1"; eval "\"\$PROGRAM\" $line") > out 2> err || code=$?
}

complain() { echo "$line: $1, and exited with $code: $(cat err)"; exit 1; }

expect_refused() {
  cp old.grp k.grp
  grp "$1" "$2 $3 $4"
  cmp -s old.grp k.grp || complain "changed the image"
  [ $code = 2 ] && [ ! -s out ] || complain "wasn't refused"
  [ "$(cat err)" = "grp: can't save to $3, since it's a descriptor whose file isn't empty" ] \
    || complain "gave the wrong reason"
}

expect_refused 8 'run k.grp --cells 1000 --save' /dev/fd/3 '3<> k.grp'
expect_refused 8 'run k.grp --cells 1000 --save' /dev/stdin '< k.grp'
expect_refused unlimited 'build sum.lazy -o' /dev/stdout '>> k.grp'
"$PROGRAM" run k.grp | grep -qx 'answer: 500500'

# However a save reaches an image, and wherever the disk fills, the file ends up with the new image
# if the command says that it saved, and with the old one if it doesn't.
check_whole() {
  for command in 'build big.grp -o' 'run k.grp --cells 1000 --save' 'run k.grp --max-rewrites 9 --save'; do
    cp old.grp k.grp
    grp unlimited "$command new.grp"
    saved=$code
    for room in 0 1 8 unlimited; do
      cp old.grp k.grp
      grp $room "$command $1"
      case $code in
        "$saved") cmp -s new.grp k.grp || complain "didn't leave the new image in $room blocks" ;;
        2) cmp -s old.grp k.grp || complain "didn't keep the old image in $room blocks" ;;
        *) complain "neither saved nor failed" ;;
      esac
    done
  done
}

grp unlimited 'run sum.lazy --cells 1000 --save big.grp'
ln -s k.grp alias
ln -s /dev/fd/3 three
ln -s /dev/fd descriptors

# A file's own name works, even if the file is open, or the name passes through /dev.
for name in k.grp alias '"/dev/..$PWD/k.grp"'; do
  check_whole "$name 3<> k.grp"
  [ $code = 4 ] || complain "didn't save"
done

# A descriptor is refused, even for a run that would have finished.
check_descriptor() {
  check_whole "$1"
  cp old.grp k.grp
  grp unlimited "run sum.lazy --trace --save $1"
  [ $code = 2 ] && [ ! -s out ] && cmp -s old.grp k.grp || complain "wasn't refused before the run"
}

for mode in '<' '<>' '>>'; do
  for name in /dev/fd/3 //dev/./fd//3 /./dev/fd/3 /dev/../dev/fd/3 /proc/self/fd/3 three descriptors/3; do
    check_descriptor "$name 3$mode k.grp"
  done

  check_descriptor "/dev/stdin 0$mode k.grp"
  check_descriptor "/dev/stdout 1$mode k.grp"
  check_descriptor "/dev/fd/1 1$mode k.grp"
done

check_descriptor '/dev/fd/3/k.grp 3< .'

# An empty file has nothing to lose.
for way in '/dev/fd/3 3<>' '/dev/fd/3 3>>' '/dev/stdin <' '/dev/stdout >>'; do
  : > k.grp
  grp unlimited "build big.grp -o $way k.grp"
  [ $code = 0 ] && cmp -s big.grp k.grp || complain "didn't save"
done

# The reason for refusing mustn't land in the image either.
for way in '/dev/stderr 2>> k.grp' '/dev/fd/2 2<> k.grp' '/dev/stdout >> k.grp 2>&1'; do
  check_descriptor "$way"
done

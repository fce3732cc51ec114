#!/bin/sh
# Runs the built program, $PROGRAM, with its save aimed at a descriptor, such as /dev/fd/3. That may
# lead to an image, a text, an empty file or a pipe, or not be open.
. "$(dirname "$0")/helpers.sh"

cp "$examples/sum.lazy" .
expect_exit 3 run sum.lazy --cells 100 --save old.grp
expect_exit 0 build sum.lazy -o sum.grp

# An image can't be replaced in one step through a descriptor, so it's kept.
check_image_kept() {
  cp old.grp k.grp
  capture_with_room "$@"
  cmp -s old.grp k.grp || complain "changed the image"
  expect_refused "can't save to $3, since it's a descriptor whose file isn't empty"
}

check_image_kept 8 'run k.grp --cells 1000 --save' /dev/fd/3 '3<> k.grp'
check_image_kept 8 'run k.grp --cells 1000 --save' /dev/stdin '< k.grp'
check_image_kept unlimited 'build sum.lazy -o' /dev/stdout '>> k.grp'
expect_resumes k.grp

# However a save reaches an image, and wherever the disk fills, the file ends up with the new image
# if the command says that it saved, and with the old one if it doesn't.
check_whole() {
  for command in 'build big.grp -o' 'run k.grp --cells 1000 --save' 'run k.grp --max-rewrites 9 --save'; do
    cp old.grp k.grp
    capture "$command new.grp"
    saved=$(exit_code)
    for blocks in 0 1 8 unlimited; do
      cp old.grp k.grp
      capture_with_room $blocks "$command $1"
      case $(exit_code) in
        "$saved") cmp -s new.grp k.grp || complain "didn't leave the new image in $blocks blocks" ;;
        2) cmp -s old.grp k.grp || complain "didn't keep the old image in $blocks blocks" ;;
        *) complain "neither saved nor failed" ;;
      esac
    done
  done
}

expect_exit 3 run sum.lazy --cells 1000 --save big.grp
ln -s k.grp alias
ln -s /dev/fd/3 three
ln -s /dev/fd descriptors

# A file's own name works, even if the file is open, or the name passes through /dev.
for name in k.grp alias '"/dev/..$PWD/k.grp"'; do
  check_whole "$name 3<> k.grp"
  [ $(exit_code) = 4 ] || complain "didn't save"
done

# A descriptor is refused, even for a run that would have finished.
check_descriptor() {
  check_whole "$1"
  cp old.grp k.grp
  capture "run sum.lazy --trace --save $1"
  [ $(exit_code) = 2 ] && [ ! -s out ] && cmp -s old.grp k.grp || complain "wasn't refused before the run"
}

for mode in '<' '<>' '>>'; do
  for name in /dev/fd/3 //dev/./fd//3 /./dev/fd/3 /dev/../dev/fd/3 /proc/self/fd/3 three descriptors/3; do
    check_descriptor "$name 3$mode k.grp"
  done

  check_descriptor "/dev/stdin 0$mode k.grp"
  check_descriptor "/dev/stdout 1$mode k.grp"
  check_descriptor "/dev/fd/1 1$mode k.grp"
done

check_descriptor '/dev/fd/3/k.grp 3< .'

# The reason for refusing mustn't land in the image either.
for way in '/dev/stderr 2>> k.grp' '/dev/fd/2 2<> k.grp' '/dev/stdout >> k.grp 2>&1'; do
  check_descriptor "$way"
done

# A text is kept too, and so is a damaged image.
for command in "build sum.lazy -o" "run sum.lazy --cells 100 --save"; do
  write_text k.grp
  capture "$command /dev/fd/3 3>> k.grp"
  expect_text_kept k.grp
  expect_nothing_printed

  head -c 10 sum.grp > k.grp
  expect_exit 2 "$command /dev/fd/3 3>> k.grp"
  head -c 10 sum.grp | cmp -s - k.grp || complain "changed the damaged image"
done

for mode in '>>' '<>'; do
  write_text k.grp
  capture "build sum.lazy -o /dev/stdout 1$mode k.grp"
  expect_text_kept k.grp
done

# An empty file has nothing to lose.
for way in '/dev/fd/3 3<>' '/dev/fd/3 3>>' '/dev/stdin <' '/dev/stdout >>'; do
  : > k.grp
  capture "build big.grp -o $way k.grp"
  [ $(exit_code) = 0 ] && cmp -s big.grp k.grp || complain "didn't save"
done

write_text k.grp
capture 'build sum.lazy -o /dev/stdout > k.grp'
cmp -s sum.grp k.grp || complain "didn't save to a file that the shell had emptied"

capture 'run sum.lazy --max-rewrites 5 --save /dev/fd/3 3> kept'
expect_said 4 'grp: reached the rewrite limit: to resume, run /dev/fd/3'

# A caller may collect the output in a file that has no name.
{ rm unnamed; capture 'build sum.lazy -o /dev/stdout >&3'; cmp sum.grp - <&4; } 3> unnamed 4< unnamed

# A run is refused if the descriptor leads to a pipe, or isn't open.
capture run sum.lazy --max-rewrites 5 --save /dev/fd/3 --trace 3>&1 | cat
expect_refused "/dev/fd/3: it's a pipe, a socket or a device that can't be used here"
capture 'run sum.lazy --save /dev/fd/9 9>&-'
expect_refused '/dev/fd/9: no such file or folder'

#!/bin/sh
# Runs the built program, $PROGRAM, in a folder that someone else has put a link in. Wherever that
# leads, and whenever it appears, no file that the command didn't name may change or be made.
. "$(dirname "$0")/helpers.sh"

set_up() {
  rm -rf home
  mkdir -p home/clone
  cd home/clone
  cp "$examples/sum.lazy" .
  "$PROGRAM" build sum.lazy -o sum.grp
  echo precious > ../profile
  ln -s ../profile onward
  mkfifo pipe
}

contents() { cksum ../profile sum.lazy sum.grp; ls -AR .. | grep -v '^stopped.grp$'; }

# The run opens its program once it has started, and only then can the pipe be opened to write.
link_before() { ln -s "$1" stopped.grp; capture run sum.grp $2; }
link_during() {
  timeout 60 sh -c '{ ln -s "$1" stopped.grp; cat sum.grp; } > pipe' sh "$1" &
  capture run pipe $2
}

for target in ../profile "$top/home/profile" onward sum.lazy sum.grp missing ../missing; do
  for stop in "--cells 100" "--max-rewrites 5"; do
    for link in link_before link_during; do
      set_up
      before=$(contents)
      $link "$target" "$stop"
      wait
      [ "$(contents)" = "$before" ] || complain "wrote a file, given a link to $target"
      expect_code 2
      said | grep -q 'stopped.grp: access is denied' || complain "wasn't denied a link to $target"
      cd "$top"
    done
  done
done

# A link that the command names is followed.
set_up
ln -s ../kept.grp stopped.grp
expect_exit 3 run sum.lazy --cells 100 --save stopped.grp
expect_resumes ../kept.grp

# Whatever has the default name, it makes no difference until a run saves.
outcome() { grp run "$@" 2>&1; echo "exit $(exit_code)"; }

cd "$top"
for make in 'ln -s stopped.grp' 'ln -s back' 'ln -s stopped.grp/x' 'ln -s sum.lazy/x' \
  "ln -s $(printf %0300d 0)" 'ln -s missing/x' 'ln -s ../profile' 'ln -s ..' 'ln -s pipe' \
  'ln -s /dev/stdout' 'ln -s sum.lazy' 'ln -s sum.grp' mkdir mkfifo 'cp ../profile'; do
  set_up
  ln -s stopped.grp back
  echo 'main = 1 / (1 - 1)' > zero.lazy
  for file in sum.lazy sum.grp zero.lazy; do
    usual=$(outcome $file)
    $make stopped.grp
    [ "$(outcome $file)" = "$usual" ] || { echo "$make, $file: $(outcome $file)"; exit 1; }
    case $(outcome $file --max-rewrites 1) in
      *"grp: reached the rewrite limit, and couldn't save the graph: "*"exit 2") ;;
      *) echo "$make, $file: didn't fail at its save"; exit 1 ;;
    esac
    rm -r stopped.grp
  done
  cd "$top"
done

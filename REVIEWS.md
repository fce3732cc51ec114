# Reviews

## 2027-01-08, of 8dfdc01
One small bug. I saw no wrong answer, wrong fault line or panic.

### Bug: a link named stopped.grp that leads to itself stops a program's text from running

    $ echo 'main = 6 * 7' > m.lazy
    $ ln -s stopped.grp stopped.grp
    $ grp run m.lazy
    grp: stopped.grp: the path or the operation is invalid

The common slip `ln -s stopped.grp lesson/` leaves such a link in lesson/.
- **Right:** `answer: 42`, and exit code 0. NOTES.md says that if the default file may not be replaced,
  "the run goes ahead, and only its save fails", and this run saves nothing.
- **Seen:** exit code 2, and no run. An image does run there, and so does the text with `--save`. The
  other links that I tried under that name let the run go ahead.

### For the owner to decide
These aren't counted as bugs, and the first five are gaps that README.md or NOTES.md names. I saw each.

1. **Filling the default pool can take a minute or more, with nothing printed.** Should a nearly full
   pool count as out of cells? README.md warns of a nearly full one, but says that filling it "takes over
   a second". This forgotten base case, with no options, took 67 s to run out of cells. The same rewrites
   take 4 s with `--cells 10000000`.

       fib n = if n < 2 then n else fib (n - 1) + fib (n - 2)
       total n = fib (n % 10) + total (n + 1)
       main = total 0

   A long list does it too. Filtering the multiples of 10 from an endless list, with `--items 1000000`,
   took 58 s to stop halfway, and 7 s to finish in the larger pool.
2. **A second program that stops replaces the first one's stopped.grp,** without a word. The first run's
   work is lost, and following its "to resume" then prints the second program's answer.
3. **An interrupt saves nothing,** so Ctrl-C during one of those slow runs loses all of it.
4. **A damaged number gives a wrong answer.** With one byte changed, the image of `6 * 7` answers 48.
5. **Many `let`s are costly.** The sum of 200 needs 1.35 million cells, so it's refused by default. The sum
   of 400 takes 9 s to compile, and needs 10.7 million.
6. **A `--save` that can never work is found out only after the run,** whose work is then lost. That goes
   for a missing folder (`--save no/x.grp`), a folder and a pipe. Should these be refused before it starts?
7. **`build m.lazy -o /dev/stdout >> old.grp` spoils the image there,** and exits with 0. The new one is
   appended, as the shell was asked, so the file is then refused as damaged.

### What I tried
- 6,000 random programs against an interpreter of my own, comparing answers and the operations that
  faults show, at several `--items`. Those that ended were run again with `--trace`, and then stopped and
  resumed again and again in tight pools. Answers, fault lines and total rewrites all agreed.
- 4,000 random images, some with a damaged byte, traced and resumed in the same way.
- About 100 programs by hand: each fault with many kinds of operand, the ends of the 62-bit range, values
  that need themselves, hidden names, precedence, CR LF, a byte-order mark and bad text.
- Large input: nesting at its limit, a million terms, 300,000 globals, a million items (flat, nested and
  shared), lists of three million in 1,000 cells, a trace of 59 MB, and endless loops under a limit.
- Files: piping `build` into `run`, images that are cut short, symbolic and hard links, descriptors, pipes,
  devices, odd names, a file that turns up during a run, a save that fails partway, and eight saves at once.

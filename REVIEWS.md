# Reviews

## 2027-01-08, of 8dfdc01
One small bug. I saw no wrong answer, wrong fault line or panic.

### Bug: a link named stopped.grp that leads to itself stops a program's text from running

    $ echo 'main = 6 * 7' > m.lazy
    $ ln -s stopped.grp stopped.grp
    $ grp run m.lazy
    grp: stopped.grp: the path or the operation is invalid

The common slip `ln -s stopped.grp lesson/` leaves such a link in lesson/.
- **Right:** `answer: 42`, and exit code 0. NOTES.md says that if the default file may not be replaced,
  "the run goes ahead, and only its save fails", and this run saves nothing.
- **Seen:** exit code 2, and no run. An image does run there, and so does the text with `--save`. The
  other links that I tried under that name let the run go ahead.

### For the owner to decide
These aren't counted as bugs, and the first five are gaps that README.md or NOTES.md names. I saw each.

1. **Filling the default pool can take a minute or more, with nothing printed.** Should a nearly full
   pool count as out of cells? README.md warns of a nearly full one, but says that filling it "takes over
   a second". This forgotten base case, with no options, took 67 s to run out of cells. The same rewrites
   take 4 s with `--cells 10000000`.

       fib n = if n < 2 then n else fib (n - 1) + fib (n - 2)
       total n = fib (n % 10) + total (n + 1)
       main = total 0

   A long list does it too. Filtering the multiples of 10 from an endless list, with `--items 1000000`,
   took 58 s to stop halfway, and 7 s to finish in the larger pool.
2. **A second program that stops replaces the first one's stopped.grp,** without a word. The first run's
   work is lost, and following its "to resume" then prints the second program's answer.
3. **An interrupt saves nothing,** so Ctrl-C during one of those slow runs loses all of it.
4. **A damaged number gives a wrong answer.** With one byte changed, the image of `6 * 7` answers 48.
5. **Many `let`s are costly.** The sum of 200 needs 1.35 million cells, so it's refused by default. The sum
   of 400 takes 9 s to compile, and needs 10.7 million.
6. **A `--save` that can never work is found out only after the run,** whose work is then lost. That goes
   for a missing folder (`--save no/x.grp`), a folder and a pipe. Should these be refused before it starts?
7. **`build m.lazy -o /dev/stdout >> old.grp` spoils the image there,** and exits with 0. The new one is
   appended, as the shell was asked, so the file is then refused as damaged.

### What I tried
- 6,000 random programs against an interpreter of my own, comparing answers and the operations that
  faults show, at several `--items`. Those that ended were run again with `--trace`, and then stopped and
  resumed again and again in tight pools. Answers, fault lines and total rewrites all agreed.
- 4,000 random images, some with a damaged byte, traced and resumed in the same way.
- About 100 programs by hand: each fault with many kinds of operand, the ends of the 62-bit range, values
  that need themselves, hidden names, precedence, CR LF, a byte-order mark and bad text.
- Large input: nesting at its limit, a million terms, 300,000 globals, a million items (flat, nested and
  shared), lists of three million in 1,000 cells, a trace of 59 MB, and endless loops under a limit.
- Files: piping `build` into `run`, images that are cut short, symbolic and hard links, descriptors, pipes,
  devices, odd names, a file that turns up during a run, a save that fails partway, and eight saves at once.

## 2027-01-08, a second review, of 0403df8
Two small bugs, both when a write fails, as on a full disk. I saw no wrong answer, wrong trace or panic.
The bug above is still there. Below, sum.lazy is the one in examples/, and bash's `ulimit -f` makes the
write fail.

### Bug: a failed save through a descriptor destroys the image that was there

    $ grp run sum.lazy --cells 100 --save k.grp
    $ (ulimit -f 8; grp run k.grp --cells 1000 --save /dev/fd/3 3<> k.grp)
    grp: out of cells, and couldn't save the graph: /dev/fd/3: it's too large
    $ grp run k.grp
    grp: k.grp is damaged: its size doesn't match its count of cells

- **Right:** k.grp keeps the first run's graph, and resumes to 500500, as it does when `--save k.grp` fails
  in the same way. README.md says that a save "is never left half done", and test/streams.sh treats a
  descriptor that leads to a file as a place to save.
- **Seen:** exit code 2, and k.grp holds the first 8,192 bytes of the new image, so both runs' work is lost.
  `--save /dev/stdin < k.grp` and `build -o /dev/fd/3` do the same.

### Bug: a run that stops or faults doesn't say that its output was lost

    $ (ulimit -f 8; grp run sum.lazy --trace --max-rewrites 200 > trace.txt)
    grp: reached the rewrite limit: to resume, run ./stopped.grp

- **Right:** it says that it couldn't write its output, since the user otherwise takes the trace for saved.
  Without `--max-rewrites` it does say so, and exits with 101, a code that README.md doesn't list.
- **Seen:** exit code 4 and that line alone, just as when all went well. trace.txt ends partway through
  rewrite 61 of 200, and has no counts. With `> /dev/full`, running out of cells and a fault are as silent.

### For the owner to decide
These aren't counted as bugs, and README.md or NOTES.md names all but the second. I saw each.

8. **"To resume" leaves out `--items`, so following it can change the result.** Should it repeat that option?
   A run with `--items 1000` resumes to 50 items. `main = [1+1, 2+2, 1/0]` answers `[2, 4, ...]` with
   `--items 2`, but if it's stopped by `--max-rewrites 1` and resumed as told, it divides by zero.
9. **Sharing a partly applied function makes its loop fill the pool.** This runs out of the default million
   cells, where `main = [wait 7 1000000, wait 7 1]` runs in 100. Should README.md warn a learner?

       wait x n = if n == 0 then x else wait x (n - 1)
       main = let w = wait 7 in [w 1000000, w 1]

10. **A fault shows `_` for some things that look like values in the text.** With `a = 57` and `b = a`,
    `double 4 b` shows `8 _`. `let xs = 1 : xs in 1 xs` shows `1 _`, and not `1 (a list)`.
11. **Two likely slips give an answer with no warning.** `5--3` is 5, and `1 + (true && 5)` is 6.

### What I tried
- 6,000 random programs, each written with every bracket, and again with the fewest, with odd names,
  spacing and comments, and its definitions shuffled. Both always built the same image.
- Their traces, 38,000 lines in all, read back and compared with a machine of my own, rule by rule and with
  their sharing, mostly in tight pools. So were `show`, the answers and each stopped run's image. All agreed.
- The same runs on the build from before faults showed operations (03c7f03), and the half without lists on
  the one from before lists (708298a). Standard output, with its cycles, and exit codes were the same.
- README.md's sessions with examples/, and a learner's larger programs: queens, quicksort, Hamming numbers,
  a sieve, Ackermann and Church numerals. Also 100,000 parameters, 900 recursive `let`s and 999 `else if`s.
- Bad, repeated and empty options, the lines and columns of about 20 errors in text, and a pool too large
  for memory.
- Full and closed output, a terminal, a deleted working folder, a 255-byte name, paths that end in `/`, and
  descriptors opened in each mode.

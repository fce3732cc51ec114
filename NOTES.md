# Notes

## Open questions
- The spec doesn't say where a stopped graph is left. It goes to `stopped.grp` in the working folder
  unless `--save` names another file, and replaces what was there, even another program's stopped graph.
- Should a save refuse to replace a file that isn't an image? Here only the text that's being compiled
  is protected, so `grp build square.grp -o square.lazy` overwrites that program.
- Should an image have a checksum? Here it has none, so that one can be written by hand, and a damaged
  number gives a wrong answer with no warning.
- Should a pool that's nearly full count as out of cells? Here it doesn't, by rule 4, so a run that
  leaves a few hundred of a million cells free can take minutes where a larger pool takes a second.
- Should many local variables be cheap? Here 200 `let`s that are all used at the end outgrow the default
  pool, and 900 take minutes and gigabytes to compile. A cure would change programs' graphs and counts.
- Does `0 * x` need `x`? Here it does, since "arithmetic waits for its operands".
- Should a resumed run's counts include the earlier runs'? Here they don't: an image holds the graph
  and nothing else.

## Rules that must always hold
1. A shared expression is evaluated at most once.
2. An argument that the result doesn't need is never evaluated, even if it would loop forever.
3. Running out of cells stops between rewrites, and the graph that's left resumes to the same answer
   with no rewrite lost or repeated.
4. The machine never uses more cells than its pool has, and says that it's out of cells only when
   the live graph and the next rewrite don't fit.
5. An answer is never a wrong number: arithmetic is exact, or the machine faults.
6. A file that isn't a valid image or program is refused with a reason, and never crashes the command.

## Other rules that a user would notice
- Division rounds toward zero, and a remainder has the sign of the number that was divided.
- Comparisons take only numbers, and types are checked as the program runs. A first operand of the
  wrong type faults before the second is evaluated.
- A value that needs itself, as in `x = x + 1`, is a fault. Any other endless loop runs until it's
  out of cells, reaches `--max-rewrites` or is interrupted. A fault or an interrupt saves nothing.
- The walk notices such a value when its path would pass three times the cells in use, garbage
  included, and the cycles that it took to get that far are counted.
- An answer that's a function is printed as `a function`, and nothing inside it is evaluated.
- A run that finishes in exactly `--max-rewrites` rewrites prints its answer.
- The answer and the number of rewrites don't depend on the pool's size. Memory cycles and collections
  do. Loading and saving cost no cycles.
- A pool has 1 to 2^32 cells. One that's smaller than the starting graph is refused with exit code 2,
  and one that the computer has no memory for ends the command with 102.
- A command whose output is its own program's text is refused. An image may be saved over itself.
- A run is refused if `--save` names the file or pipe that its standard output or error goes to.
- If a stopped run can't save its graph, it says so and exits with 2. That includes when `stopped.grp`
  is a symbolic link. A link is followed only if `--save` or `--out` names it.
- A program's expressions may be nested 1,000 deep, and its names are ASCII.
- A line ends at LF or CR LF, and not at a lone CR. `--` starts a comment anywhere, so `5--3` is 5.
- A number's digits have to fit without its sign, so the lowest is written `-2305843009213693951 - 1`.
- `&&` and `||` check the type of their left side only, so `true && 5` is 5.
- Operators of one precedence group to the left, including comparisons. `(if)` is a function, as `(+)`
  is, but `(&&)` and `(||)` are refused.

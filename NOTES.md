# Notes

## Open questions
None.

## Rules that must always hold
1. A shared expression is evaluated at most once, and that includes a list's item or rest.
2. An argument that the result doesn't need is never evaluated, even if it would loop forever.
   For a list, the result is just the items that are shown.
3. A run stops only between rewrites, and if it says how to resume, it has left a graph that resumes.
   Resuming as told, with enough cells, gives the answer or the fault of a run that never stopped, with
   no rewrite lost or repeated. That holds anywhere in a list.
4. The machine never uses more cells than its pool has, and says that it's out of cells only when
   the live graph and the next rewrite don't fit.
5. `--max-rewrites` ends every run.
6. An answer is never a wrong number: arithmetic is exact, or the machine faults.
7. A fault's line shows the operation that faulted, and no wrong value. It's the same in any pool, with
   or without `--trace`, and after any stop and resume.
8. A file that isn't a valid image or program is refused with a reason, and never crashes the command.
9. No command changes a file that holds something other than an image. After any save, whether it works
   or fails, a file that held an image holds that image or the new one, whole.
10. Exit codes 0, 1, 3 and 4 mean that all of standard output was written.

## Other rules that a user would notice
These are the ones that neither SPEC.md nor README.md gives.

### A program's text
- Expressions may be nested 1,000 deep, and names are ASCII. A list's length isn't nesting, whether it's
  written with commas or with `:`.
- A line ends at LF or CR LF, and not at a lone CR. `--` starts a comment anywhere, so `5--3` is 5.
- A number's digits have to fit without its sign, so the lowest is written `-2305843009213693951 - 1`.
- Operators other than `:` group to the left, including comparisons.
- `(if)` and `(:)` are functions. `(&&)`, `(||)` and a trailing comma in a list are refused.
- 200 `let`s that are all used at the end outgrow the default pool, and 900 take minutes and gigabytes
  to compile.

### Answers and faults
- A remainder has the sign of the number that was divided.
- Types are checked as the program runs. Comparisons take only numbers, and a list isn't a number, a
  condition or a function. `&&` and `||` check their left side only, so `true && 5` is 5.
- An answer that's a function is printed as `a function`, and nothing inside it is evaluated.
- At the `--items` limit, each open list ends in `...`, and a last item that's a list is `[]` or `[...]`.
- A value that needs itself, as in `x = x + 1`, faults when the walk's path would pass three times the
  cells in use, garbage included. The cycles that it took to get that far are counted.
- Any other endless loop runs until it's out of cells, reaches `--max-rewrites` or is interrupted.
- A fault may show a list or a lambda that uses a variable as `_`, until the rewrites that build it are
  made. Something that isn't a function is shown with just its first argument, so `1 2 3` shows `1 2`.

### Limits and counts
- A pool has 1 to 2^32 cells, and `--items` is at least 1. A pool that's smaller than the starting graph
  is refused with exit code 2, and one that the computer has no memory for ends the command with 102.
- A run that finishes in exactly `--max-rewrites` rewrites prints its answer. A division by zero, or
  `head` or `tail` of `[]`, is a rewrite that fails, so a run that has reached the limit stops before it.
- The answer and the number of rewrites don't depend on the pool's size. Memory cycles and collections
  do. A resumed run counts only its own work.
- Loading, saving and showing a fault's operands cost no cycles.
- After a collection in a list, the walk starts again from the item or rest that it was evaluating.
  That collection also pays to follow each part that the processor remembers to its cell.

### Saving and output
- A fault or an interrupt saves nothing. A stopped run that can't save its graph says so and exits with 2.
- A run that saves to a device gives its exit code and its reason for stopping, but doesn't say how to
  resume.
- A name is judged by the file that it leads to, so `build -o /dev/stdout >> notes.txt` is refused. What a
  device or a pipe holds isn't judged.
- A save follows a link only if `--save` or `--out` names it. A link with the default name, stopped.grp,
  makes the save fail, but never keeps a run from starting.
- A command whose output is its own program's text is refused before it starts, even if that text is in
  the default stopped.grp.
- A run is refused before it starts if `--save` ends in `/`, or names a socket, a descriptor that isn't
  open, a link into a missing folder, or the file or pipe that its standard output or error goes to. A lack
  of room or of permission to write shows only at the save.
- A descriptor can be saved to only by its name in /dev. By a link or /proc/self/fd it's denied, which a
  run finds out only at its save if the file is empty.
- A save that's refused because standard error goes to the image there exits with 2 and says nothing,
  since the message would damage that image. Other text that the shell sends into an image still does.
- A run whose standard output can't be written goes on until it would have ended, and only then says so.

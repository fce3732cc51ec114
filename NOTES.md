# Notes

## Open questions
None.

## Rules that must always hold
1. A shared expression is evaluated at most once, and that includes a list's item or rest.
2. An argument that the result doesn't need is never evaluated, even if it would loop forever.
   For a list, the result is just the items that are shown.
3. Running out of cells stops between rewrites, and the graph that's left resumes to the same answer
   with no rewrite lost or repeated. That holds anywhere in a list, given the same `--items`.
4. The machine never uses more cells than its pool has, and says that it's out of cells only when
   the live graph and the next rewrite don't fit.
5. An answer is never a wrong number: arithmetic is exact, or the machine faults.
6. A file that isn't a valid image or program is refused with a reason, and never crashes the command.
7. No command changes a file that holds something other than an image.
8. A run that says that it can be resumed has left a graph that resumes.
9. `--max-rewrites` ends every run.
10. A program or an image from before there were lists keeps its answer, its counts and its cells.
11. The operation that a fault shows is the one that faulted, and no value that it shows is wrong.
12. A fault's line is the same in any pool, with or without `--trace`, and after any stop and resume.
13. After any save, whether it works or fails, a file that held an image holds that image or the new one,
    whole.
14. Resuming as told, with enough cells, gives the answer or the fault of a run that never stopped.
15. Exit codes 0, 1, 3 and 4 mean that all of standard output was written.

## Other rules that a user would notice
- Division rounds toward zero, and a remainder has the sign of the number that was divided.
- Arithmetic needs both of its operands, so `0 * x` evaluates `x`.
- Comparisons take only numbers, and types are checked as the program runs. A first operand of the
  wrong type faults before the second is evaluated.
- A value that needs itself, as in `x = x + 1`, is a fault. Any other endless loop runs until it's
  out of cells, reaches `--max-rewrites` or is interrupted. A fault or an interrupt saves nothing.
- The walk notices such a value when its path would pass three times the cells in use, garbage
  included, and the cycles that it took to get that far are counted.
- Showing a fault's operands evaluates nothing and costs no cycles. One that isn't a value in the graph
  yet is `_`, so `true + (1 + 2)` shows `+ true _`. One that another use has evaluated shows its value.
- So a list or a lambda that uses a variable may be `_` too, until the rewrites that build it are made.
- Something that isn't a function is shown with just its first argument, so `1 2 3` shows `1 2`.
- An answer that's a function is printed as `a function`, and nothing inside it is evaluated.
- A run that finishes in exactly `--max-rewrites` rewrites prints its answer.
- The answer and the number of rewrites don't depend on the pool's size. Memory cycles and collections
  do. Loading and saving cost no cycles.
- A resumed run counts only its own work.
- A nearly full pool isn't out of cells, however slow that makes the run.
- A pool has 1 to 2^32 cells. One that's smaller than the starting graph is refused with exit code 2,
  and one that the computer has no memory for ends the command with 102.
- An image has no checksum, so that a learner can write one by hand. A damaged number goes unnoticed.
- A stopped graph goes to `stopped.grp` in the working folder by default, and replaces any image there.
- A save replaces an ordinary file only if it can be read, and is empty or begins with all eight bytes
  of an image's signature. So it may replace another program's image, a damaged one or its own input.
- If `--out` or `--save` names any other ordinary file, the command exits with 2 and prints nothing on
  standard output. A run is refused before it starts, even if it would have finished.
- If it's the default file that may not be replaced, or one that appeared or changed during the run,
  the run goes ahead, and only its save fails.
- A name is judged by the file that it leads to. That goes for `/dev/stdout` too, so
  `build -o /dev/stdout >> notes.txt` is refused. What a device or a pipe holds isn't judged.
- A descriptor can be saved to only by its name in /dev. By a link or /proc/self/fd it's denied, which a
  run finds out only at its save if the file is empty.
- A save that's refused because standard error goes to the image there exits with 2 and says nothing,
  since the message would damage that image. Other text that the shell sends into an image still does.
- The last look at a file is just before the image is written. Whatever another program puts there
  during that write is still replaced.
- A command whose output is its own program's text is refused before it starts, even if that text is in
  the default `stopped.grp`. A link with that default name never stops a run, wherever it leads.
- A run is refused if `--save` names the file or pipe that its standard output or error goes to.
- If a stopped run can't save its graph, it says so and exits with 2. That includes when `stopped.grp`
  is a symbolic link. A link is followed only if `--save` or `--out` names it.
- A run that saves to a device gives its exit code and its reason for stopping, but doesn't say how to
  resume.
- `--save` is also refused before the run if it ends in `/`, or names a socket, a descriptor that isn't
  open, or a link into a missing folder. A lack of room or of permission to write shows only at the save.
- A run whose standard output can't be written goes on until it would have ended, and only then says so.
- A program's expressions may be nested 1,000 deep, and its names are ASCII. A list's length isn't
  nesting, whether it's written with commas or with `:`.
- Hundreds of local variables may be costly. 200 `let`s that are all used at the end outgrow the default
  pool, and 900 take minutes and gigabytes to compile.
- A line ends at LF or CR LF, and not at a lone CR. `--` starts a comment anywhere, so `5--3` is 5.
- A number's digits have to fit without its sign, so the lowest is written `-2305843009213693951 - 1`.
- `&&` and `||` check the type of their left side only, so `true && 5` is 5.
- Operators of one precedence group to the left, including comparisons, but `:` groups to the right.
  `(if)` and `(:)` are functions, as `(+)` is, but `(&&)` and `(||)` are refused.
- A trailing comma in a list is refused.
- `head` or `tail` of `[]` faults with "empty list". Like a division by zero, that's a rewrite that
  fails, so a run that has reached `--max-rewrites` stops before it.
- `head`, `tail` or `null` of anything but a list faults with "isn't a list". So does an answer whose
  rest isn't one, though `tail (1 : 2)` is 2. A list isn't a number, a condition or a function.
- `--items` is 1 to 1,000,000. An inner list counts as one item, and so does each of its own.
- After the last item that may be shown, nothing more is looked at, and each open list ends in `...`.
  So `[1, 2]` with `--items 2` is `[1, 2, ...]`, and a last item that's a list is `[]` or `[...]`.
- A list that contains itself is no fault. A million items, however nested, take seconds at most in a
  roomy pool.
- A run that faults or stops partway through a list prints no answer. Its saved graph has the whole
  list but not `--items`, so a resumed run prints from the first item, and may show more or fewer.
- After a collection in a list, the walk starts again from the item or rest that it was evaluating.
  That collection also pays to follow each part that the processor remembers to its cell.

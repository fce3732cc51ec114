# Notes

## Open questions
- The spec doesn't say where a stopped graph is left. It goes to `stopped.grp` in the working folder
  unless `--save` names another file, and replaces what was there.
- Does `0 * x` need `x`? Here it does, since "arithmetic waits for its operands".
- Should a resumed run's counts include the earlier runs'? Here they don't: an image holds the graph
  and nothing else.

## Rules that must always hold
1. A shared expression is evaluated at most once.
2. An argument that the result doesn't need is never evaluated, even if it would loop forever.
3. Running out of cells stops between rewrites, and the graph that's left resumes to the same answer
   with no rewrite lost or repeated.
4. The machine never uses more cells than its pool has, and says that it's out of cells only when
   the live graph and the next rewrite don't fit.
5. An answer is never a wrong number: arithmetic is exact, or the machine faults.
6. A file that isn't a valid image or program is refused with a reason, and never crashes the command.

# grp, a graph reduction processor

grp is an invented processor that runs functional programs without a program counter. It's for learners
who know some functional programming, and want to see how a machine can run it. A program is a graph of
binary cells, and each cell is a function applied to an argument. The processor walks to the next
operation and overwrites that part of the graph with its result. So a shared expression is evaluated
once, and one that isn't needed is never evaluated.

## Running a program
Build the command in this folder, and run an example. `--trace` prints the graph after each rewrite, and
the last four lines give the answer and what it cost.

    $ stet build -o tmp/grp
    $ export PATH="$PWD/tmp:$PATH"
    $ cat examples/square.lazy
    -- Both uses of x point to one cell, so 3 + 4 is added once. Run it with --trace to watch.
    square x = x * x
    main = square (3 + 4)
    $ grp run examples/square.lazy --trace
    rewrite  cycles  rule  graph
          0       0        W * (+ 3 4)
          1       4  W     * #2 #2 where #2 = + 3 4
          2       8  +     * 7 7
          3      10  *     49
    answer: 49
    rewrites: 3
    memory cycles: 10
    collections: 0

## The language
A program is a list of definitions, and its answer is `main`: a number, `true`, `false`, a list or a
function. A definition starts at the left margin and goes on over indented lines. Any may refer to any
other. examples/ has more, including an endless list of primes.

| Write | For |
|-|-|
| `f x y = …`, `\x y -> …`, `f a b` | Defining and applying functions |
| `let f x = … in …` | A local definition, which may refer to itself |
| `if … then … else …` | A choice |
| `* / %`, `+ -`, `:`, `== != < <= > >=`, `&&`, `\|\|` | Operators, tightest first. `-x` negates, and `(+)` is a function |
| `[]`, `x : xs`, `[a, b]` | The empty list, an item in front of a list, and `a : b : []` |
| `head xs`, `tail xs`, `null xs` | A list's first item, its rest, and whether it's empty |
| `S K I B C W Y` | The machine's combinators |
| `-- …` | A comment |

### Lists
`:` groups to the right and evaluates neither side, so a list can be endless, or contain itself.

    $ tail -n 2 examples/lists.lazy
    add a b = head a + head b : add (tail a) (tail b)
    main = 0 : 1 : add main (tail main)
    $ grp run examples/lists.lazy --items 7
    answer: [0, 1, 1, 2, 3, 5, 8, ...]
    rewrites: 85
    memory cycles: 382
    collections: 0

An answer is evaluated in the order in which it's printed, as far as `--items` says. That's 50 by
default, and a million at most. An inner list counts as one item, and so does each of its own. After the
last, nothing more is looked at, so `[1, 2]` with `--items 2` is `[1, 2, ...]`.

The whole list stays in the pool, at two cells an item, so a long one needs more `--cells`. A run that
faults or stops partway prints no answer, and a resumed one prints from the first item. `--items` isn't
saved, so "to resume" repeats it unless it's 50.

`head` or `tail` of `[]` is a fault, and so is `head`, `tail` or `null` of something that isn't a list.
`tail (1 : 2)` is 2, but `1 : 2` as an answer is a fault. A definition or a variable of your own may be
named `head`, `tail` or `null`, and hides the built-in one.

### Faults
A fault shows the operation that failed, with its operator first, as in a trace.

    $ echo 'main = (6 * 7) / (3 - 3)' > zero.lazy
    $ grp run zero.lazy
    rewrites: 2
    memory cycles: 8
    collections: 0
    grp: fault: division by zero, in / 42 0

| What failed | What's shown | For example |
|-|-|-|
| Arithmetic or a comparison | Both operands. A negation is a subtraction | `+ 1 true`, `- 0 true` |
| `if`, `&&` or `\|\|` | `if` and the condition | `if 5` |
| `head`, `tail` or `null` | Its operand | `head []` |
| Applying something that isn't a function | That, and its argument | `8 57` |

An operand is shown as a number, `true`, `false`, `[]`, `(a list)` or `(a function)`. Nothing is evaluated
just to be shown, so one that has no value yet is `_`, and `true + (1 + 2)` shows `+ true _`. No operation
is shown for a value that depends on itself, or for an answer whose rest isn't a list.

## The commands
### Images
`run` takes a program's text or an image of its cells. `build` saves that image, and `show` lists it.

    $ grp build examples/square.lazy -o square.grp
    $ grp show square.grp
    graph: W * (+ 3 4)
    root: #0
        #0  0000000000000004 0000000000000008  #1 #2
        #1  0000000000000016 000000000000002a  W *
        #2  000000000000000c 0000000000000011  #3 4
        #3  0000000000000022 000000000000000d  + 3

### Stopping and resuming
The pool has a million cells, or as many as `--cells` says. A run that fills it, or that reaches
`--max-rewrites`, stops between rewrites and saves its graph in stopped.grp, or where `--save` says.
That's an ordinary image, since the graph is all the state that there is.

    $ grp run examples/sum.lazy --cells 1000
    rewrites: 4901
    memory cycles: 62863
    collections: 23
    grp: out of cells: to resume, run ./stopped.grp with --cells above 1000
    $ grp run stopped.grp --cells 4000
    answer: 500500
    rewrites: 6105
    memory cycles: 29592
    collections: 1

### What a save may replace
A save replaces a file only if it's empty or begins with an image's eight-byte signature. That may be
another program's image, a damaged one or the command's own input. If `--out` or `--save` names a file
that holds anything else, or can't be read, the command is refused, and a run doesn't start. If that file
is the default, or turns up during the run, it's kept, and only the save fails.

    $ grp build square.grp -o examples/square.lazy
    grp: saving to examples/square.lazy would overwrite a file that isn't an image

A save through a descriptor, such as /dev/stdout or /dev/fd/3, can't replace a file in one step. So it's
refused in the same way unless the file is empty. `build` can also write to a pipe.

A run is also refused before it starts if `--save` names a folder, a pipe, or a file whose folder is
missing or isn't a folder.

### Exit codes
| Code | Meaning |
|-|-|
| 0 | The command finished, and a run printed its answer. |
| 1 | The program had a fault, such as a division by zero. |
| 2 | The command couldn't use a file or an option, or some of its standard output was lost. |
| 3 | The run was out of cells. |
| 4 | The run reached `--max-rewrites`. |
| 141 | The reader of its output left early, as in `\| head`. This has no message. |

If output was lost, the last message is `grp: couldn't write standard output`. A fault still gives its
line first, and a stopped run still saves its graph and says how to resume.

## The machine
The compiler replaces variables with combinators, which leaves only these rules.

| Code | This | Becomes | New cells |
|-|-|-|-|
| 0 | `S f g x` | `f x (g x)` | 2 |
| 1 | `K x y` | `x` | |
| 2 | `I x` | `x` | |
| 3 | `B f g x` | `f (g x)` | 1 |
| 4 | `C f g x` | `f x g` | 1 |
| 5 | `W f x` | `f x x` | 1 |
| 6 | `Y f` | `f` applied to this same cell | |
| 7 | `if c a b` | `a` or `b`, once `c` is evaluated | |
| 8 to 18 | `+ a b`, then `- * / % == != < <= > >=` | the result, once `a` and then `b` are evaluated | |
| 19 | `: x xs` | nothing else: it's a value, of two cells | |
| 20 to 22 | `head l`, `tail l`, `null l` | the item, the rest or whether it's empty, once `l` is `[]` or a `:` | |

**Words.** A cell is two 64-bit words. A word's low two bits are its tag, and the rest are a cell's
address (tag 0), a signed 62-bit number (1), an operator's code (2), or a constant (3), which is 0 for
false, 1 for true and 3 for `[]`.

**Images.** An image is the bytes `89 47 52 41 50 48 00 01`, the number of cells, the root's word, and
then each cell's function and argument, all 64 bits and little-endian. It has no checksum.

**Memory cycles.** Each read or write of a cell is one cycle, including the collector's. When a
rewrite's result already exists, its cell forwards there, and passing through it costs a read. On a
chain of those, each but the last also costs a write, which shortens the chain. The processor
remembers the path that it has walked, in a stack outside the pool that costs no cycles. Looking at a
`:` reads its two cells, and the processor remembers both parts, so `head`, `tail` or `null` then costs
what K does.

**Collections.** When a rewrite needs more cells than are free, the processor frees those that the
root doesn't lead to. It's out of cells only if that's not enough.

## Speed and limits
Expect 40 to 60 million rewrites a second. In a roomy pool, a list of a million items takes seconds at most.

**Filling the default pool can take over a minute, with nothing printed.** A pool that's nearly full of
live cells isn't out of cells, so it's collected again and again, for a few cells each time. This program
has no base case, and takes one to three minutes to run out. If a correct program is that slow, give it
more `--cells`.

    fib n = if n < 2 then n else fib (n - 1) + fib (n - 2)
    total n = fib (n % 10) + total (n + 1)
    main = total 0

**Sharing a partly applied function can make its loop fill the pool.** This program runs out of the default
million cells, though with `main = [wait 7 1000000, wait 7 1]` it runs in 100.

    wait x n = if n == 0 then x else wait x (n - 1)
    main = let w = wait 7 in [w 1000000, w 1]

**Many local variables are costly.** Compiled code grows with up to the cube of the number that are in use
at once, which matters from about a hundred.

## What's proved
The machine is proved against a plain description of its graph and its rules, which is in
src/model.stet, src/rules.stet, src/printing.stet and src/resuming.stet. These hold for every graph, every
pool and every `--items`:
- **Laziness.** It rewrites only what the answer needs next. An application needs its function, and an `if`
  its condition. Arithmetic, comparisons, `head`, `tail` and `null` need their operands. A list is
  evaluated in the order in which it's printed, and not past the last item that may be shown.
- **Sharing.** Each rewrite follows its rule in the table, in place, and copies no argument. Whatever
  pointed to that cell gets the result, and no other cell that's in use changes its meaning.
- **The pool.** A rewrite is never begun without its cells, and a cell that's in use is never handed
  out. A collection keeps the live graph as it was, and frees all the rest.
- **Stopping.** It's out of cells only when the live graph and the next rewrite don't fit. It never goes
  past the rewrite limit. It can't hang on the way there, though that's proved only without `--trace`.
- **Answers.** An answer is what the root has become, with a list's items in order, up to its end or to
  `--items`.
- **Counting.** Each rewrite and each collection adds one to its count.
- **Resuming.** A run ends as resumable only after its save has succeeded. What it saves loads, in any pool
  with room, as the graph that it had reached. With the same `--items`, a run from there makes the same
  rewrites as one that never stopped, and so gives the same answer.
- **Faults.** Only something that the answer needs can fault, and "a value depends on itself" is only said
  of one that does. The operation that's reported is the one that failed. Each operand is reported as its
  value in the graph, or as `_` just when it has none yet. If two runs of one graph both fault, with the
  same `--items`, they report the same, whatever their pools, and even if one was stopped and resumed.
- **Arithmetic** gives the exact result or the right comparison, with division rounding toward zero. Given
  two numbers, it faults just when the divisor is zero or the result doesn't fit.
- **Images.** A word reads back as what was put in it, and an image as its graph. Loading accepts every
  valid image and nothing else, and no bytes can crash it. Damage that leaves a valid image, such as a
  changed number, goes unnoticed.

It's also proved that no command writes a file except by a save, and that every save first passes a
check of the file that it would replace. And `run` and `show` exit with 0, 1, 3 or 4 only if all that they
printed on standard output was written. For `--help`, and an image that's saved there, that's only tested.

## What's only tested
The machine's proofs start from a graph, and end before anything is printed. The rest is only tested.
- **Compiling.** Tests check that a graph means what its text does, with its sharing and laziness. 8,000
  random programs give the same answer or fault as a call-by-need interpreter, and never do more
  arithmetic, though an operand that a fault didn't need may be `_`. Tests also check that bad text is
  refused without a crash. A plain grammar judges every short program over a sample of words, and 10,000
  damaged ones.
- **Costs and codes.** A separate meter agrees on the memory cycles, and on when to collect, at every
  rewrite of 48,000 runs. Other tests check the tags and the operators' codes and symbols, and run
  programs with a million items or cells against a time limit.
- **Input and output.** Tests run the whole command to check how it reads its options and its file, what
  it prints and its exit codes. They follow its advice on resuming, and get the same answer or fault.
- **Saving.** Tests check that a save goes to the right file, replaces only an empty file or an image,
  isn't mixed with what's printed, and leaves the old image or the new one, whole. They also check that a
  `--save` that can never work is refused before the run. They try links, descriptors, devices, full
  disks, and files that change during a run. There are two gaps. A failed save through a descriptor may
  leave part of an image in a file that was empty, and a save replaces whatever another program puts
  there while the image itself is being written.

As a check on the proofs, the machine is also compared with a plain one on 40,000 random graphs, and
resumed after every stop.

The addresses that the machine and its pool use are proved to be in range. Those in the compiler, in
the printing of a graph and in the copy that's made for saving are checked at run time, and so is the
overflow of a count.

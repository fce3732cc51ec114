import server/scenarios { CommandResult, read_file_bytes, run_command, write_file }
import ./commands {
  answered, at_limit, counts, faulted, out_of_cells, refused, run_program, with_tool,
}
import ./compiler
import ./helpers { graph_of }

// Programs that fault, and the operation that each shows.
const operations: List<(Text, Text)> = [
  ("main = -true", "- 0 true"),
  ("main = 2 + 3 || true", "if 5"),
  ("main = 1 : tail (3 + 4)", "tail 7"),
  ("main = true + (1 + 2)", "+ true _"),
  ("main = (1 + 2) (1 / 0)", "3 _"),
  ("f x = true + [x]\nmain = f 1", "+ true _"),

  // These last operands are behind forwarding cells, until there's a collection or a save.
  ("x = I (I (6 * 7))\nmain = (x > 0) + x", "+ true 42"),
  ("x = tail [1, 2]\nmain = null x == x", "== false (a list)"),
  ("f = I (+)\nmain = f 1 2 (f 3)", "3 (a function)"),
]

type FewItems = Int where 1 <= it <= 70

// Runs the command that a stopped run advises, with twice the cells if it asks for more.
fn resume_as_told(stopped: CommandResult) -> CommandResult {
  (_, some(advice)) = stopped.stderr.trim().cut_text("to resume, ") else panic("there's no advice")
  var words = List<Text>(), is_bound = false
  for word in advice.words() {
    if is_bound {
      words.push("{(word.to_int() else panic("the bound isn't a number")) * 2}")
    } else if word is not "with" | "and" | "above" {
      words.push(word)
    }

    is_bound = word == "above"
  }

  run_command(words.join(" "))
}

fn without_counts(result: CommandResult) -> CommandResult {
  CommandResult { ..result, stdout: result.stdout.cut_text("rewrites: ").0 }
}

// Answers

test "a run prints its answer, rewrites and memory cycles, and saves nothing" with scenarios {
  with_tool(() => {
    expect run_command("run square.grp") == answered("49", 3, 10)
    expect read_file_bytes("stopped.grp") is none

    write_file("truth.grp", image.encode(graph_of("true")))
    expect run_command("run truth.grp").stdout == "answer: true\n" + counts(0, 0)
    write_file("function.grp", image.encode(graph_of("K (W W W)")))
    expect run_command("run function.grp").stdout == "answer: a function\n" + counts(0, 1)
  })
}

test "nothing is evaluated inside an answer that's a function" with scenarios {
  with_tool(() => {
    expect run_program("loop n = loop (n + 1)\nmain = K (+) (loop 0)\n")
      == answered("a function", 1, 3)
  })
}

test "division rounds toward zero, and a remainder has the dividend's sign" with scenarios {
  with_tool(() => {
    expect run_program("main = [-7 / 2, -7 % 2, 7 % -2]\n") == answered("[-3, -1, 1]", 3, 15)
  })
}

test "a list shows 50 items, or as many as --items says" with scenarios {
  with_tool(() => {
    write_file("ones.grp", image.encode(graph_of("#0 where #0 = : 1 #0")))
    expect run_command("run ones.grp") == answered("[{"1, ".repeat(50)}...]", 0, 100)
    expect run_command("run ones.grp --items 1").stdout == "answer: [1, ...]\n" + counts(0, 2)
    expect run_command("run square.grp --items 1") == run_command("run square.grp")
  })
}

test "a list is printed on one line, and what isn't shown isn't evaluated" with scenarios {
  with_tool(() => {
    expect run_program("main = [1 + 2, [true, []], (:) 1]")
      == answered("[3, [true, []], a function]", 1, 14)
    expect run_program("ones = 1 : ones\nmain = [7, ones, 1 / 0]", "--items 4")
      == answered("[7, [1, 1, ...], ...]", 0, 8)
    expect run_program("head = 9\nmain = [head, null [1 / 0], null []]")
      == answered("[9, false, true]", 2, 12)
    expect run_program("main = [main]", "--items 2") == answered("[[[...], ...], ...]", 0, 6)
  })
}

// Faults

test "a fault exits with 1" with scenarios {
  with_tool(() => {
    write_file("zero.grp", image.encode(graph_of("/ 1 0")))
    expect run_command("run zero.grp") == faulted("division by zero, in / 1 0", 0, 2)
  })
}

test "a fault partway through a list prints no answer" with scenarios {
  with_tool(() => {
    expect run_program("main = [1, head []]")
      == faulted("an empty list has no head or tail, in head []", 0, 5)
    expect run_program("main = 1 : 2")
      == faulted("something that isn't a list was used as one", 0, 2)
  })
}

test "a fault shows its operation after its message, at no cost" with scenarios {
  not_a_number = "arithmetic or a comparison was given something that isn't a number"
  with_tool(() => {
    expect run_program("main = (6 * 7) / (3 - 3)") == faulted("division by zero, in / 42 0", 2, 8)
    expect run_program("square x = x * x\nmain = square (0 - 3000000000)")
      == faulted("a result doesn't fit in a 62-bit number, in * -3000000000 -3000000000", 2, 9)
    expect run_program("main = [1, 2 + (3 > 4)]") == faulted("{not_a_number}, in + 2 false", 1, 9)
    expect run_program("main = 50 + 5 && true")
      == faulted("a condition isn't true or false, in if 55", 1, 6)
    expect run_program("main = head (tail [1])")
      == faulted("an empty list has no head or tail, in head []", 1, 5)
    expect run_program("double x = x + x\nmain = double 4 57")
      == faulted("something that isn't a function was applied to an argument, in 8 57", 2, 7)
  })
}

test "a value that depends on itself shows no operation" with scenarios {
  with_tool(() => {
    expect run_program("main = main + 1\n") == faulted("a value depends on itself", 0, 7)
    for source in ["main = main + 1", "main = head [main]", "main = true && main"] {
      expect run_program(source).stderr == "grp: fault: a value depends on itself\n"
    }
  })
}

test "a fault shows values that were found before the run was resumed" with scenarios {
  with_tool(() => {
    expect run_program("main = (30 + 1) * 3 % (2 - 2)", "--max-rewrites 2")
      == at_limit("./stopped.grp", 2, 10)
    expect run_command("run stopped.grp") == faulted("division by zero, in % 93 0", 1, 5)
  })
}

test "a fault's line is the same with a trace, and after a stop at every rewrite" with scenarios {
  with_tool(() => {
    for (source, shown) in operations {
      line = run_program(source).stderr
      expect line.ends_with(", in {shown}\n")
      expect run_program(source, "--trace").stderr == line

      var part = run_program(source, "--max-rewrites 0")
      while part.exit_code == 4 {
        part = run_command("run stopped.grp --max-rewrites 1 --cells 12")
      }

      expect part.stderr == line
    }
  })
}

// Stopping and resuming

test "a run that's out of cells leaves a graph that a larger pool finishes" with scenarios {
  with_tool(() => {
    expect run_command("run double.grp --cells 6")
      == out_of_cells("./stopped.grp with --cells above 6", 1, 15, 1)
    expect read_file_bytes("stopped.grp") == image.encode(graph_of("S + I (+ 1 2)"))
    expect run_command("run stopped.grp --cells 7").stdout.starts_with("answer: 6\nrewrites: 4\n")
    expect run_command("run double.grp").stdout.starts_with("answer: 6\nrewrites: 5\n")
  })
}

test "a pool may be too small to start, too small to rewrite, or just enough" with scenarios {
  with_tool(() => {
    expect run_program("main = S (+) I 4\n", "--cells 2")
      == refused("the graph doesn't fit in the pool: it needs --cells 3 or more")
    expect run_command("run p.lazy --cells 4")
      == out_of_cells("./stopped.grp with --cells above 4", 0, 9, 1)
    expect run_command("run stopped.grp --cells 5") == answered("8", 3, 10)
  })
}

test "a run can be taken a rewrite at a time, in one file" with scenarios {
  with_tool(() => {
    step = "run square.grp --max-rewrites 1 --save square.grp"
    expect run_command(step).stderr == "grp: reached the rewrite limit: to resume, run square.grp\n"
    expect run_command(step).exit_code == 4
    expect run_command(step) == answered("49", 1, 3)
  })
}

test "a run that stops in a list resumes from its first item, with any --items" with scenarios {
  with_tool(() => {
    expect run_program("main = 1 + 1 : 2 + 2 : [3 + 3]", "--max-rewrites 2")
      == at_limit("./stopped.grp", 2, 14)
    expect run_command("run stopped.grp") == answered("[2, 4, 6]", 1, 9)
    expect run_command("run stopped.grp --items 1") == answered("[2, ...]", 0, 2)
  })
}

test "the advice on resuming repeats --items, unless it's 50" with scenarios {
  with_tool(() => {
    expect run_program("main = [1+1, 2+2, 1/0]", "--items 2 --max-rewrites 1")
      == at_limit("./stopped.grp with --items 2", 1, 9)
    expect run_command("run stopped.grp --items 2") == answered("[2, 4, ...]", 1, 7)

    advice = "grp: out of cells: to resume, run ./stopped.grp with --cells above 6"
    expect run_command("run double.grp --cells 6 --items 60").stderr == "{advice} and --items 60\n"
    expect run_command("run double.grp --cells 6 --items 50").stderr == "{advice}\n"
  })
}

test "resuming as told ends as a run that never stopped" (items: FewItems, faulty_item: FewItems)
    with scenarios {
  source = "from n = 99 / ({faulty_item} - n) : from (n + 1)\nmain = from 1"
  with_tool(() => {
    whole = run_program(source, "--items {items}")
    for stop in ["--max-rewrites 1", "--cells {compiler.compile(source).cells.size} --save k.grp"] {
      var part = resume_as_told(run_program(source, "--items {items} {stop}"))
      while part.exit_code == 3 { part = resume_as_told(part) }
      expect without_counts(part) == without_counts(whole)
    }
  })
}

// Traces

test "a trace shows the sum being shared, and evaluated once" with scenarios {
  trace = """
    rewrite  cycles  rule  graph
          0       0        W * (+ 3 4)
          1       4  W     * #2 #2 where #2 = + 3 4
          2       8  +     * 7 7
          3      10  *     49
    answer: 49
    """
  with_tool(() => {
    expect run_command("run square.lazy --trace")
      == CommandResult { stdout: "{trace}\n{counts(3, 10)}" }
  })
}

test "a trace shows a list being taken apart" with scenarios {
  trace = """
    rewrite  cycles  rule  graph
          0       0        head (tail (: (/ 1 0) (: (+ 2 3) [])))
          1       6  tail  head (: (+ 2 3) [])
          2      10  head  + 2 3
          3      13  +     5
    answer: 5
    """
  with_tool(() => {
    expect run_program("main = head (tail [1 / 0, 2 + 3])", "--trace")
      == CommandResult { stdout: "{trace}\n{counts(3, 13)}" }
  })
}

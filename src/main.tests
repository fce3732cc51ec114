// These tests run the real main on a simulated machine.
import server/scenarios {
  CommandResult, check_all_or_nothing, check_concurrent, read_file_bytes, run_command, write_file,
}
import ./helpers { graph_of }

fn with_tool(scene: fn()) {
  scenarios.run(main, autostart: false, () => {
    write_file("square.grp", image.encode(graph_of("W * (+ 3 4)")))
    write_file("sum.grp", image.encode(graph_of("I (S + I (+ 1 2))")))
    scene()
  })
}

fn counts(rewrites: Int, cycles: Int, collections: Int = 0) -> Text {
  "rewrites: {rewrites}\nmemory cycles: {cycles}\ncollections: {collections}\n"
}

fn refused(message: Str) -> CommandResult {
  CommandResult { exit_code: 2, stderr: "grp: {message}\n" }
}

test "a run prints its answer, rewrites and memory cycles, and saves nothing" with scenarios {
  with_tool(() => {
    expect run_command("run square.grp") == CommandResult { stdout: "answer: 49\n" + counts(3, 10) }
    expect read_file_bytes("stopped.grp") is none

    write_file("truth.grp", image.encode(graph_of("true")))
    expect run_command("run truth.grp").stdout == "answer: true\n" + counts(0, 0)
    write_file("function.grp", image.encode(graph_of("K (W W W)")))
    expect run_command("run function.grp").stdout == "answer: a function\n" + counts(0, 1)
  })
}

test "a fault exits with 1" with scenarios {
  with_tool(() => {
    write_file("zero.grp", image.encode(graph_of("/ 1 0")))
    expect run_command("run zero.grp") == CommandResult {
      exit_code: 1,
      stdout: counts(0, 2),
      stderr: "grp: fault: division by zero\n",
    }
  })
}

test "a run that's out of cells leaves a graph that a larger pool finishes" with scenarios {
  with_tool(() => {
    expect run_command("run sum.grp --cells 6") == CommandResult {
      exit_code: 3,
      stdout: counts(1, 15, 1),
      stderr: "grp: out of cells: to resume, run stopped.grp with --cells above 6\n",
    }

    expect read_file_bytes("stopped.grp") == image.encode(graph_of("S + I (+ 1 2)"))
    expect run_command("run stopped.grp --cells 7").stdout.starts_with("answer: 6\nrewrites: 4\n")
    expect run_command("run sum.grp").stdout.starts_with("answer: 6\nrewrites: 5\n")
  })
}

test "a run can be taken a rewrite at a time, in one file" with scenarios {
  with_tool(() => {
    step = "run square.grp --max-rewrites 1 --save square.grp"
    expect run_command(step).stderr == "grp: reached the rewrite limit: to resume, run square.grp\n"
    expect run_command(step).exit_code == 4
    expect run_command(step) == CommandResult { stdout: "answer: 49\n" + counts(1, 3) }
  })
}

test "what can't be run or saved is refused" with scenarios {
  with_tool(() => {
    expect run_command("run x") == refused("x: no such file or folder")
    write_file("short.grp", image.encode(graph_of("I 1"))[..30])
    expect run_command("run short.grp")
      == refused("short.grp is damaged: its size doesn't match its count of cells")
    expect run_command("run sum.grp --cells 5")
      == refused("the graph doesn't fit in the pool: it needs --cells 6 or more")
    expect run_command("run sum.grp --cells 6 --save x/y")
      == refused("out of cells, and couldn't save the graph: x/y: no such file or folder")
    for option in ["--cells 0", "--cells 4294967297", "--max-rewrites -1"] {
      expect run_command("run sum.grp {option}").exit_code == 2
    }
  })
}

test "whatever fails during a save, the file has the old graph or the new one" with scenarios {
  with_tool(() => check_all_or_nothing("run sum.grp --cells 6 --save sum.grp"))
}

test "two runs that stop at once leave one whole graph" with scenarios {
  with_tool(() => check_concurrent("run sum.grp --cells 6", "run square.grp --max-rewrites 1"))
}

// Helpers for tests that run the real main on a simulated machine.
import server/scenarios { CommandResult, run_command, write_file }
import ./helpers { graph_of }
import ./image
import ./main

pub const square = "square x = x * x\nmain = square (3 + 4)\n"

pub fn with_tool(scene: fn()) {
  scenarios.run(main.main, autostart: false, () => {
    write_file("square.grp", image.encode(graph_of("W * (+ 3 4)")))
    write_file("double.grp", image.encode(graph_of("I (S + I (+ 1 2))")))
    write_file("square.lazy", square)
    scene()
  })
}

pub fn run_program(source: Str, options: Str = "") -> CommandResult {
  write_file("p.lazy", source)
  run_command("run p.lazy {options}")
}

pub fn counts(rewrites: Int, cycles: Int, collections: Int = 0) -> Text {
  "rewrites: {rewrites}\nmemory cycles: {cycles}\ncollections: {collections}\n"
}

pub fn answered(answer: Str, rewrites: Int, cycles: Int, collections: Int = 0) -> CommandResult {
  CommandResult { stdout: "answer: {answer}\n" + counts(rewrites, cycles, collections) }
}

pub fn faulted(message: Str, rewrites: Int, cycles: Int) -> CommandResult {
  CommandResult {
    exit_code: 1,
    stdout: counts(rewrites, cycles),
    stderr: "grp: fault: {message}\n",
  }
}

pub fn out_of_cells(advice: Str, rewrites: Int, cycles: Int, collections: Int) -> CommandResult {
  CommandResult {
    exit_code: 3,
    stdout: counts(rewrites, cycles, collections),
    stderr: "grp: out of cells: to resume, run {advice}\n",
  }
}

pub fn at_limit(advice: Str, rewrites: Int, cycles: Int) -> CommandResult {
  CommandResult {
    exit_code: 4,
    stdout: counts(rewrites, cycles),
    stderr: "grp: reached the rewrite limit: to resume, run {advice}\n",
  }
}

pub fn refused(message: Str) -> CommandResult {
  CommandResult { exit_code: 2, stderr: "grp: {message}\n" }
}

import cli
import io
import system
import ./compiler
import ./graph { Graph }
import ./image
import ./machine { Answer, Machine, Outcome }
import ./memory { PoolSize }
import ./notation
import ./resuming { Run }

// A graph reduction processor, which runs a program by rewriting its graph in place.
type Command =
  | run(file: cli.File, RunOptions)      // run a program or an image, and print its answer and cost
  | build(file: cli.File, BuildOptions)  // compile a program to an image of binary cells
  | show(file: cli.File)                 // list the cells of a program or an image

data RunOptions {
  cells: PoolSize = 1_000_000,  // how many cells the pool has
  max_rewrites: RewriteLimit?,  // stop after N rewrites
  save: cli.File?,              // where a run that stops leaves its graph (default: stopped.grp)
  trace: Bool,                  // print the graph after each rewrite
}

data BuildOptions {
  out: cli.File,  // where to save the image
}

type RewriteLimit = Int where it >= 0, "can't be negative"

Command is cli.Cli
RunOptions is cli.Cli
BuildOptions is cli.Cli { out as "-o --out" }

table Status    | code: u8 {
  done          | 0
  fault         | 1
  refused       | 2
  out_of_cells  | 3
  rewrite_limit | 4
}

type Refusal { message: Text }

fn main() -> u8 {
  command = cli.read<Command>("grp") catch e { return cli.report(e) }
  status = perform(command) catch e {
    match e {
      Refusal(refusal) => explain(:refused, refusal.message)
      io.Error(error) => explain(:refused, error.unquoted())
    }
  }

  status.code
}

fn perform(command: Command) -> Status {
  match command {
    :run(file, options) => {
      named = options.save?.path()
      if named is some(path) and is_printed_to(path) {
        fail Refusal { message: "can't save to {path}, since that's where the run prints" }
      }

      graph = load(file.path(), output: named else "stopped.grp")
      run(graph, options, named else without_links("stopped.grp"))
    }
    :build(file, options) => {
      out = options.out.path()
      io.save(out, image.encode(load(file.path(), output: out)))
      :done
    }
    :show(file) => {
      print_listing(load(file.path(), output: none))
      :done
    }
  }
}

// Whether printed text would be mixed with what's saved here. A device like /dev/null keeps
// neither.
fn is_printed_to(path: Path) -> Bool {
  target = io.stat(path) else return false
  target.kind is not :char_device
    and (io.is_same_file(path, "/dev/stdout") or io.is_same_file(path, "/dev/stderr"))
}

// A save to this path refuses a link. The working folder may be someone else's, and a link there
// could lead to any of the user's files.
fn without_links(name: Str) -> Path { "./{name}" }

// Reads an image, or compiles a program. `output` is where the command may go on to save an image.
fn load(path: Path, output: Path?) -> Graph {
  bytes = io.read(path)
  if image.is_meant_as_image(bytes) {
    return image.decode(bytes) catch e { fail Refusal { message: "{path} is damaged: {e}" } }
  }

  source = bytes.utf8() else fail Refusal { message: "{path} is neither an image nor UTF-8 text" }
  if output is some(out) and io.is_same_file(path, out) {
    fail Refusal { message: "saving to {out} would overwrite the program's text" }
  }

  compiler.compile(source.trim_prefix("\u{feff}")) catch e {
    fail Refusal { message: "{path}:{e.line}:{e.column}: {e.message}" }
  }
}

fn run(graph: Graph, options: RunOptions, save_to: Path) -> Status {
  // A run only says that it can be resumed once its graph is on the disk.
  claim if succeeds and result is :out_of_cells | :rewrite_limit {
    io.save(save_to, _, _) returned _
  }

  // What it saves is an image of the graph that the rules had reached when it had to stop.
  claim before io.save(_, bytes, _) {
    any stopped: Run {
      is_stopped(stopped, graph, options) and image.decode(bytes).resumes(stopped.end)
    }
  }

  claim never uses files except [io.save]

  if graph.cells.size > options.cells {
    fail Refusal {
      message: "the graph doesn't fit in the pool: it needs --cells {graph.cells.size} or more",
    }
  }

  var machine = Machine(graph, options.cells)
  limit = options.max_rewrites else Int.max_value()
  outcome = if options.trace {
    run_traced(edit machine, limit)
  } else {
    run_quietly(edit machine, limit)
  }

  spec so_far = Run {
    start: graph.in_pool(options.cells),
    end: machine.state(),
    rewrites: machine.rewrites,
    collections: machine.collections,
  }

  prove if outcome is :out_of_cells | :rewrite_limit { is_stopped(so_far, graph, options) }
  counts = counts_text(machine)
  match outcome {
    :answer(answer) => {
      Console.print("answer: {answer_text(answer)}\n{counts}")
      :done
    }
    :fault(fault) => {
      Console.print(counts)
      explain(:fault, "fault: {fault.message}")
    }
    :out_of_cells => {
      leave_graph(machine, save_to, "out of cells")
      Console.print(counts)
      explain(
        :out_of_cells,
        "out of cells: to resume, run {save_to} with --cells above {options.cells}",
      )
    }
    :rewrite_limit => {
      leave_graph(machine, save_to, "reached the rewrite limit")
      Console.print(counts)
      explain(:rewrite_limit, "reached the rewrite limit: to resume, run {save_to}")
    }
  }
}

spec fn is_stopped(stopped: Run, graph: Graph, options: RunOptions) -> Bool {
  stopped.start == graph.in_pool(options.cells)
    and stopped.follows_rules()
    and (stopped.end.is_full() or stopped.rewrites == (options.max_rewrites else Int.max_value()))
}

fn run_quietly(edit machine: Machine, limit: Int) -> Outcome {
  // The machine can't hang between rewrites, so a limit stops any program.
  claim terminates

  machine.run(limit, (_, _) => {})
}

fn run_traced(edit machine: Machine, limit: Int) -> Outcome {
  Console.print("rewrite  cycles  rule  graph")
  var writer = notation.Writer()
  print_trace_line(machine, "", edit writer)
  machine.run(
    limit,
    (rewritten, operator) => print_trace_line(rewritten, operator.symbol, edit writer),
  )
}

fn print_trace_line(machine: Machine, rule: Str, edit writer: notation.Writer) {
  rewrites = "{machine.rewrites}".pad_start(7)
  cycles = "{machine.memory.cycles}".pad_start(7)
  Console.print("{rewrites} {cycles}  {rule.pad_end(4)}  {machine.expression(edit writer)}")
}

fn print_listing(graph: Graph) {
  Console.print("graph: {notation.expression(graph.root, graph.cells)}")
  Console.print("root: {notation.word_text(graph.root)}")
  for address, cell in graph.cells { Console.print(notation.cell_line(address, cell)) }
}

fn leave_graph(take machine: Machine, path: Path, reason: Str) {
  claim before io.save(_, bytes, _) { image.decode(bytes).resumes(machine.state()) }

  io.save(path, image.encode(machine.into_graph())) catch e {
    fail Refusal { message: "{reason}, and couldn't save the graph: {e.unquoted()}" }
  }
}

fn answer_text(answer: Answer) -> Text {
  match answer {
    :number(number) => "{number}"
    :truth(truth) => "{truth}"
    :function => "a function"
  }
}

fn counts_text(machine: Machine) -> Text {
  """
    rewrites: {machine.rewrites}
    memory cycles: {machine.memory.cycles}
    collections: {machine.collections}
    """
}

fn explain(status: Status, message: Str) -> Status {
  claim result == status

  Log.line("grp: {system.unquoted_line(message)}")
  status
}

// The `run` command, which runs the machine, prints what came of it, and saves a graph that stops.
import cli
import file_details
import io
import ./answer { ItemLimit }
import ./graph { Graph }
import ./image
import ./input { Input }
import ./machine { Machine, Outcome }
import ./memory { PoolSize }
import ./notation
import ./resuming { Run }
import ./saving { Destination }
import ./status { Refusal, Status, explain, or_refuse }

const default_items = 50

pub data RunOptions {
  cells: PoolSize = 1_000_000,  // how many cells the pool has
  items: ItemLimit = default_items,  // show at most N items of a list
  max_rewrites: RewriteLimit?,  // stop after N rewrites
  save: cli.File?,  // where a run that stops leaves its graph (default: stopped.grp)
  trace: Bool,  // print the graph after each rewrite
}

pub RunOptions is cli.Cli

type RewriteLimit = Int where it >= 0, "can't be negative"

// Why a run stopped with work still to do.
table Stop      | status: Status | reason: Str {
  out_of_cells  | :out_of_cells  | "out of cells"
  rewrite_limit | :rewrite_limit | "reached the rewrite limit"
}

pub fn run_file(path: Path, options: RunOptions) -> Status {
  save_to = Destination.of(options.save?.path())
  graph = prepare(path, options.cells, save_to)
  run(graph, options, save_to)
}

// Returns the graph to run, unless there's a reason not to start.
fn prepare(path: Path, pool_size: PoolSize, save_to: Destination) -> Graph
    uses files.read, file_details.resolve_link {
  claim if succeeds { result.cells.size <= pool_size }

  saving.check_not_printed_to(save_to)
  input = Input.read(path)
  saving.check_not_source(save_to, input)
  graph = input.into_graph()
  if graph.cells.size > pool_size {
    fail Refusal {
      message: "the graph doesn't fit in the pool: it needs --cells {graph.cells.size} or more",
    }
  }

  saving.check_before_run(save_to)
  graph
}

fn run(graph: Graph, options: RunOptions, save_to: Destination) -> Status {
  proved require graph.cells.size <= options.cells

  // A run only says that it can be resumed once its graph is on the disk.
  claim if succeeds and result is :out_of_cells | :rewrite_limit {
    io.save(save_to.path(), _, _) returned _
  }

  // What it saves is an image of the graph that the rules had reached when it had to stop.
  claim before io.save(_, bytes, _) {
    any stopped: Run {
      is_stopped(stopped, graph, options) and image.decode(bytes).resumes(stopped.end)
    }
  }

  claim never uses files except [saving.save, Destination.keeps_image]

  var machine = Machine(graph, options.cells)
  limit = options.max_rewrites else Int.max_value()
  outcome = if options.trace {
    run_traced(edit machine, limit, options.items)
  } else {
    run_quietly(edit machine, limit, options.items)
  }

  // This is the run that the claim above speaks of.
  spec so_far = Run {
    start: graph.in_pool(options.cells),
    end: machine.state(),
    item_limit: options.items,
    rewrites: machine.rewrites,
    collections: machine.collections,
  }

  prove if outcome is :out_of_cells | :rewrite_limit { is_stopped(so_far, graph, options) }
  match outcome {
    :answer(pieces) => {
      Console.print("answer: {answer.text(pieces)}\n{counts_text(machine)}")
      :done
    }
    :fault(failure) => {
      Console.print(counts_text(machine))
      explain(:fault, "fault: {failure.text()}")
    }
    :out_of_cells => stop_run(machine, :out_of_cells, options, save_to)
    :rewrite_limit => stop_run(machine, :rewrite_limit, options, save_to)
  }
}

spec fn is_stopped(stopped: Run, graph: Graph, options: RunOptions) -> Bool {
  stopped.start == graph.in_pool(options.cells)
    and stopped.item_limit == options.items
    and stopped.follows_rules()
    and (stopped.end.is_full(options.items)
      or stopped.rewrites == (options.max_rewrites else Int.max_value()))
}

fn run_quietly(edit machine: Machine, limit: Int, item_limit: ItemLimit) -> Outcome {
  // The machine can't hang between rewrites, so a limit stops any program.
  claim terminates

  machine.run(limit, item_limit, (_, _) => {})
}

fn run_traced(edit machine: Machine, limit: Int, item_limit: ItemLimit) -> Outcome {
  Console.print("rewrite  cycles  rule  graph")
  var writer = notation.Writer()
  print_trace_line(machine, "", edit writer)
  machine.run(
    limit,
    item_limit,
    (rewritten, operator) => print_trace_line(rewritten, operator.symbol, edit writer),
  )
}

fn print_trace_line(machine: Machine, rule: Str, edit writer: notation.Writer) {
  rewrites = "{machine.rewrites}".pad_start(7)
  cycles = "{machine.memory.cycles}".pad_start(7)
  Console.print("{rewrites} {cycles}  {rule.pad_end(4)}  {machine.expression(edit writer)}")
}

// Saves the graph, and only then prints the counts and says how to resume.
fn stop_run(
  take machine: Machine,
  stop: Stop,
  options: RunOptions,
  save_to: Destination,
) -> Status {
  claim before io.save(_, bytes, _) { image.decode(bytes).resumes(machine.state()) }

  counts = counts_text(machine)
  bytes = image.encode(machine.into_graph())
  is_kept = or_refuse(() => {
    keeps_image = save_to.keeps_image()
    saving.save(save_to, bytes)
    keeps_image
  }) catch cause {
    fail Refusal { message: "{stop.reason}, and couldn't save the graph: {cause.message}" }
  }

  Console.print(counts)
  advice = if is_kept { ": {how_to_resume(stop, options, save_to.path())}" } else { "" }
  explain(stop.status, "{stop.reason}{advice}")
}

fn how_to_resume(stop: Stop, options: RunOptions, path: Path) -> Text {
  var needed = List<Text>()
  if stop is :out_of_cells { needed.push("--cells above {options.cells}") }
  if options.items != default_items { needed.push("--items {options.items}") }

  if needed.is_empty() { return "to resume, run {path}" }
  "to resume, run {path} with {needed.join(" and ")}"
}

fn counts_text(machine: Machine) -> Text {
  """
    rewrites: {machine.rewrites}
    memory cycles: {machine.memory.cycles}
    collections: {machine.collections}
    """
}

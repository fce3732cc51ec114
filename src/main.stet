import cli
import file_details
import io
import system { FsError }
import unix { FileInfo }
import ./answer { ItemLimit }
import ./graph { Graph }
import ./image
import ./input { Input }
import ./machine { Machine, Outcome }
import ./memory { PoolSize }
import ./notation
import ./resuming { Run }
import ./status { Refusal, Status, explain, or_refuse }

// A graph reduction processor, which runs a program by rewriting its graph in place.
type Command =
  | run(file: cli.File, RunOptions)      // run a program or an image, and print its answer and cost
  | build(file: cli.File, BuildOptions)  // compile a program to an image of binary cells
  | show(file: cli.File)                 // list the cells of a program or an image

const default_items = 50

data RunOptions {
  cells: PoolSize = 1_000_000,  // how many cells the pool has
  items: ItemLimit = default_items,  // show at most N items of a list
  max_rewrites: RewriteLimit?,  // stop after N rewrites
  save: cli.File?,  // where a run that stops leaves its graph (default: stopped.grp)
  trace: Bool,  // print the graph after each rewrite
}

data BuildOptions {
  out: cli.File,  // where to save the image
}

type RewriteLimit = Int where it >= 0, "can't be negative"

Command is cli.Cli
RunOptions is cli.Cli
BuildOptions is cli.Cli { out as "-o --out" }

// Where an image is saved, and whether the command line named it.
type Destination { path: Path, is_named: Bool }

// What a save writes to. A stream doesn't keep the image. For a run that's a device, since its save
// to a pipe fails.
type Medium = file | stream

fn main() -> u8 {
  // Any other exit code means that all of standard output was written.
  claim result is 2 | 141 or last Stdout.flush returned :done
  claim before Console.print(_) { Stdout.flush never called }
  claim never uses Stdout except [Stdout.flush, Console.print, cli.read, cli.report]
  claim never uses Exit except [cli.read]

  code = perform_command_line()
  match Stdout.flush() {
    :done => code
    :failed(:closed) => Status.reader_left.code
    :failed(_) => explain(:refused, "couldn't write standard output").code
  }
}

fn perform_command_line() -> u8 {
  // `cli.report` prints the help, since `cli.read` would then exit without main's check.
  command = cli.read<Command>("grp", prints_help: false) catch e { return cli.report(e) }
  status = or_refuse(() => perform(command)) catch refusal {
    if refusal.is_silent { :refused } else { explain(:refused, refusal.message) }
  }

  status.code
}

fn perform(command: Command) -> Status {
  // No command changes a file, except by a save that checks what it would replace.
  claim never uses files except [files.read, save]

  match command {
    :run(file, options) => {
      named = options.save?.path()
      if named is some(path) and is_printed_to(path) {
        fail Refusal {
          message: "can't save to {path}, since that's where the run prints",
          is_silent: is_image_on_stderr(path),
        }
      }

      input = Input.read(file.path())
      if (named else if_ordinary_file("stopped.grp")) is some(out) { check_not_source(out, input) }
      graph = input.into_graph()
      path = named else without_links("stopped.grp")
      run(graph, options, Destination { path, is_named: named is not none })
    }
    :build(file, options) => {
      out = options.out.path()
      input = Input.read(file.path())
      check_not_source(out, input)
      graph = input.into_graph()
      _ = save(Destination { path: out, is_named: true }, image.encode(graph))
      :done
    }
    :show(file) => {
      print_listing(Input.read(file.path()).into_graph())
      :done
    }
  }
}

// Whether printed text would be mixed with what's saved here. A device like /dev/null keeps
// neither.
fn is_printed_to(path: Path) -> Bool {
  target = io.stat(path) else return false
  target.kind is not :char_device
    and (io.is_same_file(path, "/dev/stdout") or io.is_same_file(path, "/dev/stderr"))
}

fn is_image_on_stderr(path: Path) -> Bool {
  io.stat(path)?.kind == :file
    and io.is_same_file(path, "/dev/stderr")
    and (read_start(path, image.signature.size) catch _ { return false }) == image.signature
}

// Only an ordinary file with the default name can be the program's text. Anything else there, or a
// failure to look, is for the save to report.
fn if_ordinary_file(take path: Path) -> Path? {
  found = io.stat_no_follow(path) catch _ { return none }
  if found?.kind == :file { path } else { none }
}

// A save to this path refuses a link. The working folder may be someone else's, and a link there
// could lead to any of the user's files.
fn without_links(name: Str) -> Path { "./{name}" }

fn save(destination: Destination, bytes: [u8]) -> Medium {
  claim before io.save(path, _, _) {
    path == destination.path and check_replaceable(destination) returned _
  }

  medium = check_replaceable(destination)
  io.save(destination.path, bytes)
  medium
}

// Refuses an ordinary file, unless it's empty, or begins as an image does and would be replaced in
// one step. Whatever else is there is left for `io.save` to write to or refuse, and that includes a
// link that the command didn't name.
fn check_replaceable(destination: Destination) -> Medium
    uses files.read, file_details.resolve_link {
  path = destination.path
  target = if destination.is_named { io.stat(path) } else { io.stat_no_follow(path) }
  kind = target?.kind else return :file
  if kind is not :file { return :stream }

  start = read_start(path, image.signature.size) catch e {
    if e.reason is :missing { return :file }  // It has just been removed.
    fail Refusal {
      message: "saving to {path} would overwrite a file that can't be read: {e.reason}",
    }
  }

  if start.is_empty() { return :file }
  if start != image.signature {
    fail Refusal { message: "saving to {path} would overwrite a file that isn't an image" }
  }

  // `resolve_link` refuses the other names for a descriptor, such as a link or /proc/self/fd/3.
  if destination.is_named and is_written_in_place(file_details.resolve_link(path)) {
    fail Refusal {
      message: "can't save to {path}, since it's a descriptor whose file isn't empty",
      is_silent: is_image_on_stderr(path),
    }
  }

  :file
}

// `io.save` renames a new file over the old one, except at a path in /dev, such as /dev/fd/3.
fn is_written_in_place(path: Path) -> Bool {
  text = path.display()
  names = text.split('/').filter(name => name is not "" | ".")
  text.starts_with("/") and names is ["dev", next, ..] and next is not "shm" | ".."
}

// Refuses a name that a run could never save to, whatever room the disk has.
fn check_usable(path: Path) uses files.read, file_details.resolve_link {
  problem: FsError? = match io.stat(path)?.kind {
    some(:folder) => :is_folder
    some(:pipe | :socket) => :not_file
    some(_) => none
    none => why_not_creatable(path)
  }

  if problem is some(reason) { fail io.error(path, reason) }
}

// Looks for the folder that a new file would go in. The limits don't let `io.stat` see that folder.
fn why_not_creatable(path: Path) -> FsError? {
  // `:denied` is said here of a link into a missing folder, and of a descriptor that isn't open.
  target = file_details.resolve_link(path) catch e {
    return if e.reason is :denied { :missing } else { e.reason }
  }

  if target.display().ends_with("/") { return :invalid }
  match FileInfo.open_parent(target, :read) {
    :ok(_) => none
    :failed(:denied) => :missing
    :failed(reason) => reason
  }
}

fn read_start(path: Path, max_bytes: Size) -> List<u8> {
  var start = List<u8>()
  io.open(path).read_with(max_bytes: max_bytes, chunk => start.extend(chunk))
  start
}

fn check_not_source(path: Path, input: Input) {
  if input is :program(source, _) and io.is_same_file(source, path) {
    fail Refusal { message: "saving to {path} would overwrite the program's text" }
  }
}

fn run(graph: Graph, options: RunOptions, save_to: Destination) -> Status {
  // A run only says that it can be resumed once its graph is on the disk.
  claim if succeeds and result is :out_of_cells | :rewrite_limit {
    io.save(save_to.path, _, _) returned _
  }

  // What it saves is an image of the graph that the rules had reached when it had to stop.
  claim before io.save(_, bytes, _) {
    any stopped: Run {
      is_stopped(stopped, graph, options) and image.decode(bytes).resumes(stopped.end)
    }
  }

  claim never uses files except [io.save, check_replaceable, check_usable]

  if graph.cells.size > options.cells {
    fail Refusal {
      message: "the graph doesn't fit in the pool: it needs --cells {graph.cells.size} or more",
    }
  }

  // The default only matters to a run that stops. Either is checked when the graph is saved.
  if save_to.is_named {
    check_usable(save_to.path)
    _ = check_replaceable(save_to)
  }

  var machine = Machine(graph, options.cells)
  limit = options.max_rewrites else Int.max_value()
  outcome = if options.trace {
    run_traced(edit machine, limit, options.items)
  } else {
    run_quietly(edit machine, limit, options.items)
  }

  // This is the run that the claim above speaks of.
  spec so_far = Run {
    start: graph.in_pool(options.cells),
    end: machine.state(),
    items: options.items,
    rewrites: machine.rewrites,
    collections: machine.collections,
  }

  prove if outcome is :out_of_cells | :rewrite_limit { is_stopped(so_far, graph, options) }
  counts = counts_text(machine)
  match outcome {
    :answer(pieces) => {
      Console.print("answer: {answer.text(pieces)}\n{counts}")
      :done
    }
    :fault(failure) => {
      Console.print(counts)
      explain(:fault, "fault: {failure.text()}")
    }
    :out_of_cells => {
      medium = leave_graph(machine, save_to, "out of cells")
      Console.print(counts)
      advice = how_to_resume(medium, save_to.path, options.items, full_pool: options.cells)
      explain(:out_of_cells, "out of cells{advice}")
    }
    :rewrite_limit => {
      medium = leave_graph(machine, save_to, "reached the rewrite limit")
      Console.print(counts)
      advice = how_to_resume(medium, save_to.path, options.items, full_pool: none)
      explain(:rewrite_limit, "reached the rewrite limit{advice}")
    }
  }
}

spec fn is_stopped(stopped: Run, graph: Graph, options: RunOptions) -> Bool {
  stopped.start == graph.in_pool(options.cells)
    and stopped.items == options.items
    and stopped.follows_rules()
    and (stopped.end.is_full(options.items)
      or stopped.rewrites == (options.max_rewrites else Int.max_value()))
}

fn run_quietly(edit machine: Machine, limit: Int, item_limit: ItemLimit) -> Outcome {
  // The machine can't hang between rewrites, so a limit stops any program.
  claim terminates

  machine.run(limit, item_limit, (_, _) => {})
}

fn run_traced(edit machine: Machine, limit: Int, item_limit: ItemLimit) -> Outcome {
  Console.print("rewrite  cycles  rule  graph")
  var writer = notation.Writer()
  print_trace_line(machine, "", edit writer)
  machine.run(
    limit,
    item_limit,
    (rewritten, operator) => print_trace_line(rewritten, operator.symbol, edit writer),
  )
}

fn print_trace_line(machine: Machine, rule: Str, edit writer: notation.Writer) {
  rewrites = "{machine.rewrites}".pad_start(7)
  cycles = "{machine.memory.cycles}".pad_start(7)
  Console.print("{rewrites} {cycles}  {rule.pad_end(4)}  {machine.expression(edit writer)}")
}

fn print_listing(graph: Graph) {
  Console.print("graph: {notation.expression(graph.root, graph.cells)}")
  Console.print("root: {notation.word_text(graph.root)}")
  for address, cell in graph.cells { Console.print(notation.cell_line(address, cell)) }
}

fn leave_graph(take machine: Machine, destination: Destination, reason: Str) -> Medium {
  claim before io.save(_, bytes, _) { image.decode(bytes).resumes(machine.state()) }

  bytes = image.encode(machine.into_graph())
  or_refuse(() => save(destination, bytes)) catch cause {
    fail Refusal { message: "{reason}, and couldn't save the graph: {cause.message}" }
  }
}

fn how_to_resume(medium: Medium, path: Path, items: ItemLimit, full_pool: PoolSize?) -> Text {
  var needed = List<Text>()
  if full_pool is some(cells) { needed.push("--cells above {cells}") }
  if items != default_items { needed.push("--items {items}") }

  match medium {
    :file if needed.is_empty() => ": to resume, run {path}"
    :file => ": to resume, run {path} with {needed.join(" and ")}"
    :stream => ""
  }
}

fn counts_text(machine: Machine) -> Text {
  """
    rewrites: {machine.rewrites}
    memory cycles: {machine.memory.cycles}
    collections: {machine.collections}
    """
}

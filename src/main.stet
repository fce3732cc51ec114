import cli
import ./image
import ./input { Input }
import ./notation
import ./running { RunOptions }
import ./saving { Destination }
import ./status { Status, explain, or_refuse }

// A graph reduction processor, which runs a program by rewriting its graph in place.
type Command =
  | run(file: cli.File, RunOptions)      // run a program or an image, and print its answer and cost
  | build(file: cli.File, BuildOptions)  // compile a program to an image of binary cells
  | show(file: cli.File)                 // list the cells of a program or an image

data BuildOptions {
  out: cli.File,  // where to save the image
}

Command is cli.Cli
BuildOptions is cli.Cli { out as "-o --out" }

pub fn main() -> u8 {
  // Any other exit code means that all of standard output was written.
  claim result is 2 | 141 or last Stdout.flush returned :done
  claim before Console.print(_) { Stdout.flush never called }
  claim never uses Stdout except [Stdout.flush, Console.print, cli.read, cli.report]
  claim never uses Exit except [cli.read]

  code = perform_command_line()
  match Stdout.flush() {
    :done => code
    :failed(:closed) => Status.reader_left.code
    :failed(_) => explain(:refused, "couldn't write standard output").code
  }
}

fn perform_command_line() -> u8 {
  // `cli.report` prints the help, since `cli.read` would then exit without main's check.
  command = cli.read<Command>("grp", prints_help: false) catch e { return cli.report(e) }
  status = or_refuse(() => perform(command)) catch refusal {
    if refusal.is_silent { :refused } else { explain(:refused, refusal.message) }
  }

  status.code
}

fn perform(command: Command) -> Status {
  // No command changes a file, except by a save that checks what it would replace.
  claim never uses files except [files.read, saving.save]

  match command {
    :run(file, options) => running.run_file(file.path(), options)
    :build(file, options) => {
      build(file.path(), :named(options.out.path()))
      :done
    }
    :show(file) => {
      show(file.path())
      :done
    }
  }
}

fn build(path: Path, save_to: Destination) {
  input = Input.read(path)
  saving.check_not_source(save_to, input)
  saving.save(save_to, image.encode(input.into_graph()))
}

fn show(path: Path) {
  graph = Input.read(path).into_graph()
  Console.print("graph: {notation.expression(graph.root, graph.cells)}")
  Console.print("root: {notation.word_text(graph.root)}")
  for address, cell in graph.cells { Console.print(notation.cell_line(address, cell)) }
}

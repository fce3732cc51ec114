// Saving an image, and every reason to refuse a save. A command makes these checks in this order,
// and reports the first that fails.
//
//   Check                 Command     When
//   check_not_printed_to  run --save  before the input is read
//   check_not_source      run, build  before a program's text is compiled
//   check_usable          run --save  before the first rewrite
//   check_replaceable     run --save  before the first rewrite
//   check_replaceable     run, build  just before the image is written
import file_details
import io
import system { FileKind, FsError }
import unix { FileInfo }
import ./image
import ./input { Input }
import ./status { Refusal }

// Where an image is saved. The command line names it, or else a run has the default.
pub type Destination = named(Path) | default

const default_name = "stopped.grp"

pub fn Destination.of(take named: Path?) -> Destination {
  if named is some(path) { :named(path) } else { :default }
}

// The default name goes into its path as data, and `io.save` denies a link whose name is data. It
// would follow one at the literal "./stopped.grp". That matters since the working folder may be
// someone else's, and a link there could lead to any of the user's files.
pub fn Destination.path(self) -> Path {
  match self {
    :named(path) => path
    :default => "./{default_name}"
  }
}

// What's there now. Like a save, this follows a link only if the command line named it.
fn Destination.kind(self) -> FileKind? {
  match self {
    :named(path) => io.stat(path)?.kind
    :default => io.stat_no_follow(@path())?.kind
  }
}

// Whether a save would leave an image to read back, as one to /dev/null doesn't.
pub fn Destination.keeps_image(self) -> Bool uses files.read { @kind() is none | some(:file) }

pub fn save(destination: Destination, bytes: [u8]) {
  claim before io.save(path, _, _) {
    path == destination.path() and check_replaceable(destination) returned _
  }

  claim never uses files except [io.save, check_replaceable]

  check_replaceable(destination)
  io.save(destination.path(), bytes)
}

// Refuses to mix the image with what a run prints. A device like /dev/null keeps neither.
pub fn check_not_printed_to(destination: Destination) {
  :named(path) = destination else return
  if destination.kind() is none | some(:char_device) { return }
  if io.is_same_file(path, "/dev/stdout") or io.is_same_file(path, "/dev/stderr") {
    fail Refusal {
      message: "can't save to {path}, since that's where the run prints",
      is_silent: is_image_on_stderr(path),
    }
  }
}

// Refuses to replace a program's text with its own graph.
pub fn check_not_source(destination: Destination, input: Input) {
  :program(source, _) = input else return

  // Only an ordinary file with the default name can be the text. Anything else there, or a failure
  // to look, is for the save to report.
  if destination is :default and (destination.kind() catch _ { return }) != :file { return }
  if not io.is_same_file(source, destination.path()) { return }

  name: Text = if destination is :named(path) { "{path}" } else { default_name }
  fail Refusal { message: "saving to {name} would overwrite the program's text" }
}

// Refuses a --save that's sure to fail, so that no work is lost. The default only matters to a run
// that stops.
pub fn check_before_run(destination: Destination) {
  :named(path) = destination else return
  check_usable(path)
  check_replaceable(destination)
}

// Refuses a name that a run could never save to, whatever room the disk has.
fn check_usable(path: Path) uses files.read, file_details.resolve_link {
  problem: FsError? = match io.stat(path)?.kind {
    some(:folder) => :is_folder
    some(:pipe | :socket) => :not_file
    some(_) => none
    none => why_not_creatable(path)
  }

  if problem is some(reason) { fail io.error(path, reason) }
}

// Looks for the folder that a new file would go in. The limits don't let `io.stat` see that folder.
fn why_not_creatable(path: Path) -> FsError? {
  // `:denied` is said here of a link into a missing folder, and of a descriptor that isn't open.
  target = file_details.resolve_link(path) catch e {
    return if e.reason is :denied { :missing } else { e.reason }
  }

  if target.display().ends_with("/") { return :invalid }
  match FileInfo.open_parent(target, :read) {
    :ok(_) => none
    :failed(:denied) => :missing
    :failed(reason) => reason
  }
}

// Refuses an ordinary file, unless it's empty, or begins as an image does and would be replaced in
// one step. Whatever else is there is left for `io.save` to write to or refuse, and that includes a
// link that the command didn't name.
fn check_replaceable(destination: Destination) uses files.read, file_details.resolve_link {
  if destination.kind() != :file { return }

  path = destination.path()
  start = read_start(path) catch e {
    if e.reason is :missing { return }  // It has just been removed.
    fail Refusal {
      message: "saving to {path} would overwrite a file that can't be read: {e.reason}",
    }
  }

  if start.is_empty() { return }
  if start != image.signature {
    fail Refusal { message: "saving to {path} would overwrite a file that isn't an image" }
  }

  // `resolve_link` refuses the other names for a descriptor, such as a link or /proc/self/fd/3.
  if destination is :named(_) and is_written_in_place(file_details.resolve_link(path)) {
    fail Refusal {
      message: "can't save to {path}, since it's a descriptor whose file isn't empty",
      is_silent: is_image_on_stderr(path),
    }
  }
}

// `io.save` renames a new file over the old one, except at a path in /dev, such as /dev/fd/3.
fn is_written_in_place(path: Path) -> Bool {
  text = path.display()
  names = text.split('/').filter(name => name is not "" | ".")
  text.starts_with("/") and names is ["dev", next, ..] and next is not "shm" | ".."
}

fn is_image_on_stderr(path: Path) -> Bool {
  io.stat(path)?.kind == :file
    and io.is_same_file(path, "/dev/stderr")
    and (read_start(path) catch _ { return false }) == image.signature
}

// Reads as much of the file as an image's signature would take.
fn read_start(path: Path) -> List<u8> {
  var start = List<u8>()
  io.open(path).read_with(max_bytes: image.signature.size, chunk => start.extend(chunk))
  start
}

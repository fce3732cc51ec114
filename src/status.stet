// How a command ends: its exit code, and the line on standard error that says why.
import io
import system

// `reader_left` has the code that SIGPIPE gives.
pub table Status | code: u8 {
  done           | 0
  fault          | 1
  refused        | 2
  out_of_cells   | 3
  rewrite_limit  | 4
  reader_left    | 141
}

// A file or an option that the command can't use, which ends it as `refused`. A refusal is silent
// if its message would be written into the image that it keeps from a save.
pub data Refusal { message: Text, is_silent: Bool = false }

// Performs the action, and makes a refusal of any error that it has with a file.
pub fn or_refuse<T>(action: fn() -> T fails Refusal | io.Error) -> T fails Refusal {
  action() catch io.Error(error) { fail Refusal { message: error.unquoted() } }
}

pub fn explain(status: Status, message: Str) -> Status {
  claim result == status

  Log.line("grp: {system.unquoted_line(message)}")
  status
}

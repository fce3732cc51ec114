import server/scenarios {
  CommandResult, check_all_or_nothing, check_concurrent, main_host, read_file_bytes, run_command,
  write_file,
}
import ./commands { answered, at_limit, refused, run_program, square, with_tool }
import ./helpers { graph_of }

const sum: [u8] = embed "../examples/sum.lazy"

const signature: [u8] = [0x89, 0x47, 0x52, 0x41, 0x50, 0x48, 0x00, 0x01]

// Each way to save stopped.grp, with its exit code, and what it says before a reason for refusing.
const saves: List<(Text, Int, Text)> = [
  ("build square.lazy -o ./stopped.grp", 0, ""),
  ("build square.grp -o ./stopped.grp", 0, ""),
  ("run double.grp --cells 6 --save ./stopped.grp", 3, ""),
  ("run square.lazy --max-rewrites 1 --trace --save ./stopped.grp", 4, ""),
  ("run double.grp --cells 6", 3, "out of cells, and couldn't save the graph: "),
  (
    "run square.lazy --max-rewrites 1",
    4,
    "reached the rewrite limit, and couldn't save the graph: ",
  ),
]

// Each link's name, and where it leads.
const links: List<(Text, Path)> = [
  ("to_folder", "folder"),
  ("to_image", "double.grp"),
  ("to_pipe", "pipe"),
  ("to_new", "folder/new"),
  ("to_no_folder", "missing/new"),
  ("to_below_image", "double.grp/new"),
  ("to_itself", "to_itself"),
]

type SignatureBytes = Int where 0 <= it <= 8

fn would_overwrite(path: Str) -> Text {
  "saving to {path} would overwrite a file that isn't an image"
}

fn check_saves_over(contents: [u8]) {
  with_tool(() => {
    for (command, exit_code, preamble) in saves {
      write_file("stopped.grp", contents)
      result = run_command(command)
      if contents.size == 0 or contents.first_items(8) == signature {
        expect result.exit_code == exit_code
        answer = if command.contains("square") { 49 } else { 6 }
        expect run_command("run stopped.grp").stdout.starts_with("answer: {answer}\n")
      } else {
        expect read_file_bytes("stopped.grp") == contents
        expect result == refused(preamble + would_overwrite("./stopped.grp"))
      }
    }
  })
}

// What's refused before a command starts

test "a program's text is never overwritten by its own graph" with scenarios {
  with_tool(() => {
    for command in ["build square.lazy -o", "run square.lazy --max-rewrites 0 --save"] {
      expect run_command("{command} ./square.lazy")
        == refused("saving to ./square.lazy would overwrite the program's text")
    }

    expect read_file_bytes("square.lazy") == square.bytes
  })
}

test "a command that names a text as its output is refused before it starts" with scenarios {
  with_tool(() => {
    write_file("sum.lazy", sum)
    write_file("notes.txt", "Lesson 3: sharing\n")
    write_file("square.grp", "")
    expect run_command("build square.lazy -o square.grp") == CommandResult {}
    expect run_command("build square.grp -o square.lazy") == refused(would_overwrite("square.lazy"))
    expect run_command("run sum.lazy --cells 1000 --save square.lazy")
      == refused(would_overwrite("square.lazy"))
    expect run_command("run square.lazy --save square.grp") == answered("49", 3, 10)
    expect run_command("run square.grp --trace --save notes.txt")
      == refused(would_overwrite("notes.txt"))
    expect read_file_bytes("square.lazy") == square.bytes
  })
}

test "a --save that can never work is refused before the run" with scenarios {
  with_tool(() => {
    write_file("lesson/notes.txt", "Lesson 3: sharing\n")
    expect run_command("run square.lazy --trace --max-rewrites 1 --save no/x.grp")
      == refused("no/x.grp: no such file or folder")
    expect run_command("run square.lazy --save lesson") == refused("lesson: it's a folder")
    expect run_command("run square.lazy --save lesson/notes.txt/x.grp")
      == refused("lesson/notes.txt/x.grp: it isn't a folder")

    expect run_command("run square.lazy --max-rewrites 1 --save lesson/x.grp")
      == at_limit("lesson/x.grp", 1, 7)
    expect run_command("run lesson/x.grp") == answered("49", 2, 7)
  })
}

test "a run starts just if an image can be saved where --save says" with scenarios {
  first = each(["folder", "double.grp", "pipe", "missing", "."] + links.map(((name, _)) => name))
  path = first + each("", "/", "/.", "/new", "/new/", "/new/new", "/../new")
  with_tool(() => {
    write_file("folder/notes.txt", "")
    main_host().run_function(() => {
      file_details.make_pipe("pipe", 0o600)
      for (name, target) in links { file_details.make_symlink(target, "./{name}") }
    })

    finished = run_command("run square.grp --trace --save {path}")
    stopped = run_command("run square.grp --trace --max-rewrites 1 --save {path}")

    // `build` has no work to lose, so it finds out by trying.
    if run_command("build square.grp -o {path}").exit_code == 0 {
      expect (finished.exit_code, stopped.exit_code) == (0, 4)
    } else {
      expect (finished.exit_code, finished.stdout) == (2, "")
      expect finished.stderr.starts_with("grp: {path}: ")
      expect stopped == finished
    }
  })
}

test "a run may save in a folder that it can't list" with scenarios {
  with_tool(() => {
    main_host().run_function(() => file_details.make_folder("drop", 0o300))
    expect run_command("run square.grp --max-rewrites 1 --save drop/x.grp").exit_code == 4
    expect run_command("run drop/x.grp").stdout.starts_with("answer: 49\n")
  })
}

test "any other reason to refuse a command is given before its output is judged" with scenarios {
  with_tool(() => {
    expect run_command("build x -o square.lazy") == refused("x: no such file or folder")
    expect run_command("run double.grp --cells 5 --save square.lazy")
      == refused("the graph doesn't fit in the pool: it needs --cells 6 or more")
    write_file("stopped.grp", square)
    expect run_command("run stopped.grp")
      == refused("saving to stopped.grp would overwrite the program's text")
  })
}

// The default name

test "a text named stopped.grp is kept, and only matters to a run that stops" with scenarios {
  with_tool(() => {
    write_file("stopped.grp", "main = 1\n")
    write_file("zero.lazy", "main = 1 / 0\n")
    expect run_command("run square.lazy") == answered("49", 3, 10)
    expect run_command("run zero.lazy").exit_code == 1

    reason = would_overwrite("./stopped.grp")
    expect run_command("run square.lazy --max-rewrites 1")
      == refused("reached the rewrite limit, and couldn't save the graph: {reason}")
    expect read_file_bytes("stopped.grp") == "main = 1\n".bytes
  })
}

test "a link named stopped.grp that leads to itself doesn't stop a run" with scenarios {
  with_tool(() => {
    main_host().run_function(() => file_details.make_symlink("stopped.grp", "stopped.grp"))
    expect run_program("main = 6 * 7") == answered("42", 1, 3)
  })
}

// What a save may replace

test "a save replaces just an empty file or an image" (kept: SignatureBytes, rest: List<u8>)
    with scenarios {
  check_saves_over(concat([signature[..kept], rest]))
}

test "a file is only taken for an image by its whole signature" with scenarios {
  at = each(0..8)
  var changed = image.encode(graph_of("I 1"))
  changed[at] ^= 1
  check_saves_over(each(changed[..], signature[..at], signature))
}

test "a save keeps a picture, and replaces another program's image" with scenarios {
  png: List<u8> = [0x89, 'P', 'N', 'G', '\r', '\n', 0x1a, '\n', 0, 0, 0, 13]
  check_saves_over(each(png, image.encode(graph_of("I 1"))))
}

test "a file that can be written but not read is kept, whatever it holds" with scenarios {
  contents: [u8] = each("".bytes, square.bytes, signature)
  with_tool(() => {
    write_file("stopped.grp", contents)
    main_host().run_function(() => file_details.chmod("stopped.grp", 0o200))
    reason = "saving to ./stopped.grp would overwrite a file that can't be read: access is denied"
    for (command, _, preamble) in saves {
      expect run_command(command) == refused(preamble + reason)
    }

    expect run_command("run square.lazy --save ./stopped.grp") == refused(reason)
    expect run_command("run square.lazy") == answered("49", 3, 10)

    main_host().run_function(() => file_details.chmod("stopped.grp", 0o600))
    expect read_file_bytes("stopped.grp") == contents
  })
}

expect is_written_in_place("/dev/fd/3") and is_written_in_place("//dev//stdin")
expect not is_written_in_place("/dev/shm/k.grp") and not is_written_in_place("dev/k.grp")

// A save that fails, or meets another

test "a full disk shows only at the save" with scenarios {
  with_tool(() => {
    main_host().set_disk_fault(:full)
    expect run_command("run double.grp --save x.grp").exit_code == 0
    expect run_command("run double.grp --cells 6 --save x.grp")
      == refused("out of cells, and couldn't save the graph: x.grp: the disk is full")
  })
}

test "whatever fails during a save, the file has the old graph or the new one" with scenarios {
  with_tool(() => check_all_or_nothing("run double.grp --cells 6 --save double.grp"))
}

test "two runs that stop at once leave one whole graph" with scenarios {
  with_tool(() => check_concurrent("run double.grp --cells 6", "run square.grp --max-rewrites 1"))
}

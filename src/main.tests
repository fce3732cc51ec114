import server/scenarios { CommandResult, read_file_bytes, run_command, write_file }
import ./commands { answered, refused, run_program, square, with_tool }
import ./helpers { graph_of }

const examples = embed "../examples/"

// Input and options

test "a program runs directly, or from the image that it builds to" with scenarios {
  with_tool(() => {
    expect run_command("build square.lazy -o built.grp") == CommandResult {}
    expect read_file_bytes("built.grp") == read_file_bytes("square.grp")
    expect run_command("run square.lazy") == run_command("run built.grp")

    write_file("marked.lazy", "\u{feff}{square}")
    expect run_command("run marked.lazy") == run_command("run built.grp")
  })
}

test "a program that uses every part of the language" with scenarios {
  source = """
    -- A comment.
    twice f x = f (f x)
    main = let down n = if n <= 0 || n >= 99 && true then -1 else down (n - 1) in
      twice (\\x -> x * 7 / 2 % 100) (S (+) I 5) + down 3
    """
  with_tool(() => {
    write_file("all.lazy", source)
    expect run_command("run all.lazy --max-rewrites 1000").stdout.starts_with("answer: 21\n")
  })
}

test "a mistake in a program is refused, with its place" with scenarios {
  with_tool(() => {
    expect run_program("square x = x * x\nmain =\n  sqare 2\n")
      == refused("p.lazy:3:3: sqare isn't defined")
    write_file("bad.lazy", "main =\n  sqare 2")
    expect run_command("build bad.lazy -o bad.grp") == refused("bad.lazy:2:3: sqare isn't defined")
    expect read_file_bytes("bad.grp") is none
    write_file("bad.lazy", [u8(0xff)])
    expect run_command("run bad.lazy") == refused("bad.lazy is neither an image nor UTF-8 text")
  })
}

test "what can't be run or saved is refused" with scenarios {
  with_tool(() => {
    expect run_command("run x") == refused("x: no such file or folder")
    write_file("short.grp", image.encode(graph_of("I 1"))[..30])
    expect run_command("run short.grp")
      == refused("short.grp is damaged: its size doesn't match its count of cells")
    expect run_command("run double.grp --cells 5")
      == refused("the graph doesn't fit in the pool: it needs --cells 6 or more")
    expect run_command("run double.grp --cells 6 --save x/y")
      == refused("x/y: no such file or folder")
    for option in [
      "--cells 0", "--cells 4294967297", "--max-rewrites -1", "--items 0", "--items 1000001",
    ] {
      expect run_command("run double.grp {option}").exit_code == 2
    }
  })
}

// Listings

test "show lists each cell's bits and meaning" with scenarios {
  listing = """
    graph: + 3 -1
    root: #0
        #0  0000000000000004 fffffffffffffffd  #1 -1
        #1  0000000000000022 000000000000000d  + 3
    """
  with_tool(() => {
    write_file("small.lazy", "main = 3 + -1")
    expect run_command("show small.lazy") == CommandResult { stdout: "{listing}\n" }
  })
}

test "show lists the bits of true and []" with scenarios {
  listing = """
    graph: if true [] -1
    root: #0
        #0  0000000000000004 fffffffffffffffd  #1 -1
        #1  0000000000000008 000000000000000f  #2 []
        #2  000000000000001e 0000000000000007  if true
    """
  with_tool(() => {
    write_file("p.lazy", "main = if true then [] else -1\n")
    expect run_command("show p.lazy") == CommandResult { stdout: "{listing}\n" }
  })
}

// Examples

test "each example gives its answer" with scenarios {
  with_tool(() => {
    for (name, source) in examples {
      // test/large.sh runs this one, which is slow in a test's build.
      if name == "fibonacci.lazy" { continue }
      write_file("example", source)
      answer = match name {
        "doubling.lazy" => "1152921504606846976"
        "lists.lazy" => "[0, 1, 1, 2, 3, 5, 8, ...]"
        "primes.lazy" => "541"
        "square.lazy" => "49"
        "sum.lazy" => "500500"
        "unneeded.lazy" => "42"
        else => panic("{name} needs an answer here")
      }

      result = run_command("run example --cells 10000 --max-rewrites 200000 --items 7")
      expect result.stdout.starts_with("answer: {answer}\n")
    }
  })
}

test "a program with its own head and tail costs what it did before there were lists"
    with scenarios {
  with_tool(() => {
    for (name, source) in examples { write_file("./{name}", source) }
    expect run_command("run primes.lazy --cells 3000") == answered("541", 176_634, 759_942, 67)
  })
}

// Checks laziness and sharing against a textbook call-by-need interpreter, on random programs. The
// interpreter has variables and thunks, and knows nothing of cells or combinators.
import ./answer { ItemLimit }
import ./compiler
import ./fault { Failure, Fault }
import ./helpers { takes_numbers }
import ./machine { Machine, Outcome }
import ./plain_machine { check_against_plain, check_resuming, check_stepping }
import ./random_programs { Expr, Program, random_program }

// A scope has the thunk that each name stands for.
type Scope = Map<Text, Int>

type Value =
  | number(Int)
  | truth(Bool)
  | closure(parameter: Text, Expr, Scope)
  | built_in(Text)
  | empty
  | pair(item: Int, rest: Int)

type Thunk = delayed(Expr, Scope) | running | done(Value)
type Stuck = fault(Report) | never_ends | too_long

// `words` shows the operation. `skipped` is the thunk of a last operand that it didn't look at.
type Report { fault: Fault, words: List<Text>, skipped: Int? }

fn faulted(fault: Fault, take words: List<Text>, skipped: Int? = none) -> Stuck {
  :fault(Report { fault, words, skipped })
}

fn word_for(value: Value) -> Text {
  match value {
    :number(number) => "{number}"
    :truth(truth) => "{truth}"
    :closure(_, _, _) | :built_in(_) => "(a function)"
    :empty => "[]"
    :pair(_, _) => "(a list)"
  }
}

type Interpreter {
  thunks: List<Thunk> = [],
  steps: Int = 0,
  calculations: Int = 0,
  items_left: Int,
}

// Every definition can see all of them, and has one thunk for the whole run.
fn Interpreter.run(edit self, program: Program) -> Text fails Stuck {
  var scope = Scope()
  for name in ["head", "tail", "null"] {
    scope[name] = @thunks.size
    @thunks.push(:done(:built_in(name)))
  }

  for at, definition in program.definitions { scope[definition.name] = @thunks.size + at }
  for definition in program.definitions { @thunks.push(:delayed(definition.body, scope)) }
  @show(@force(scope["main"]))
}

fn Interpreter.show(edit self, take value: Value) -> Text fails Stuck {
  match value {
    :number(number) => return "{number}"
    :truth(truth) => return "{truth}"
    :closure(_, _, _) | :built_in(_) => return "a function"
    :pair(_, _) if @items_left == 0 => return "[...]"
    :empty | :pair(_, _) => {}
  }

  var shown = List<Text>()
  while value is not :empty {
    :pair(item, rest) = value else fail faulted(:not_a_list, [])
    @items_left -= 1
    shown.push(@show(@force(item)))
    if @items_left == 0 { return "[{shown.join(", ")}, ...]" }
    value = @force(rest)
  }

  "[{shown.join(", ")}]"
}

fn with_name(take scope: Scope, name: Str, thunk: Int) -> Scope {
  scope[name] = thunk
  scope
}

fn Interpreter.evaluate(edit self, expr: Expr, scope: Scope) -> Value fails Stuck {
  @steps += 1
  if @steps > 1000 { fail :too_long }
  match expr {
    :number(number) => :number(number)
    :truth(truth) => :truth(truth)
    :variable(name) => @force(scope[name])
    :lambda(parameter, body) => :closure(parameter, body, scope)
    :apply(function, argument) => match @evaluate(function, scope) {
      :closure(parameter, body, captured) =>
        @evaluate(body, with_name(captured, parameter, @delay(argument, scope)))
      :built_in(name) => @select(name, @evaluate(argument, scope))
      other => fail faulted(:not_a_function, [word_for(other)], @delay(argument, scope))
    }
    :list(items) if items.is_empty() => :empty
    :list(items) => :pair(@delay(items[0], scope), @delay(:list(items[1..]), scope))
    :binary(":", item, rest) => :pair(@delay(item, scope), @delay(rest, scope))
    :let(name, value, body) => {
      inner = with_name(scope, name, @thunks.size)
      @thunks.push(:delayed(value, inner))
      @evaluate(body, inner)
    }
    :choose(condition, a, b) => @evaluate(if @holds(condition, scope) { a } else { b }, scope)
    :binary("&&", a, b) => if @holds(a, scope) { @evaluate(b, scope) } else { :truth(false) }
    :binary("||", a, b) => if @holds(a, scope) { :truth(true) } else { @evaluate(b, scope) }
    :binary(symbol, a, b) => {
      left = @evaluate(a, scope)
      :number(m) = left else fail faulted(:not_a_number, [symbol, word_for(left)], @delay(b, scope))
      right = @evaluate(b, scope)
      :number(n) = right else fail faulted(:not_a_number, [symbol, "{m}", word_for(right)])
      value = combine(symbol, m, n)
      @calculations += 1
      value
    }
    :forever => fail :never_ends
  }
}

fn Interpreter.delay(edit self, expr: Expr, scope: Scope) -> Int {
  @thunks.push(:delayed(expr, scope))
  @thunks.size - 1
}

fn Interpreter.select(edit self, name: Str, list: Value) -> Value fails Stuck {
  match (name, list) {
    ("head", :pair(item, _)) => @force(item)
    ("tail", :pair(_, rest)) => @force(rest)
    ("null", :pair(_, _)) => :truth(false)
    ("null", :empty) => :truth(true)
    (_, :empty) => fail faulted(:empty_list, [name, "[]"])
    else => fail faulted(:not_a_list, [name, word_for(list)])
  }
}

fn Interpreter.holds(edit self, condition: Expr, scope: Scope) -> Bool fails Stuck {
  value = @evaluate(condition, scope)
  :truth(truth) = value else fail faulted(:not_a_truth, ["if", word_for(value)])
  truth
}

fn Interpreter.force(edit self, at: Int) -> Value fails Stuck {
  value = match replace(edit @thunks[at], :running) {
    :delayed(expr, scope) => @evaluate(expr, scope)
    :running => fail :never_ends
    :done(value) => value
  }

  @thunks[at] = :done(value)
  value
}

fn combine(symbol: Str, m: i128, n: i128) -> Value fails Stuck {
  exact = match symbol {
    "==" => return :truth(m == n)
    "!=" => return :truth(m != n)
    "<" => return :truth(m < n)
    "<=" => return :truth(m <= n)
    ">" => return :truth(m > n)
    ">=" => return :truth(m >= n)
    "+" => m + n
    "-" => m - n
    "*" => m * n
    _ if n == 0 => fail faulted(:division_by_zero, [symbol, "{m}", "0"])
    "/" => m / n
    else => m % n
  }

  if not -(1 << 61) <= exact < 1 << 61 { fail faulted(:overflow, [symbol, "{m}", "{n}"]) }
  :number(Int(exact))
}

// The machine needn't have a value for an operand that was skipped, but any that it shows is right.
fn Interpreter.check_report(edit self, report: Report, line: Str) {
  var words = copy report.words
  if report.skipped is some(thunk) {
    words.push(if line.ends_with(" _") { "_" } else { word_for(@force(thunk)) })
  }

  expect line == report.fault.message + if words.is_empty() { "" } else { ", in {words.join(" ")}" }
}

// Returns whether the program has an answer.
fn check_against_interpreter(program: Program, items: ItemLimit) -> Bool {
  graph = compiler.compile(program.source())
  var machine = Machine(graph, graph.cells.size + 20_000), calculations = 0
  outcome =
    machine.run(10_000, items, (_, operator) => calculations += Int(takes_numbers(operator)))

  var interpreter = Interpreter { items_left: items }
  expected = interpreter.run(program) catch stuck {
    if stuck is :fault(report) {
      :fault(failure) = outcome else panic("the machine should fault too")
      interpreter.check_report(report, failure.text())
    }

    if stuck is :never_ends {
      expect outcome is :rewrite_limit or outcome == :fault(Failure { fault: :self_dependent })
    }

    return false
  }

  expect outcome is :answer(pieces) and answer.text(pieces) == expected

  // It may do fewer, as calls of a function share the parts that don't use its parameter.
  expect calculations <= interpreter.calculations
  true
}

test "a program gives the interpreter's answer, and never calculates more" (seed: u32) {
  _ = check_against_interpreter(random_program(seed, 6), 50)
}

test "that holds for 8,000 programs, of which most have an answer" {
  var answered = List<Text>()
  for seed in 0..8000 {
    program = random_program(u32(seed), 6)
    if check_against_interpreter(program, 1 + seed % 11) { answered.push(program.source()) }
  }

  expect answered.size > 4000

  // These include a global constant, a global function, and names that hide a global or a local.
  for part in [" && ", " || ", " % ", " >= ", "\na = ", "\na b = ", "\na a = ", "\\f f -> "] {
    expect answered.count(source => source.contains(part)) >= 20
  }

  for part in [" : ", "[[", "head [", "tail (", "null ", "\nhead ", "\\head "] {
    expect answered.count(source => source.contains(part)) >= 20
  }
}

test "compiled programs agree with the plain machine, and resume after every stop" {
  for seed in 0..300 {
    graph = compiler.compile(random_program(u32(seed), 5).source())
    check_against_plain(graph, seed % 16, 300, 50)
    check_resuming(graph, 300, 50)
    check_stepping(graph, 300, 50)
  }
}

// Checks laziness and sharing against a textbook call-by-need interpreter, on random programs. The
// interpreter has variables and thunks, and knows nothing of cells or combinators.
import ./arithmetic { Fault }
import ./compiler
import ./machine { Machine, Outcome }
import ./plain_machine { check_against_plain, check_resuming }
import ./random_programs { Expr, Program, random_program }

// A scope has the thunk that each name stands for.
type Scope = Map<Text, Int>
type Value = number(Int) | truth(Bool) | closure(parameter: Text, Expr, Scope)
type Thunk = delayed(Expr, Scope) | running | done(Value)
type Stuck = fault(Fault) | never_ends | too_long
type Interpreter { thunks: List<Thunk> = [], steps: Int = 0, calculations: Int = 0 }

// Every definition can see all of them, and has one thunk for the whole run.
fn Interpreter.run(edit self, program: Program) -> Value fails Stuck {
  var scope = Scope()
  for at, definition in program.definitions { scope[definition.name] = at }
  @thunks = program.definitions.map(definition => Thunk.delayed(definition.body, scope))
  @force(scope["main"])
}

fn with_name(take scope: Scope, name: Str, thunk: Int) -> Scope {
  scope[name] = thunk
  scope
}

fn Interpreter.evaluate(edit self, expr: Expr, scope: Scope) -> Value fails Stuck {
  @steps += 1
  if @steps > 1000 { fail :too_long }
  match expr {
    :number(number) => :number(number)
    :truth(truth) => :truth(truth)
    :variable(name) => @force(scope[name])
    :lambda(parameter, body) => :closure(parameter, body, scope)
    :apply(function, argument) => {
      :closure(parameter, body, captured) =
        @evaluate(function, scope) else fail :fault(:not_a_function)
      @thunks.push(:delayed(argument, scope))
      @evaluate(body, with_name(captured, parameter, @thunks.size - 1))
    }
    :let(name, value, body) => {
      inner = with_name(scope, name, @thunks.size)
      @thunks.push(:delayed(value, inner))
      @evaluate(body, inner)
    }
    :choose(condition, a, b) => @evaluate(if @holds(condition, scope) { a } else { b }, scope)
    :binary("&&", a, b) => if @holds(a, scope) { @evaluate(b, scope) } else { :truth(false) }
    :binary("||", a, b) => if @holds(a, scope) { :truth(true) } else { @evaluate(b, scope) }
    :binary(symbol, a, b) => {
      :number(m) = @evaluate(a, scope) else fail :fault(:not_a_number)
      :number(n) = @evaluate(b, scope) else fail :fault(:not_a_number)
      value = combine(symbol, m, n)
      @calculations += 1
      value
    }
    :forever => fail :never_ends
  }
}

fn Interpreter.holds(edit self, condition: Expr, scope: Scope) -> Bool fails Stuck {
  :truth(truth) = @evaluate(condition, scope) else fail :fault(:not_a_truth)
  truth
}

fn Interpreter.force(edit self, at: Int) -> Value fails Stuck {
  value = match replace(edit @thunks[at], :running) {
    :delayed(expr, scope) => @evaluate(expr, scope)
    :running => fail :never_ends
    :done(value) => value
  }

  @thunks[at] = :done(value)
  value
}

fn combine(symbol: Str, m: i128, n: i128) -> Value fails Stuck {
  exact = match symbol {
    "==" => return :truth(m == n)
    "!=" => return :truth(m != n)
    "<" => return :truth(m < n)
    "<=" => return :truth(m <= n)
    ">" => return :truth(m > n)
    ">=" => return :truth(m >= n)
    "+" => m + n
    "-" => m - n
    "*" => m * n
    _ if n == 0 => fail :fault(:division_by_zero)
    "/" => m / n
    else => m % n
  }

  if not -(1 << 61) <= exact < 1 << 61 { fail :fault(:overflow) }
  :number(Int(exact))
}

// Returns whether the program has an answer.
fn check_against_interpreter(program: Program) -> Bool {
  graph = compiler.compile(program.source())
  var machine = Machine(graph, graph.cells.size + 20_000), calculations = 0
  outcome = machine.run(10_000, 50, (_, operator) => calculations += Int(operator.operands == 2))

  var interpreter = Interpreter {}
  value = interpreter.run(program) catch stuck {
    if stuck is :fault(fault) { expect outcome == :fault(fault) }
    if stuck is :never_ends { expect outcome is :rewrite_limit | :fault(:self_dependent) }
    return false
  }

  expect outcome == :answer(match value {
    :number(number) => [:number(number)]
    :truth(truth) => [:truth(truth)]
    :closure(_, _, _) => [:function]
  })

  // It may do fewer, as calls of a function share the parts that don't use its parameter.
  expect calculations <= interpreter.calculations
  true
}

test "a program gives the interpreter's answer, and never calculates more" (seed: u32) {
  _ = check_against_interpreter(random_program(seed, 6))
}

test "that holds for 5,000 programs, of which most have an answer" {
  programs = List.filled_by(5000, seed => random_program(u32(seed), 6))
  answered = programs.filter(check_against_interpreter).map(program => program.source())
  expect answered.size > 2500

  // These include a global constant, a global function, and names that hide a global or a local.
  for part in [" && ", " || ", " % ", " >= ", "\na = ", "\na b = ", "\na a = ", "\\f f -> "] {
    expect answered.count(source => source.contains(part)) >= 20
  }
}

test "compiled programs agree with the plain machine, and resume after every stop" {
  for seed in 0..300 {
    graph = compiler.compile(random_program(u32(seed), 5).source())
    check_against_plain(graph, seed % 16, 300, 50)
    check_resuming(graph, 300, 50)
  }
}

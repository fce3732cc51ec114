// Checks laziness and sharing against a textbook call-by-need interpreter, on random programs. The
// interpreter has variables and thunks, and knows nothing of cells or combinators.
import random
import ./arithmetic { Fault }
import ./compiler
import ./machine { Machine, Outcome }
import ./plain_machine { check_against_plain, check_resuming }

// A variable is its position among those in scope, outermost first.
type Expr =
  | number(Int)
  | variable(Int)
  | lambda(Expr)
  | apply(Expr, Expr)
  | let(Expr, Expr)
  | choose(Expr, Expr, Expr)
  | binary(Text, Expr, Expr)
  | forever

fn text_of(expr: Expr, depth: Int) -> Text {
  match expr {
    :number(number) => "({number})"
    :variable(at) => "v{at}"
    :lambda(body) => "(\\v{depth} -> {text_of(body, depth + 1)})"
    :apply(f, x) => "({text_of(f, depth)} {text_of(x, depth)})"
    :let(value, body) =>
      "(let v{depth} = {text_of(value, depth + 1)} in {text_of(body, depth + 1)})"
    :choose(c, a, b) => "(if {text_of(c, depth)} then {text_of(a, depth)} else {text_of(b, depth)})"
    :binary(symbol, a, b) => "({text_of(a, depth)} {symbol} {text_of(b, depth)})"
    :forever => "(count 0)"
  }
}

// A scope lists the thunk of each variable.
type Value = number(Int) | truth(Bool) | closure(Expr, scope: List<Int>)
type Thunk = delayed(Expr, scope: List<Int>) | running | done(Value)
type Stuck = fault(Fault) | never_ends | too_long
type Interpreter { thunks: List<Thunk> = [], steps: Int = 0, calculations: Int = 0 }

fn Interpreter.evaluate(edit self, expr: Expr, scope: List<Int>) -> Value fails Stuck {
  @steps += 1
  if @steps > 1000 { fail :too_long }
  match expr {
    :number(number) => :number(number)
    :variable(at) => @force(scope[at])
    :lambda(body) => :closure(body, scope)
    :apply(function, argument) => {
      :closure(body, captured) = @evaluate(function, scope) else fail :fault(:not_a_function)
      @thunks.push(:delayed(argument, scope))
      @evaluate(body, captured + [@thunks.size - 1])
    }
    :let(value, body) => {
      inner = scope + [@thunks.size]
      @thunks.push(:delayed(value, inner))
      @evaluate(body, inner)
    }
    :choose(condition, a, b) => {
      :truth(truth) = @evaluate(condition, scope) else fail :fault(:not_a_truth)
      @evaluate(if truth { a } else { b }, scope)
    }
    :binary(symbol, a, b) => {
      :number(m) = @evaluate(a, scope) else fail :fault(:not_a_number)
      :number(n) = @evaluate(b, scope) else fail :fault(:not_a_number)
      value = combine(symbol, m, n)
      @calculations += 1
      value
    }
    :forever => fail :never_ends
  }
}

fn Interpreter.force(edit self, at: Int) -> Value fails Stuck {
  value = match replace(edit @thunks[at], :running) {
    :delayed(expr, scope) => @evaluate(expr, scope)
    :running => fail :never_ends
    :done(value) => value
  }

  @thunks[at] = :done(value)
  value
}

fn combine(symbol: Str, m: i128, n: i128) -> Value fails Stuck {
  exact = match symbol {
    "<" => return :truth(m < n)
    "+" => m + n
    "-" => m - n
    "*" => m * n
    else => if n == 0 { fail :fault(:division_by_zero) } else { m / n }
  }

  if not -(1 << 61) <= exact < 1 << 61 { fail :fault(:overflow) }
  :number(Int(exact))
}

// Makes an expression that's a number once it has this many numbers as arguments, though now and
// then it makes a mistake on purpose. `scope` has the same count for each variable.
fn generate(edit rng: random.Rng, arity: Int, scope: List<Int>, size: Int) -> Expr {
  if rng.below(80) == 0 {
    return if rng.below(4) == 0 { :number(1) } else { :forever }
  }

  if size <= 0 {
    fitting = range_of(scope.size).filter(at => scope[at] == arity)
    if rng.below(5) > 0 and rng.choice(fitting) is some(at) { return :variable(at) }
    if arity == 0 { return :number(rng.below(9) - 2) }
    return :lambda(generate(edit rng, arity - 1, scope + [0], 0))
  }

  rest = size - 1 - rng.below(2)
  match rng.below(8) {
    0..=1 => :apply(generate(edit rng, arity + 1, scope, rest), generate(edit rng, 0, scope, rest))
    2..=3 => {
      // Most definitions are kept from mentioning themselves, or few programs would end.
      bound = rng.below(3)
      value = generate(edit rng, bound, scope + [if rng.below(4) == 0 { bound } else { -1 }], rest)
      :let(value, generate(edit rng, arity, scope + [bound], rest))
    }
    4 => {
      condition =
        Expr.binary("<", generate(edit rng, 0, scope, rest - 1), generate(edit rng, 0, scope, 0))
      :choose(
        condition,
        generate(edit rng, arity, scope, rest),
        generate(edit rng, arity, scope, rest),
      )
    }
    _ if arity > 0 => :lambda(generate(edit rng, arity - 1, scope + [0], size))
    else => {
      symbol = ["+", "+", "-", "*", "*", "/"][rng.below(6)]
      :binary(symbol, generate(edit rng, 0, scope, rest), generate(edit rng, 0, scope, rest))
    }
  }
}

fn range_of(count: Int) -> List<Int> { List.filled_by(count, at => at) }

fn random_program(seed: u32, size: Int) -> Expr {
  var rng = random.new(seed)
  generate(edit rng, 0, [], size)
}

fn source_of(program: Expr) -> Text { "count n = count (n + 1)\nmain = {text_of(program, 0)}" }

// Returns whether the program has an answer.
fn check_against_interpreter(program: Expr) -> Bool {
  graph = compiler.compile(source_of(program))
  var machine = Machine(graph, graph.cells.size + 20_000), calculations = 0
  outcome = machine.run(10_000, (_, operator) => calculations += Int(operator.operands == 2))

  var interpreter = Interpreter {}
  value = interpreter.evaluate(program, []) catch stuck {
    if stuck is :fault(fault) { expect outcome == :fault(fault) }
    if stuck is :never_ends { expect outcome is :rewrite_limit | :fault(:self_dependent) }
    return false
  }

  expect outcome == :answer(match value {
    :number(number) => :number(number)
    :truth(truth) => :truth(truth)
    :closure(_, _) => :function
  })

  // It may do fewer, as calls of a function share the parts that don't use its parameter.
  expect calculations <= interpreter.calculations
  true
}

test "a program gives the interpreter's answer, and never calculates more" (seed: u32) {
  _ = check_against_interpreter(random_program(seed, 6))
}

test "that holds for 2,000 programs, of which most have an answer" {
  answered = range_of(2000).count(seed => check_against_interpreter(random_program(u32(seed), 6)))
  expect answered > 1000
}

test "compiled programs agree with the plain machine, and resume after every stop" {
  for seed in 0..300 {
    graph = compiler.compile(source_of(random_program(u32(seed), 5)))
    check_against_plain(graph, seed % 16, 300)
    check_resuming(graph, 300)
  }
}

// A slow and obvious machine to compare the real one with. It has endless memory and no forwarding
// cells, and searches from the root for every rewrite.
import ./answer { ItemLimit, Pair, Piece, Value }
import ./arithmetic { calculate }
import ./fault { Failure, Fault, Operand, Operation }
import ./graph { Graph }
import ./helpers { Sample, takes_numbers }
import ./machine { Machine, Outcome }
import ./operator { Operator }
import ./word { Cell, Word }

type Plain { root: Word, cells: List<Cell> }

type Next = value(Value) | stop(Outcome) | rewrite(Operator, at: Int, arguments: List<Word>)

fn faulted(fault: Fault, shown: Operation? = none) -> Outcome {
  :fault(Failure { fault, operation: shown })
}

// What's been printed, and how many more items may be.
type Line { pieces: List<Piece> = [], room: Int }

// Fails with whatever has to happen before any more can be printed.
fn Plain.print(self, word: Word, edit line: Line) fails Next {
  var value = @value(word)
  line.pieces.push(match value {
    :number(number) => :number(number)
    :truth(truth) => :truth(truth)
    :function => :function
    :empty => :empty
    :pair(_) => :open
  })

  while value is :pair(pair) and line.room > 0 {
    line.room -= 1
    @print(pair.item, edit line)
    if line.room == 0 { return }
    value = @value(pair.rest)
    if value is not :empty | :pair(_) { fail :stop(faulted(:not_a_list)) }
    line.pieces.push(if value is :empty { :close } else { :comma })
  }
}

fn Plain.value(self, word: Word) -> Value fails Next {
  next = @next(word, [])
  if next is :value(value) { value } else { fail next }
}

fn Plain.next_for_answer(self, items: ItemLimit) -> Next {
  var line = Line { room: items }
  @print(@root, edit line) catch next { return next }
  :stop(:answer(line.pieces))
}

// `needed_by` has the cells that can't be rewritten until this word has a value.
fn Plain.next(self, word: Word, needed_by: [Int]) -> Next {
  var head = word, path = List<Int>()
  while head.meaning() is :pointer(address) {
    if path.has(address) or needed_by.has(address) { return :stop(faulted(:self_dependent)) }
    path.insert(0, address)
    head = @cells[address].function
  }

  operator = match head.meaning() {
    :operator(operator) => operator
    :number(number) if path.is_empty() => return :value(:number(number))
    :truth(truth) if path.is_empty() => return :value(:truth(truth))
    :empty if path.is_empty() => return :value(:empty)
    else => return :stop(faulted(:not_a_function, @application(path[0])))
  }

  if path.size < operator.arity { return :value(:function) }
  at = path[operator.arity - 1]
  arguments = path[..operator.arity].map(address => @cells[address].argument)
  if operator is :pair {
    if path.size > 2 {
      return :stop(faulted(:not_a_function, @application(path[2])))
    }

    return :value(:pair(Pair { item: arguments[0], rest: arguments[1] }))
  }

  for operand in arguments[..operator.operands] {
    inner = @next(operand, needed_by + [at])
    :value(value) = inner else return inner
    if operator is :choose and value is not :truth(_) {
      return :stop(faulted(:not_a_truth, @call(operator, arguments)))
    }

    if takes_numbers(operator) and value is not :number(_) {
      return :stop(faulted(:not_a_number, @call(operator, arguments)))
    }

    if operator is :head | :tail | :null and value is not :empty | :pair(_) {
      return :stop(faulted(:not_a_list, @call(operator, arguments)))
    }
  }

  :rewrite(operator, at, arguments)
}

fn Plain.call(self, operator: Operator, arguments: [Word]) -> Operation {
  if operator is :choose | :head | :tail | :null { return :unary(operator, @operand(arguments[0])) }
  :binary(operator, @operand(arguments[0]), @operand(arguments[1]))
}

fn Plain.application(self, at: Int) -> Operation {
  :application(@operand(@cells[at].function), @operand(@cells[at].argument))
}

fn Plain.operand(self, word: Word, applied_to: Int = 0) -> Operand {
  match word.meaning() {
    :pointer(address) if applied_to < @cells.size =>
      @operand(@cells[address].function, applied_to + 1)
    :operator(operator) if applied_to < operator.arity => :function
    :operator(:pair) if applied_to == 2 => :list
    :number(number) if applied_to == 0 => :number(number)
    :truth(truth) if applied_to == 0 => :truth(truth)
    :empty if applied_to == 0 => :empty
    else => :unevaluated
  }
}

fn Plain.rewrite(edit self, operator: Operator, at: Int, arguments: [Word]) fails Fault {
  match (operator, arguments) {
    (:s, [f, g, x]) => @put(at, @apply(f, x), @apply(g, x))
    (:k, [x, _]) | (:i, [x]) => @replace(at, x)
    (:b, [f, g, x]) => @put(at, f, @apply(g, x))
    (:c, [f, g, x]) => @put(at, @apply(f, x), g)
    (:w, [f, x]) => @put(at, @apply(f, x), x)
    (:y, [f]) => @put(at, f, Word.of(:pointer(at)))
    (:choose, [condition, a, b]) =>
      @replace(at, if condition.meaning() is :truth(true) { a } else { b })
    (:null, [list]) => @replace(at, Word.of(:truth(list == Word.of(:empty))))
    (:head | :tail, [list]) if list == Word.of(:empty) => fail Fault.empty_list
    (:head, [list]) => @replace(at, @cell(@cell(list).function).argument)
    (:tail, [list]) => @replace(at, @cell(list).argument)
    (_, [a, b])
        if (a.meaning(), b.meaning()) is (:number(m), :number(n)) and takes_numbers(operator) => {
      @replace(at, calculate(operator, m, n))
    }
    else => panic("no rule matches")
  }
}

fn Plain.cell(self, word: Word) -> Cell {
  :pointer(address) = word.meaning() else panic("it isn't an application")
  @cells[address]
}

fn Plain.apply(edit self, function: Word, argument: Word) -> Word {
  @cells.push(Cell { function, argument })
  Word.of(:pointer(@cells.size - 1))
}

fn Plain.put(edit self, at: Int, function: Word, argument: Word) {
  @cells[at] = Cell { function, argument }
}

// Changes every pointer to a cell.
fn Plain.replace(edit self, at: Int, result: Word) fails Fault {
  gone = Word.of(:pointer(at))
  if result == gone { fail Fault.self_dependent }
  if @root == gone { @root = result }
  for edit cell in @cells {
    if cell.function == gone { cell.function = result }
    if cell.argument == gone { cell.argument = result }
  }
}

type Run { outcome: Outcome, rules: List<Operator>, graph: Graph }

fn plain_run(start: Graph, pool_size: Int, limit: Int, items: ItemLimit) -> Run {
  var graph = start, rules = List<Operator>()
  loop {
    var plain = Plain { root: graph.root, cells: graph.cells }
    match plain.next_for_answer(items) {
      :value(_) => panic("a value is printed")
      :stop(outcome) => return Run { outcome, rules, graph }
      :rewrite(operator, at, arguments) => {
        if rules.size == limit { return Run { outcome: :rewrite_limit, rules, graph } }
        plain.rewrite(operator, at, arguments) catch fault {
          shown: Operation? = if fault is :self_dependent {
            none
          } else {
            plain.call(operator, arguments)
          }

          return Run { outcome: faulted(fault, shown), rules, graph }
        }

        if plain.cells.size > pool_size { return Run { outcome: :out_of_cells, rules, graph } }
        rules.push(operator)
        graph = Graph.reachable(plain.root, plain.cells)
      }
    }
  }
}

fn real_run(graph: Graph, pool_size: Int, limit: Int, items: ItemLimit) -> Run {
  var machine = Machine(graph, pool_size), rules = List<Operator>()
  outcome = machine.run(limit, items, (_, operator) => rules.push(operator))
  Run { outcome, rules, graph: machine.into_graph() }
}

// Checks that the machine makes the same rewrites as the plain one, and stops at the same graph,
// in a pool with a few cells to spare.
pub fn check_against_plain(graph: Graph, spare_cells: Int, limit: Int, items: ItemLimit) {
  pool_size = max(graph.cells.size + spare_cells, 1)
  expect real_run(graph, pool_size, limit, items) == plain_run(graph, pool_size, limit, items)
}

// Checks that a run that starts with no spare cells, and is given one more whenever it stops, ends
// just as one that never stopped.
pub fn check_resuming(start: Graph, limit: Int, items: ItemLimit) {
  var graph = start, rules = List<Operator>(), pool_size = max(start.cells.size, 1)
  loop {
    part = real_run(graph, pool_size, limit - rules.size, items)
    rules.extend(part.rules)
    if part.outcome is not :out_of_cells {
      expect Run { ..part, rules } == real_run(start, start.cells.size + 2 * limit, limit, items)
      return
    }

    graph = part.graph
    pool_size += 1
  }
}

// The same, for a run that's stopped and resumed after every rewrite.
pub fn check_stepping(start: Graph, limit: Int, items: ItemLimit) {
  var graph = start, rules = List<Operator>()
  loop {
    part = real_run(graph, graph.cells.size + 2, 1, items)
    rules.extend(part.rules)
    if part.outcome is not :rewrite_limit or rules.size == limit {
      expect Run { ..part, rules } == real_run(start, start.cells.size + 2 * limit, limit, items)
      return
    }

    graph = part.graph
  }
}

test "the machine agrees with the plain one" (sample: Sample, spare_cells: u8) {
  for graph in sample.graphs() { check_against_plain(graph, spare_cells, 100, 50) }
}

fn failure_in(outcome: Outcome) -> Failure? {
  if outcome is :fault(failure) { failure } else { none }
}

test "these checks hold for 40,000 graphs, which between them end in every way" {
  var outcomes = List<Outcome>()
  for seed in 0..20_000 {
    sample = Sample { seed: u32(seed) }
    items = 1 + seed % 11
    for graph in sample.graphs() {
      check_against_plain(graph, seed % 8, 60, items)
      check_resuming(graph, 60, items)
      check_stepping(graph, 60, items)
      outcomes.push_unique(real_run(graph, graph.cells.size + seed % 8, 60, items).outcome)
    }
  }

  expect outcomes.has(:out_of_cells) and outcomes.has(:rewrite_limit)
  expect outcomes.has(:answer([:function])) and outcomes.has(:answer([:number(2)]))
  expect outcomes.count(outcome => outcome is :answer([:open, ..])) > 200

  // These small numbers are too far from overflowing.
  failures = outcomes.filter_map(failure_in)
  expect Fault.all.filter(fault => not failures.any(failure => failure.fault == fault))
    == [:overflow]

  for last in ["3", "true", "false", "[]", "(a list)", "(a function)", "_"] {
    for fault in [Fault.not_a_number, Fault.not_a_function] {
      expect failures.any(failure => failure.fault == fault and failure.text().ends_with(" {last}"))
    }
  }
}

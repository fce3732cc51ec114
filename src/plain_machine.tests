// A slow and obvious machine to compare the real one with. It has endless memory and no forwarding
// cells, and searches from the root for every rewrite.
import ./arithmetic { Fault, calculate }
import ./graph { Graph }
import ./helpers { Sample }
import ./machine { Machine, Outcome }
import ./operator { Operator }
import ./word { Cell, Word }

type Plain { root: Word, cells: List<Cell> }

type Next = stop(Outcome) | rewrite(Operator, at: Int, arguments: List<Word>)

// `needed_by` has the cells that can't be rewritten until this word has a value.
fn Plain.next(self, word: Word, needed_by: [Int]) -> Next {
  var head = word, path = List<Int>()
  while head.meaning() is :pointer(address) {
    if path.has(address) or needed_by.has(address) { return :stop(:fault(:self_dependent)) }
    path.insert(0, address)
    head = @cells[address].function
  }

  operator = match head.meaning() {
    :operator(operator) => operator
    :number(number) if path.is_empty() => return :stop(:answer(:number(number)))
    :truth(truth) if path.is_empty() => return :stop(:answer(:truth(truth)))
    :empty if path.is_empty() => return :stop(:answer(:empty))
    else => return :stop(:fault(:not_a_function))
  }

  if path.size < operator.arity { return :stop(:answer(:function)) }
  if operator is :pair {
    return :stop(if path.size == 2 { :answer(:pair) } else { :fault(:not_a_function) })
  }

  at = path[operator.arity - 1]
  arguments = path[..operator.arity].map(address => @cells[address].argument)
  for operand in arguments[..operator.operands] {
    inner = @next(operand, needed_by + [at])
    :stop(:answer(value)) = inner else return inner
    if operator is :choose and value is not :truth(_) { return :stop(:fault(:not_a_truth)) }
    if operator.operands == 2 and value is not :number(_) { return :stop(:fault(:not_a_number)) }
    if operator is :head | :tail | :null and value is not :empty | :pair {
      return :stop(:fault(:not_a_list))
    }
  }

  :rewrite(operator, at, arguments)
}

fn Plain.rewrite(edit self, operator: Operator, at: Int, arguments: [Word]) fails Fault {
  match (operator, arguments) {
    (:s, [f, g, x]) => @put(at, @apply(f, x), @apply(g, x))
    (:k, [x, _]) | (:i, [x]) => @replace(at, x)
    (:b, [f, g, x]) => @put(at, f, @apply(g, x))
    (:c, [f, g, x]) => @put(at, @apply(f, x), g)
    (:w, [f, x]) => @put(at, @apply(f, x), x)
    (:y, [f]) => @put(at, f, Word.of(:pointer(at)))
    (:choose, [condition, a, b]) =>
      @replace(at, if condition.meaning() is :truth(true) { a } else { b })
    (:null, [list]) => @replace(at, Word.of(:truth(list == Word.of(:empty))))
    (:head | :tail, [list]) if list == Word.of(:empty) => fail Fault.empty_list
    (:head, [list]) => @replace(at, @cell(@cell(list).function).argument)
    (:tail, [list]) => @replace(at, @cell(list).argument)
    (_, [a, b])
        if (a.meaning(), b.meaning()) is (:number(m), :number(n)) and operator.operands == 2 => {
      @replace(at, calculate(operator, m, n))
    }
    else => panic("no rule matches")
  }
}

fn Plain.cell(self, word: Word) -> Cell {
  :pointer(address) = word.meaning() else panic("it isn't an application")
  @cells[address]
}

fn Plain.apply(edit self, function: Word, argument: Word) -> Word {
  @cells.push(Cell { function, argument })
  Word.of(:pointer(@cells.size - 1))
}

fn Plain.put(edit self, at: Int, function: Word, argument: Word) {
  @cells[at] = Cell { function, argument }
}

// Changes every pointer to a cell.
fn Plain.replace(edit self, at: Int, result: Word) fails Fault {
  gone = Word.of(:pointer(at))
  if result == gone { fail Fault.self_dependent }
  if @root == gone { @root = result }
  for edit cell in @cells {
    if cell.function == gone { cell.function = result }
    if cell.argument == gone { cell.argument = result }
  }
}

type Run { outcome: Outcome, rules: List<Operator>, graph: Graph }

fn plain_run(start: Graph, pool_size: Int, limit: Int) -> Run {
  var graph = start, rules = List<Operator>()
  loop {
    var plain = Plain { root: graph.root, cells: graph.cells }
    match plain.next(plain.root, []) {
      :stop(outcome) => return Run { outcome, rules, graph }
      :rewrite(operator, at, arguments) => {
        if rules.size == limit { return Run { outcome: :rewrite_limit, rules, graph } }
        plain.rewrite(operator, at, arguments) catch fault {
          return Run { outcome: :fault(fault), rules, graph }
        }

        if plain.cells.size > pool_size { return Run { outcome: :out_of_cells, rules, graph } }
        rules.push(operator)
        graph = Graph.reachable(plain.root, plain.cells)
      }
    }
  }
}

fn real_run(graph: Graph, pool_size: Int, limit: Int) -> Run {
  var machine = Machine(graph, pool_size), rules = List<Operator>()
  outcome = machine.run(limit, (_, operator) => rules.push(operator))
  Run { outcome, rules, graph: machine.into_graph() }
}

// Checks that the machine makes the same rewrites as the plain one, and stops at the same graph,
// in a pool with a few cells to spare.
pub fn check_against_plain(graph: Graph, spare_cells: Int, limit: Int) {
  pool_size = max(graph.cells.size + spare_cells, 1)
  expect real_run(graph, pool_size, limit) == plain_run(graph, pool_size, limit)
}

// Checks that a run that starts with no spare cells, and is given one more whenever it stops, ends
// just as one that never stopped.
pub fn check_resuming(start: Graph, limit: Int) {
  var graph = start, rules = List<Operator>(), pool_size = max(start.cells.size, 1)
  loop {
    part = real_run(graph, pool_size, limit - rules.size)
    rules.extend(part.rules)
    if part.outcome is not :out_of_cells {
      expect Run { ..part, rules } == real_run(start, start.cells.size + 2 * limit, limit)
      return
    }

    graph = part.graph
    pool_size += 1
  }
}

test "the machine agrees with the plain one" (sample: Sample, spare_cells: u8) {
  for graph in sample.graphs() { check_against_plain(graph, spare_cells, 100) }
}

test "both checks hold for 40,000 graphs, which between them end in every way" {
  var outcomes = List<Outcome>()
  for seed in 0..20_000 {
    sample = Sample { seed: u32(seed) }
    for graph in sample.graphs() {
      check_against_plain(graph, seed % 8, 60)
      check_resuming(graph, 60)
      outcomes.push_unique(real_run(graph, graph.cells.size + seed % 8, 60).outcome)
    }
  }

  expect outcomes.has(:out_of_cells) and outcomes.has(:rewrite_limit)
  expect outcomes.has(:answer(:function)) and outcomes.has(:answer(:number(2)))

  // These small numbers are too far from overflowing.
  expect Fault.all.filter(fault => not outcomes.has(:fault(fault))) == [:overflow]
}

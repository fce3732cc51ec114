// Checks the counts of cycles and collections, against a recursive evaluator that charges the
// prices in README.md. The plain machine can't, since it has no forwarding cells and no collector.
import ./answer { ItemLimit, Pair, Piece, Value }
import ./arithmetic { calculate }
import ./compiler
import ./fault { Failure, Fault }
import ./graph { Graph }
import ./helpers { Sample, takes_numbers }
import ./machine { Machine, Outcome }
import ./operator { Operator }
import ./random_programs { random_program }
import ./word { Cell, Word }

// `rewrites` has each rule, and the cycles that had passed when it was done.
data Bill { cycles: Int = 0, collections: Int = 0, rewrites: List<(Operator, Int)> = [] }

// `cells` has those that are in use. An address is never used again.
type Meter {
  root: Word,
  cells: Map<Int, Cell> = Map(),
  next_address: Int = 0,
  pool_size: Int,
  limit: Int,
  bill: Bill = Bill {},
  pieces: List<Piece> = [],
  room: Int,               // This is how many more items may be printed.
  rests: List<Word> = [],  // Each list whose item is being printed has one.
}

// Showing a fault's operation is free, so the meter leaves that to the plain machine.
fn faulted(fault: Fault) -> Outcome { :fault(Failure { fault }) }

fn Meter.run(edit self) -> Outcome {
  @print(none) catch outcome { return outcome }
  :answer(@pieces)
}

// Prints an item, or else the root.
fn Meter.print(edit self, item: Word?) fails Outcome {
  var value = @look_at(item)
  @pieces.push(match value {
    :number(number) => :number(number)
    :truth(truth) => :truth(truth)
    :function => :function
    :empty => :empty
    :pair(_) => :open
  })

  while value is :pair(pair) and @room > 0 {
    @room -= 1
    @rests.push(pair.rest)
    @print(pair.item)
    if @room == 0 { return }
    rest = @rests.remove(@rests.size - 1)
    value = @look_at(rest)
    if value is not :empty | :pair(_) { fail faulted(:not_a_list) }
    @pieces.push(if value is :empty { :close } else { :comma })
  }
}

// Evaluates a part of a list, or else the root, and starts on it again after each collection.
fn Meter.look_at(edit self, take part: Word?) -> Value fails Outcome {
  var collected_at = -1
  loop {
    return @evaluate(part else @root, 0) catch outcome {
      if outcome is not :out_of_cells or collected_at == @bill.rewrites.size { fail outcome }
      collected_at = @bill.rewrites.size
      for at in 0..@rests.size { @rests[at] = @follow(@rests[at]) }
      if part is some(word) { part = @follow(word) }
      @root = @collect(@root)
      continue
    }
  }
}

fn value_of(head: Word) -> Value {
  match head.meaning() {
    :number(number) => :number(number)
    :truth(truth) => :truth(truth)
    :empty => :empty
    else => :function
  }
}

// `depth` counts the cells on the way here.
fn Meter.evaluate(edit self, word: Word, depth: Int) -> Value fails Outcome {
  var head = word, path = List<Int>()
  loop {
    head = @follow(head)
    match head.meaning() {
      :pointer(address) => {
        path.insert(0, address)
        if depth + path.size > 3 * @cells.size { fail faulted(:self_dependent) }
        head = @cells[address].function
      }
      :operator(operator) => {
        if path.size < operator.arity { return :function }
        arguments = path[..operator.arity].map(address => @cells[address].argument)
        if operator is :pair {
          if path.size > 2 { fail faulted(:not_a_function) }
          return :pair(Pair { item: arguments[0], rest: arguments[1] })
        }

        var operands = List<Value>()
        for operand in arguments[..operator.operands] {
          value = @evaluate(operand, depth + path.size)
          check_operand(operator, value)
          operands.push(value)
        }

        at = path[operator.arity - 1]
        @rewrite(operator, at, arguments, operands)
        result = @cells[at]
        path.remove_range(0, if result.is_forward() { operator.arity } else { operator.arity - 1 })
        head = if result.is_forward() { result.argument } else { result.function }
      }
      _ if path.is_empty() => return value_of(head)
      else => fail faulted(:not_a_function)
    }
  }
}

fn check_operand(operator: Operator, value: Value) fails Outcome {
  if operator is :choose and value is not :truth(_) { fail faulted(:not_a_truth) }
  if takes_numbers(operator) and value is not :number(_) { fail faulted(:not_a_number) }
  if operator is :head | :tail | :null and value is not :empty | :pair(_) {
    fail faulted(:not_a_list)
  }
}

fn Meter.rewrite(edit self, operator: Operator, at: Int, arguments: [Word], operands: [Value])
    fails Outcome {
  if @bill.rewrites.size == @limit { fail :rewrite_limit }
  if @cells.size + operator.new_cells > @pool_size { fail :out_of_cells }
  itself = Word.of(:pointer(at))
  (result, writes) = match (operator, arguments) {
    (:s, [f, g, x]) => (Cell { function: @add(f, x), argument: @add(g, x) }, 3)
    (:b, [f, g, x]) => (Cell { function: f, argument: @add(g, x) }, 2)
    (:c, [f, g, x]) => (Cell { function: @add(f, x), argument: g }, 2)
    (:w, [f, x]) => (Cell { function: @add(f, x), argument: x }, 2)
    (:y, [f]) => (Cell { function: f, argument: itself }, 1)
    else => (Cell.forward_to(@follow(existing_result(operator, arguments, operands))), 1)
  }

  if result == Cell.forward_to(itself) { fail faulted(:self_dependent) }
  @cells[at] = result
  @bill.cycles += writes
  @bill.rewrites.push((operator, @bill.cycles))
}

fn existing_result(operator: Operator, arguments: [Word], operands: [Value]) -> Word fails Outcome {
  match (operator, operands) {
    (:k | :i, _) => arguments[0]
    (:choose, [:truth(truth)]) => arguments[if truth { 1 } else { 2 }]
    (:null, [list]) => Word.of(:truth(list is :empty))
    (:head | :tail, [:empty]) => fail faulted(:empty_list)
    (:head, [:pair(pair)]) => pair.item
    (:tail, [:pair(pair)]) => pair.rest
    (_, [:number(a), :number(b)]) => calculate(operator, a, b) catch fault { fail faulted(fault) }
    else => panic("no rule matches")
  }
}

fn Meter.add(edit self, function: Word, argument: Word) -> Word {
  @cells[@next_address] = Cell { function, argument }
  @next_address += 1
  Word.of(:pointer(@next_address - 1))
}

// Reads each forwarding cell on the way and any cell at the end, and writes all but the last of the
// forwarding cells, so that each skips one.
fn Meter.follow(edit self, word: Word) -> Word {
  var end = word, chain = List<Int>()
  while end.meaning() is :pointer(address) and @cells[address].is_forward() {
    chain.push(address)
    end = @cells[address].argument
  }

  for at in 1..chain.size { @cells[chain[at - 1]] = @cells[chain[at]] }
  @bill.cycles += chain.size + Int(end.meaning() is :pointer(_)) + max(chain.size - 1, 0)
  end
}

fn Meter.collect(edit self, root: Word) -> Word {
  var found = List<Int>()
  new_root = @find(root, edit found)
  if not found.is_empty() { @visit(found[0], edit found) }
  @cells.retain((address, _) => found.has(address))
  @bill.collections += 1
  new_root
}

// A pointer straight to a cell that's been found costs nothing.
fn Meter.find(edit self, word: Word, edit found: List<Int>) -> Word {
  if word.meaning() is :pointer(address) and found.has(address) { return word }
  end = @follow(word)
  if end.meaning() is :pointer(address) { found.push_unique(address) }
  end
}

fn Meter.visit(edit self, address: Int, edit found: List<Int>) {
  cell = @cells[address]
  known = found.size
  @cells[address] = Cell {
    function: @find(cell.function, edit found),
    argument: @find(cell.argument, edit found),
  }

  @bill.cycles += Int(@cells[address] != cell)
  for part in found[known..].reversed() { @visit(part, edit found) }
}

// Returns what both charged.
fn check_bill(graph: Graph, spare_cells: Int, limit: Int, items: ItemLimit) -> Bill {
  pool_size = max(graph.cells.size + spare_cells, 1)
  var meter = Meter { root: graph.root, pool_size, limit, room: items }
  for cell in graph.cells { _ = meter.add(cell.function, cell.argument) }

  var machine = Machine(graph, pool_size), rewrites = List<(Operator, Int)>()
  outcome =
    machine.run(limit, items, (after, operator) => rewrites.push((operator, after.memory.cycles)))
  expect meter.run() == if outcome is :fault(failure) { faulted(failure.fault) } else { outcome }
  expect Bill { cycles: machine.memory.cycles, collections: machine.collections, rewrites }
    == meter.bill
  meter.bill
}

test "a run costs what the meter says, at every rewrite and at its end" (
  sample: Sample,
  spare_cells: u8,
) {
  for graph in sample.graphs() { _ = check_bill(graph, spare_cells, 100, 50) }
}

test "that holds for 40,000 graphs and 8,000 programs, which use every rule and often collect" {
  var bills = List<Bill>()
  for seed in 0..20_000 {
    sample = Sample { seed: u32(seed) }
    for graph in sample.graphs() { bills.push(check_bill(graph, seed % 8, 60, 1 + seed % 11)) }
  }

  for seed in 0..8000 {
    bills.push(
      check_bill(compiler.compile(random_program(u32(seed), 6).source()), seed % 16, 300, 50)
    )
  }

  expect bills.count(bill => bill.collections > 1) > 1000
  for operator in Operator.all {
    runs = bills.count(bill => bill.rewrites.any(((rule, _)) => rule == operator))
    expect if operator is :pair { runs == 0 } else { runs >= 20 }
  }
}

// The processor. It has no program counter: it walks from the root down the function side of each
// cell until it meets an operator, and overwrites the cell at which that operator has all of its
// arguments. Everything that shares that cell then sees the result.
//
// The graph is the whole state of a program. The spine and the waiting list only remember the walk,
// and walking again from the root rebuilds them.
import ./arithmetic { Fault, calculate }
import ./graph { Graph }
import ./memory { Memory, PoolSize }
import ./notation
import ./operator { Operator }
import ./word { Address, Cell, Number, Word }

// A function is an operator that doesn't have all of its arguments.
pub type Answer = number(Number) | truth(Bool) | function

pub type Outcome = answer(Answer) | fault(Fault) | out_of_cells | rewrite_limit

// A cell that the walk has passed through.
type Step { address: Address, argument: Word }

// An operator whose operand is being evaluated. `slot` is that operand's place on the spine.
type Waiting { operator: Operator, base: Int, slot: Int }

pub type Machine {
  pub readonly memory: Memory,
  pub readonly rewrites: Int = 0,
  pub readonly collections: Int = 0,
  root: Word,
  focus: Word,  // This is where the walk has got to.
  spine: List<Step> = [],
  base: Int = 0,  // The steps below this belong to operators that are waiting.
  waiting: List<Waiting> = [],
}

pub fn Machine.new(graph: Graph, pool_size: PoolSize) -> Machine {
  require graph.cells.size <= pool_size

  Machine { memory: Memory(graph.cells, pool_size), root: graph.root, focus: graph.root }
}

// Runs until there's an outcome, which is `:rewrite_limit` if it would take the machine's count of
// rewrites past the limit. Calls `on_rewrite` after each one.
pub fn Machine.run<E>(
  edit self,
  rewrite_limit: Int,
  on_rewrite: fn(Machine, Operator) fails E,
) -> Outcome {
  var collected_at: Int? = none
  loop {
    operator = match @walk() catch fault { return :fault(fault) } {
      :ready(operator) => operator
      :done(answer) => return :answer(answer)
    }

    if @rewrites >= rewrite_limit { return :rewrite_limit }
    if @memory.free() < operator.new_cells {
      if collected_at == @rewrites { return :out_of_cells }
      collected_at = @rewrites
      @collect()
      continue
    }

    @rewrite(operator) catch fault { return :fault(fault) }
    @rewrites += 1
    on_rewrite(self, operator)
  }
}

// The program as it now stands, which a new machine can carry on with.
pub fn Machine.into_graph(take self) -> Graph {
  @collect()
  Graph.reachable(@root, @memory.cells)
}

pub fn Machine.expression(self) -> Text { notation.expression(@root, @memory.cells) }

// The spine may point to forwarding cells that this frees, so the walk starts again.
fn Machine.collect(edit self) {
  @root = @memory.collect(@root)
  @collections += 1
  @focus = @root
  @spine.clear()
  @base = 0
  @waiting.clear()
}

type Found = ready(Operator) | done(Answer)

// Walks to the next operator that can be rewritten, and leaves its arguments on top of the spine.
inline fn Machine.walk(edit self) -> Found fails Fault {
  loop {
    match @focus.meaning() {
      :pointer(_) => @descend()
      :operator(operator) => {
        if @spine.size - @base < operator.arity {
          if @waiting.last() is some(waiting) { fail wrong_operand(waiting.operator) }
          return :done(:function)
        }

        if @has_operands(operator) { return :ready(operator) }
      }
      :number(number) => if not @deliver() { return :done(:number(number)) }
      :truth(truth) => if not @deliver() { return :done(:truth(truth)) }
      :forward => panic("the walk passes over forwarding cells")
    }
  }
}

inline fn Machine.descend(edit self) fails Fault {
  match @memory.fetch(@focus) {
    :atom(word) => @focus = word
    :application(address, cell) => {
      // Each operator on the spine has a cell of its own to overwrite, and at most two below that,
      // which others may share. A longer spine has come back to a cell that it's still evaluating.
      if @spine.size >= 3 * @memory.used { fail Fault.self_dependent }
      @spine.push(Step { address, argument: cell.argument })
      @focus = cell.function
    }
  }
}

// If an operand isn't a value yet, this makes the operator wait and turns the walk to that operand.
inline fn Machine.has_operands(edit self, operator: Operator) -> Bool fails Fault {
  for position in 1..=operator.operands {
    slot = @spine.size - position
    operand = @spine[slot].argument
    match operand.meaning() {
      :pointer(_) => {
        @waiting.push(Waiting { operator, base: @base, slot })
        @base = @spine.size
        @focus = operand
        return false
      }
      :number(_) if operator is not :choose => {}
      :truth(_) if operator is :choose => {}
      else => fail wrong_operand(operator)
    }
  }

  true
}

fn wrong_operand(operator: Operator) -> Fault {
  if operator is :choose { :not_a_truth } else { :not_a_number }
}

// Hands the value in focus to the operator that's waiting for it. Returns false if none is.
inline fn Machine.deliver(edit self) -> Bool fails Fault {
  if @spine.size > @base { fail Fault.not_a_function }
  waiting = @waiting.pop() else return false
  @spine[waiting.slot].argument = @focus
  @base = waiting.base
  @focus = Word.of(:operator(waiting.operator))
  true
}

// The rules. Each takes its arguments as they are, so a rule that uses one twice shares it, and one
// that drops an argument never looks at it.
inline fn Machine.rewrite(edit self, operator: Operator) fails Fault {
  first = @argument(1)
  match operator {
    :s => {
      function = @apply(first, @argument(3))
      argument = @apply(@argument(2), @argument(3))
      @overwrite(3, function, argument)
    }
    :k => @forward(2, first)
    :i => @forward(1, first)
    :b => @overwrite(3, first, @apply(@argument(2), @argument(3)))
    :c => @overwrite(3, @apply(first, @argument(3)), @argument(2))
    :w => @overwrite(2, @apply(first, @argument(2)), @argument(2))
    :y => @overwrite(1, first, Word.of(:pointer(@spine[@spine.size - 1].address)))
    :choose => @forward(3, @argument(if first == Word.of(:truth(true)) { 2 } else { 3 }))
    :add | :subtract | :multiply | :divide | :remainder | :equal | :unequal | :less | :at_most
        | :greater | :at_least => {
      @forward(2, calculate(operator, number_in(first), number_in(@argument(2))))
    }
  }
}

inline fn Machine.argument(self, position: Int) -> Word { @spine[@spine.size - position].argument }

inline fn number_in(operand: Word) -> Number {
  :number(number) = operand.meaning() else panic("the walk has checked the operands")
  number
}

inline fn Machine.apply(edit self, function: Word, argument: Word) -> Word {
  @memory.allocate(Cell { function, argument })
}

// Ends a rewrite whose result is a new application. The walk goes on into it, without reading it.
inline fn Machine.overwrite(edit self, arity: Int, function: Word, argument: Word) {
  top = @spine.size - arity
  @memory.overwrite(@spine[top].address, Cell { function, argument })
  @spine[top].argument = argument
  @spine.truncate(top + 1)
  @focus = function
}

// Ends a rewrite whose result already exists. Copying that result's cell would evaluate it twice.
inline fn Machine.forward(edit self, arity: Int, to: Word) fails Fault {
  top = @spine.size - arity
  address = @spine[top].address

  // This keeps forwarding cells from ever making a ring, which `fetch` would go around forever.
  target = @memory.fetch(to).word()
  if target == Word.of(:pointer(address)) { fail Fault.self_dependent }

  @memory.forward(address, target)
  @spine.truncate(top)
  @focus = target
}

// The processor. It has no program counter: it walks from the root down the function side of each
// cell until it meets an operator, and overwrites the cell at which that operator has all of its
// arguments. Everything that shares that cell then sees the result.
//
// The graph is the whole state of a program. The spine and the waiting list only remember the walk,
// and walking again from the root rebuilds them. If the root is a list, each part that's shown then
// gets a walk of its own.
part proofs/faults, proofs/walk

import ./answer { ItemLimit, Pair, Piece, Reader, Value, has_value, terms_for }
import ./arithmetic { calculate }
import ./fault { Failure, Fault, Operand, Operation, type_fault }
import ./graph { Graph, loaded_slots }
import ./memory { Memory, PoolSize, term_for }
import ./model { Distance, Slot, is_collection, is_node, is_term, redirect, redirect_slot, slot_of }
import ./notation
import ./operator { Operator }
import ./printing { has_answer }
import ./resuming { is_copy }
import ./rules {
  Call, Rewrite, State, is_data, is_faulty, is_function, is_pair, is_value, needed_by, operand_at,
  redex_at,
}
import ./word { Address, Cell, Meaning, Number, Word }

must only panic explicitly

pub type Outcome = answer(List<Piece>) | fault(Failure) | out_of_cells | rewrite_limit

// A cell that the walk has passed through.
type Step { address: Address, argument: Word }

// An operator whose operand is being evaluated. `spine_index` is that operand's step.
type Waiting { operator: Operator, base: Int, spine_index: Int }

pub type Machine {
  pub readonly memory: Memory,
  pub readonly rewrites: Int = 0,
  pub readonly collections: Int = 0,
  root: Word,
  goal: ProofOnly<Word>,  // This is where the walk started.
  focus: Word,            // This is where the walk has got to.
  spine: List<Step> = [],
  base: Int = 0,  // The steps below this belong to operators that are waiting.
  waiting: List<Waiting> = [],

  // This is the last pair that the walk looked at.
  pair: Pair = Pair { item: Word.of(:empty), rest: Word.of(:empty) },
}
  claim @memory.is_sound()
  claim is_term(@memory.slots, @state().root) and is_term(@memory.slots, @walked().focus)
  claim has_arguments(@memory.slots, @spine)
  claim @holds(@goal) and is_walk(@task(), @walked())

pub spec fn Machine.state(self) -> State {
  State { root: term_for(@memory.slots, @root), slots: @memory.slots }
}

pub fn Machine.new(graph: Graph, pool_size: PoolSize) -> Machine {
  require graph.cells.size <= pool_size
  claim result.state() == graph.in_pool(pool_size)
  claim result.rewrites == 0 and result.collections == 0

  Machine {
    memory: Memory(graph.cells, pool_size),
    root: graph.root,
    goal: proof_only(graph.root),
    focus: graph.root,
  }
}

// Runs until there's an outcome, which is `:rewrite_limit` if it would take the machine's count of
// rewrites past the limit. Calls `on_rewrite` after each one.
pub fn Machine.run<E>(
  edit self,
  rewrite_limit: Int,
  item_limit: ItemLimit,
  on_rewrite: fn(Machine, Operator) fails E,
) -> Outcome {
  spec start = (old self).state()

  // The graph changes only by the rules, at the redex that's needed next, and by collections. The
  // counts say how often.
  claim start.becomes(
    @state(),
    item_limit,
    @rewrites - old @rewrites,
    @collections - old @collections,
  )
  claim @rewrites <= max(rewrite_limit, old @rewrites)

  // It stops only for the reason that it gives.
  claim if succeeds {
    match result {
      :answer(pieces) => has_answer(@state(), item_limit, pieces)
      :fault(failure) => @state().answer_has_fault(failure, item_limit)
      :out_of_cells => @state().is_full(item_limit)
      :rewrite_limit => @rewrites >= rewrite_limit and @state().has_next(item_limit)
    }
  }

  proof rules.history_begins(start, item_limit)
  @start_walk(@root)
  var reader = Reader {}, collected_at: Int? = none
  loop {
    // The rules have led here, and the walk is evaluating just what the reader needs next.
    invariant start.becomes(
      @state(),
      item_limit,
      @rewrites - old @rewrites,
      @collections - old @collections,
    )
    invariant reader.awaits(@state(), item_limit, @task().root)
    invariant if collected_at is some(count) {
      count < @rewrites or count == @rewrites and @state().collects_to(@state())
    }

    decreases (
      max(rewrite_limit - @rewrites, 0),
      Int(collected_at != @rewrites),
      reader.steps_left(item_limit),
    )

    spec (last, goal) = (@state(), @task().root)
    spec (made, collected) = (@rewrites - old @rewrites, @collections - old @collections)
    proof answer.awaited_is_due(reader, last, item_limit, goal)
    proof rules.goal_faults_count(last, item_limit, goal)
    operator = match @walk() catch failure { return :fault(failure) } {
      :ready(operator) => operator
      :done(value) => {
        next = reader.add(value, item_limit, proof_only(last), proof_only(goal)) catch fault {
          return :fault(Failure { fault })
        }

        part = next else return :answer(take reader.pieces)
        proof answer.awaited_is_due(reader, last, item_limit, @term(part))
        @start_walk(part)
        continue
      }
    }

    proof {
      redex_is_needed(@task(), @walked(), operator)
      call = call_on(@memory.slots, @walked().path, operator)
      rules.may_stop_before(@state(), item_limit, goal, @redex(operator.arity), call)
    }

    if @rewrites >= rewrite_limit { return :rewrite_limit }
    if @memory.free() < operator.new_cells {
      if collected_at == @rewrites { return :out_of_cells }
      collected_at = @rewrites
      spec earlier = reader
      @collect(edit reader.parts)
      proof answer.reader_survives_collection(earlier, reader, last, @state(), item_limit, goal)
      proof rules.history_goes_on(start, last, @state(), item_limit, made, collected)
      continue
    }

    @rewrite(operator) catch failure { return :fault(failure) }
    @rewrites += 1
    proof answer.reader_survives_rewrite(reader, @root, last.rooted_at(goal), @task(), item_limit)
    proof rules.history_goes_on(start, last, @state(), item_limit, made, collected)
    on_rewrite(self, operator)
  }
}

// The program as it now stands, which a new machine can carry on with.
pub fn Machine.into_graph(take self) -> Graph {
  claim result.resumes(@state())

  spec stopped = @state()
  var parts = List<Word>()
  @collect(edit parts)
  graph = Graph.reachable(@root, @memory.cells)

  // With no forwarding cells left, the live cells mean just what their words say.
  spec words = State {
    root: @root.meaning(),
    slots: loaded_slots(@memory.cells, @memory.cells.size),
  }

  proof resuming.shared_part_is_copy(words, stopped, @memory.slots)
  prove every pool_size in graph.cells.size..=word.max_cells {
    is_copy(graph.in_pool(pool_size), stopped)
  } by {
    resuming.copy_of_copy(graph.in_pool(pool_size), words, stopped)
  }

  graph
}

pub fn Machine.expression(self, edit writer: notation.Writer) -> Text {
  writer.expression(@root, @memory.cells, @collections)
}

// The spine may point to forwarding cells that this frees, so the walk starts again. `parts` is the
// reader's place in a list, which is kept, since finding it again could take a million steps.
fn Machine.collect(edit self, edit parts: List<Word>) {
  proved require printing.are_live(@state(), terms_for(@memory.slots, parts))
  claim terms_for(@memory.slots, parts) == terms_for(old @memory.slots, old parts)
  claim @goal == (parts.last() else @root) and @collections == old @collections + 1
  claim (old self).state().collects_to(@state()) and @state().collects_to(@state())
  claim every slot in @memory.slots { slot is not :alias(_) }

  for at in 0..parts.size {
    invariant @memory.is_sound() and @memory.slots == old @memory.slots
    invariant parts.size == old parts.size
    invariant every other, part in parts {
      if other < at {
        part.meaning() == term_for(@memory.slots, (old parts)[other])
      } else {
        part == (old parts)[other]
      }
    }

    parts[at] = @memory.fetch(parts[at]).word()
  }

  @root = @memory.collect(@root)
  @collections += 1
  @focus = parts.last() else @root
  @goal = proof_only(@focus)
  @spine.clear()
  @base = 0
  @waiting.clear()
  proof model.collection_leaves_no_garbage(old @memory.slots, @state().root, @memory.slots)
}

inline fn Machine.start_walk(edit self, goal: Word) {
  proved require @holds(goal)
  claim @goal == goal

  @goal = proof_only(goal)
  @focus = goal
  @spine.clear()
  @base = 0
  @waiting.clear()
}

type Found = ready(Operator) | done(Value)

// Walks to the next operator that can be rewritten, and leaves its arguments on top of the spine.
inline fn Machine.walk(edit self) -> Found fails Failure {
  claim terminates
  claim @task() == (old self).task()
  claim if succeeds and result is :ready(operator) { @can_rewrite(operator) }
  claim if succeeds and result is :done(value) { has_value(@memory.slots, @task().root, value) }
  claim if fails failure { @task().has_fault(failure) }

  loop {
    decreases (@cells_left(), @operands_left(), @moves_left())

    match @focus.meaning() {
      :pointer(_) => @descend()
      :operator(operator) => {
        if @spine.size - @base < operator.arity {
          proof function_is_at_base(@task(), @walked(), operator)
          proof node_is_awaited(@task(), @walked().back_to_base())
          if @waiting.last() is some(waiting) { fail @type_failure(waiting.operator, @base) }
          return :done(:function)
        }

        if operator is :pair { return @deliver_pair() }
        if @has_operands(operator) { return :ready(operator) }
      }
      :number(number) => if not @deliver() { return :done(:number(number)) }
      :truth(truth) => if not @deliver() { return :done(:truth(truth)) }
      :empty => if not @deliver() { return :done(:empty) }
      :forward => never
    }
  }
}

inline fn Machine.descend(edit self) fails Failure {
  proved require is_pointer(@focus)
  claim if succeeds { @is_further_than(old self) }
  claim @task() == (old self).task()
  claim if fails failure { @task().has_fault(failure) }

  spec before = @walked()
  match @memory.fetch(@focus) {
    :atom(word) => @focus = word
    :application(address, cell) => {
      // Each term that's being evaluated has a cell of its own, and puts at most two more on the
      // spine, which others may share. A longer spine has come back to one of those terms.
      proof long_spine_has_ring(@task(), before)
      if @spine.size >= 3 * @memory.used { fail Failure { fault: :self_dependent } }
      @spine.push(Step { address, argument: cell.argument })
      @focus = cell.function
      prove @walked().back_to(before.path.size) == before
    }
  }
}

// If an operand isn't a value yet, this makes the operator wait and turns the walk to that operand.
inline fn Machine.has_operands(edit self, operator: Operator) -> Bool fails Failure {
  proved require @walked().is_at(operator), operator is not :pair
  claim @task() == (old self).task()
  claim if succeeds {
    if result { @can_rewrite(operator) } else { @is_further_than(old self) }
  }

  claim if fails failure { @task().has_fault(failure) }

  spec before = @walked()
  proof awaited_value_faults(@task(), before, operator)
  for position in 1..=operator.operands {
    invariant identical(self, old self)

    spine_index = @spine.size - position
    operand = @spine[spine_index].argument
    match operand.meaning() {
      :pointer(_) => {
        @waiting.push(Waiting { operator, base: @base, spine_index })
        @base = @spine.size
        @focus = operand
        prove @walked().resumed() == before
        return false
      }
      :number(_) if operator.takes_numbers() => {}
      :truth(_) if operator is :choose => {}
      :empty if operator.takes_list() => {}
      else => fail @type_failure(operator, @spine.size)
    }
  }

  true
}

// Hands the value in focus to the operator that's waiting for it. Returns false if none is.
inline fn Machine.deliver(edit self) -> Bool fails Failure {
  proved require @focus.meaning() is :number(_) | :truth(_) | :empty
  claim if succeeds and result { @is_further_than(old self) }
  claim if succeeds and not result { @task().root == (old @focus).meaning() }
  claim if fails failure { @task().has_fault(failure) }
  claim @task() == (old self).task()

  spec before = @walked()
  proof applied_value_faults(@task(), before)
  if @spine.size > @base {
    fail @misapplication(operand_in(@memory, @focus), @argument(1))
  }

  waiting = @waiting.pop() else return false
  @spine[waiting.spine_index].argument = @focus
  @base = waiting.base
  @focus = Word.of(:operator(waiting.operator))
  prove @walked() == before.resumed()
  true
}

// Remembers the parts of the pair that's on top of the spine, for any operator that's waiting.
inline fn Machine.deliver_pair(edit self) -> Found fails Failure {
  proved require @walked().is_at(:pair)
  claim @task() == (old self).task()
  claim if succeeds and result is :ready(operator) { @can_rewrite(operator) }
  claim if succeeds and result is :done(value) { has_value(@memory.slots, @task().root, value) }
  claim if fails failure { @task().has_fault(failure) }

  spec above = @walked().back_to(@spine.size - 2)
  proof pair_is_above(@task(), @walked())
  proof applied_value_faults(@task(), above)
  if @spine.size > @base + 2 { fail @misapplication(:list, @argument(3)) }
  @pair = Pair { item: @argument(1), rest: @argument(2) }
  waiting = @waiting.last() else return :done(:pair(@pair))
  if not waiting.operator.takes_list() {
    proof node_is_awaited(@task(), above)
    fail @type_failure(waiting.operator, @base)
  }

  _ = @waiting.pop()
  @spine.truncate(@base)
  @base = waiting.base
  @focus = Word.of(:operator(waiting.operator))
  prove @walked() == above.resumed()
  :ready(waiting.operator)
}

// The rules. Each takes its arguments as they are, so a rule that uses one twice shares it, and one
// that drops an argument never looks at it.
inline fn Machine.rewrite(edit self, operator: Operator) fails Failure {
  spec before = (old self).task()
  proved require @can_rewrite(operator), @memory.free() >= operator.new_cells
  claim if succeeds { before.rewrites_to(@task()) } else { @task() == before }
  claim if fails failure { @task().has_fault(failure) }

  spec var made = Rewrite {
    at: @redex(operator.arity),
    call: call_on(@memory.slots, @walked().path, operator),
    taken: [],
  }

  proof redex_is_needed(@task(), @walked(), operator)
  prove every failure: Failure {
    if is_faulty(before.slots, :pointer(made.at), failure) { before.has_fault(failure) }
  } by {
    rules.faults_at(before, :pointer(made.at), failure)
  }

  first = @argument(1)

  // Saying this before the pool changes makes the proof of `if` much quicker.
  prove if operator is :choose {
    made.call.existing_result(before.slots)
      == made.call.arguments[if first == Word.of(:truth(true)) { 1 } else { 2 }]
  }

  match operator {
    :s => {
      function = @apply(first, @argument(3))
      argument = @apply(@argument(2), @argument(3))
      spec made.taken = [address_in(function), address_in(argument)]
      @overwrite(3, function, argument)
    }
    :k => @forward(2, first)
    :i => @forward(1, first)
    :b => {
      argument = @apply(@argument(2), @argument(3))
      spec made.taken = [address_in(argument)]
      @overwrite(3, first, argument)
    }
    :c => {
      function = @apply(first, @argument(3))
      spec made.taken = [address_in(function)]
      @overwrite(3, function, @argument(2))
    }
    :w => {
      function = @apply(first, @argument(2))
      spec made.taken = [address_in(function)]
      @overwrite(2, function, @argument(2))
    }
    :y => @overwrite(1, first, Word.of(:pointer(@spine[@spine.size - 1].address)))
    :choose => @forward(3, @argument(if first == Word.of(:truth(true)) { 2 } else { 3 }))
    :add | :subtract | :multiply | :divide | :remainder | :equal | :unequal | :less | :at_most
        | :greater | :at_least => {
      value = calculate(operator, number_in(first), number_in(@argument(2))) catch fault {
        fail @operator_failure(fault, operator, @spine.size)
      }

      @forward(2, value)
    }
    :head | :tail | :null => @forward(1, select(operator, first, @pair))
    :pair => panic("a pair is never rewritten")
  }

  // The rules are proved in groups, which is much quicker.
  prove if operator is :s { before.after(made) == @task() }
  prove if operator is :b | :c | :w { before.after(made) == @task() }
  prove if operator is :k | :i | :y | :choose { before.after(made) == @task() }
  prove if operator.takes_list() { before.after(made) == @task() }
  prove if operator.takes_numbers() { before.after(made) == @task() }
  proof rules.is_rewritten_by(before, made, @task())
}

// The result of `head`, `tail` or `null`. A list that isn't [] is this pair.
inline fn select(operator: Operator, list: Word, pair: Pair) -> Word fails Failure {
  is_empty = list.meaning() is :empty
  if operator is :null { return Word.of(:truth(is_empty)) }
  if is_empty {
    fail Failure { fault: :empty_list, operation: Operation.unary(operator, :empty) }
  }

  if operator is :head { pair.item } else { pair.rest }
}

inline fn Machine.argument(self, position: Int) -> Word {
  proved require 1 <= position <= @spine.size
  claim @holds(result) and @term(result) == argument_on(@memory.slots, @walked().path, position)

  @spine[@spine.size - position].argument
}

inline fn number_in(operand: Word) -> Number {
  proved require operand.meaning() is :number(_)

  :number(number) = operand.meaning() else never
  number
}

inline fn Machine.apply(edit self, function: Word, argument: Word) -> Word {
  spec before = old self
  proved require @memory.free() > 0, @holds(function), @holds(argument)
  claim result.meaning() is :pointer(taken)
    and before.memory.slots.get(taken) == :free
    and @task() == before.task().with_node(taken, before.term(function), before.term(argument))
  claim @memory.free() == before.memory.free() - 1
    and @holds(result)
    and @term(result) == result.meaning()
  claim every word: Word {
    @term(word) == before.term(word) and (@holds(word) or not before.holds(word))
  }

  pointer = @memory.allocate(Cell { function, argument })
  proof if pointer.meaning() is :pointer(taken) {
    walk_survives(before.task(), @task(), before.walked(), taken, :pointer(taken))
  }

  pointer
}

// Ends a rewrite whose result is a new application. The walk goes on into it, without reading it.
inline fn Machine.overwrite(edit self, arity: Int, function: Word, argument: Word) {
  spec before = old self
  proved require @can_replace(arity), @holds(function), @holds(argument)
  claim @task()
    == before.task().with_node(before.redex(arity), before.term(function), before.term(argument))

  top = @spine.size - arity
  @memory.overwrite(@spine[top].address, Cell { function, argument })
  @spine[top].argument = argument
  @spine.truncate(top + 1)
  @focus = function
  proof {
    above = before.walked().back_to(top)
    step_back(before.task(), before.walked(), top)
    walk_survives(before.task(), @task(), above, before.redex(arity), above.focus)
    prove @walked().back_to(top) == above
  }
}

// Ends a rewrite whose result already exists. Copying that result's cell would evaluate it twice.
inline fn Machine.forward(edit self, arity: Int, to: Word) fails Failure {
  spec before = old self
  proved require @can_replace(arity), @holds(to)
  claim if before.term(to) == :pointer(before.redex(arity)) {
    fails Failure { fault: :self_dependent, operation: none } and @task() == before.task()
  } else {
    succeeds and @task() == before.task().with_alias(before.redex(arity), before.term(to))
  }

  top = @spine.size - arity
  address = @spine[top].address

  // This keeps forwarding cells from ever making a ring, which `fetch` would go around forever.
  target = @memory.fetch(to).word()
  if target == Word.of(:pointer(address)) { fail Failure { fault: :self_dependent } }

  @memory.forward(address, target)
  @spine.truncate(top)
  @focus = target
  proof {
    above = before.walked().back_to(top)
    step_back(before.task(), before.walked(), top)
    walk_survives(before.task(), @task(), above, address, target.meaning())
    prove @walked() == Walk { ..above, focus: target.meaning() }
  }
}

// The rest of this file makes the failures that the walk and the rules report.

// The operator's arguments are on the spine, just below `top`.
fn Machine.operator_failure(self, fault: Fault, operator: Operator, top: Int) -> Failure {
  proved require operator.operands > 0, operator.arity <= top <= @spine.size
  claim result.fault == fault
  claim result.operation
    == call_on(@memory.slots, @walked().path[..top], operator).shown(@memory.slots)

  first = operand_in(@memory, @spine[top - 1].argument)
  if operator.operands < 2 {
    return Failure { fault, operation: Operation.unary(operator, first) }
  }

  second = operand_in(@memory, @spine[top - 2].argument)
  Failure { fault, operation: Operation.binary(operator, first, second) }
}

// The failure of an operator that has an operand of the wrong type.
fn Machine.type_failure(self, operator: Operator, top: Int) -> Failure {
  proved require operator.operands > 0, operator.arity <= top <= @spine.size
  claim result == type_failure_on(@memory.slots, @walked().path[..top], operator)

  @operator_failure(type_fault(operator), operator, top)
}

// The failure of applying something that isn't a function.
fn Machine.misapplication(self, applied: Operand, argument: Word) -> Failure {
  proved require @holds(argument)

  Failure {
    fault: :not_a_function,
    operation: Operation.application(applied, operand_in(@memory, argument)),
  }
}

// What a word is as the graph stands. This evaluates nothing, and takes no cycles.
fn operand_in(memory: Memory, word: Word) -> Operand {
  spec term = term_for(memory.slots, word)
  proved require memory.is_sound(), is_term(memory.slots, term)
  claim result == operand_at(memory.slots, term)
  claim terminates

  // A value has two cells at most.
  var head = memory.peek(word), arguments = 0
  for _ in 0..2 {
    :application(_, cell) = head else break
    head = memory.peek(cell.function)
    arguments += 1
  }

  match (head.word().meaning(), arguments) {
    (:number(number), 0) => :number(number)
    (:truth(truth), 0) => :truth(truth)
    (:empty, 0) => :empty
    (:operator(:pair), 2) => :list
    (:operator(operator), _) if arguments < operator.arity => :function
    else => :unevaluated
  }
}

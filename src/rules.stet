// What the machine has to do, on the model of its pool: which rewrite is next, what that makes of
// the graph, and when a run may stop. The machine's claims are in these terms. None of it is
// compiled.
part proofs/rules

import ./arithmetic { calculate }
import ./fault { Failure, Fault, Operand, Operation }
import ./model {
  Distance, Slot, count_used, is_collection, is_node, redirect, redirect_slot, redirected, slot_of,
}
import ./operator { Operator }
import ./printing { has_bad_rest, is_due }
import ./word { Address, Meaning }

pub spec data State { root: Meaning, slots: List<Slot> }

pub spec data Call { operator: Operator, arguments: List<Meaning> }

// The term as an operator that's applied to at most three arguments, if it is one.
pub spec fn call_at(slots: [Slot], term: Meaning) -> Call? {
  if term is :operator(operator) { return Call { operator, arguments: [] } }
  :node(f, z) = slot_of(slots, term) else return none
  if f is :operator(operator) { return Call { operator, arguments: [z] } }
  :node(g, y) = slot_of(slots, f) else return none
  if g is :operator(operator) { return Call { operator, arguments: [y, z] } }
  :node(:operator(operator), x) = slot_of(slots, g) else return none
  Call { operator, arguments: [x, y, z] }
}

pub spec fn is_function(slots: [Slot], term: Meaning) -> Bool {
  call_at(slots, term) is some(call) and call.arguments.size < call.operator.arity
}

// The item and the rest, if the term is a `:` that has both.
pub spec fn pair_at(slots: [Slot], term: Meaning) -> (Meaning, Meaning)? {
  :node(function, rest) = slot_of(slots, term) else return none
  :node(:operator(:pair), item) = slot_of(slots, function) else return none
  (item, rest)
}

pub spec fn is_pair(slots: [Slot], term: Meaning) -> Bool { pair_at(slots, term) is not none }

pub spec fn is_list(slots: [Slot], term: Meaning) -> Bool { term is :empty or is_pair(slots, term) }

// A value that can't be applied.
pub spec fn is_data(slots: [Slot], term: Meaning) -> Bool {
  term is :number(_) | :truth(_) or is_list(slots, term)
}

pub spec fn is_value(slots: [Slot], term: Meaning) -> Bool {
  is_data(slots, term) or is_function(slots, term)
}

// A redex is an operator other than `:`, with exactly its number of arguments.
pub spec fn redex_at(slots: [Slot], term: Meaning) -> Call? {
  call = try call_at(slots, term)
  if call.arguments.size == call.operator.arity and call.operator is not :pair {
    call
  } else {
    none
  }
}

// The first operand that isn't a value of the right type. A combinator waits for nothing.
pub spec fn Call.awaited(self, slots: [Slot]) -> Meaning? {
  match (@operator, @arguments) {
    (:s | :k | :i | :b | :c | :w | :y | :pair, _) => none
    (:head | :tail | :null, [list]) => if is_list(slots, list) { none } else { list }
    (:choose, [condition, _, _]) => if condition is :truth(_) { none } else { condition }
    (_, [a, b]) => if a is not :number(_) { a } else if b is not :number(_) { b } else { none }
    else => none
  }
}

// What has to be evaluated before this term can be. No other argument is ever needed.
pub spec fn needed_by(slots: [Slot], term: Meaning) -> Meaning? {
  if is_value(slots, term) { return none }
  if redex_at(slots, term) is some(call) { return call.awaited(slots) }
  if slot_of(slots, term) is :node(function, _) { function } else { none }
}

// The root, what that needs, and so on.
pub spec fn State.needed_at(self, depth: Int) -> Meaning? {
  if depth <= 0 { @root } else { needed_by(@slots, try @needed_at(depth - 1)) }
}

pub spec fn State.needs(self, term: Meaning) -> Bool {
  opaque

  any depth: Distance { @needed_at(depth.steps) == term }
}

pub spec fn State.is_next(self, at: Address, call: Call) -> Bool {
  @needs(:pointer(at)) and redex_at(@slots, :pointer(at)) == call and call.awaited(@slots) is none
}

// A rewrite of the redex at an address, with the cells that it takes from the pool.
pub spec data Rewrite { at: Address, call: Call, taken: List<Address> }

// The rules, as README.md has them. This is none for a rewrite that fits no rule.
pub spec fn State.after(self, rewrite: Rewrite) -> State? {
  Rewrite { at, call, taken } = rewrite
  match (call.operator, call.arguments, taken) {
    (:s, [f, g, x], [p, q]) =>
      @with_node(p, f, x).with_node(q, g, x).with_node(at, :pointer(p), :pointer(q))
    (:b, [f, g, x], [p]) => @with_node(p, g, x).with_node(at, f, :pointer(p))
    (:c, [f, g, x], [p]) => @with_node(p, f, x).with_node(at, :pointer(p), g)
    (:w, [f, x], [p]) => @with_node(p, f, x).with_node(at, :pointer(p), x)
    (:y, [f], []) => @with_node(at, f, :pointer(at))
    (_, _, []) => @with_alias(at, try call.existing_result(@slots))
    else => none
  }
}

// This doesn't call the operator's own method, so that one slip can't change both.
spec fn takes_numbers(operator: Operator) -> Bool {
  operator is :add | :subtract | :multiply | :divide | :remainder
    or operator is :equal | :unequal | :less | :at_most | :greater | :at_least
}

// The result of a rule that makes no application.
pub spec fn Call.existing_result(self, slots: [Slot]) -> Meaning? {
  match (@operator, @arguments) {
    (:k, [x, _]) | (:i, [x]) => x
    (:choose, [:truth(condition), a, b]) => if condition { a } else { b }
    (:head, [list]) => pair_at(slots, list)?.0
    (:tail, [list]) => pair_at(slots, list)?.1
    (:null, [list]) => Meaning.truth(list is :empty)
    (_, [:number(a), :number(b)]) if takes_numbers(@operator) => {
      word = calculate(@operator, a, b) catch _ { return none }
      word.meaning()
    }
    else => none
  }
}

pub spec fn State.with_node(self, at: Address, function: Meaning, argument: Meaning) -> State {
  if at >= @slots.size { return self }
  State { root: @root, slots: @slots.with_item_at(at, :node(function, argument)) }
}

pub spec fn State.with_alias(self, at: Address, target: Meaning) -> State {
  if at >= @slots.size { return self }
  State { root: redirect(@root, at, target), slots: redirected(@slots, at, target) }
}

pub spec fn State.allows(self, rewrite: Rewrite) -> Bool {
  @is_next(rewrite.at, rewrite.call) and @fits(rewrite)
}

// Its redex is there, its result isn't the redex itself, and it has its cells.
pub spec fn State.fits(self, rewrite: Rewrite) -> Bool {
  redex_at(@slots, :pointer(rewrite.at)) == rewrite.call
    and rewrite.call.existing_result(@slots) != :pointer(rewrite.at)
    and rewrite.taken.size == rewrite.call.operator.new_cells
    and rewrite.taken.all_distinct(address => address)
    and every address in rewrite.taken { @slots.get(address) == :free }
}

// One rewrite toward the root's value.
pub spec fn State.rewrites_to(self, after: State) -> Bool {
  opaque

  any rewrite: Rewrite { @allows(rewrite) and @after(rewrite) == after }
}

// The same pool, seen from one of its terms.
pub spec fn State.rooted_at(self, goal: Meaning) -> State { State { root: goal, slots: @slots } }

// One rewrite toward the answer, which is one toward the value of what's due to be printed.
pub spec fn State.advances_to(self, after: State, item_limit: Int) -> Bool {
  opaque

  any advance: Advance { @advances_by(advance, after, item_limit) }
}

pub spec data Advance { goal: Meaning, rewrite: Rewrite }

pub spec fn State.advances_by(self, advance: Advance, after: State, item_limit: Int) -> Bool {
  Advance { goal, rewrite } = advance
  is_due(self, item_limit, goal) and @rooted_at(goal).allows(rewrite) and @after(rewrite) == after
}

// A rewrite changes no other application, except that those which shared the redex share its
// result.
pub proof fn others_are_left_alone(state: State, rewrite: Rewrite, after: State, other: Address) {
  spec result_term = rewrite.call.existing_result(state.slots) else Meaning.pointer(rewrite.at)

  require state.allows(rewrite), state.after(rewrite) == after
  require is_node(state.slots, :pointer(other)), other != rewrite.at

  claim after.slots.get(other) == redirect_slot(state.slots[other], rewrite.at, result_term)
}

// Once a sum, a comparison, a choice or a selection is made, nothing that shared it can make it
// again.
pub proof fn work_is_not_left_behind(state: State, rewrite: Rewrite, after: State) {
  require state.allows(rewrite), state.after(rewrite) == after
  require rewrite.call.operator is not :s | :b | :c | :w | :y
  claim after.root != :pointer(rewrite.at) and not is_node(after.slots, :pointer(rewrite.at))
  claim every parent: Meaning {
    not model.has_part(after.slots, parent, :pointer(rewrite.at))
  }

  claim every term: Meaning {
    if is_node(after.slots, term) { is_node(state.slots, term) }
  }
}

pub spec fn State.collects_to(self, after: State) -> Bool {
  after.root == @root and is_collection(@slots, @root, after.slots)
}

// Whether exactly these many rewrites and collections, in some order, lead to the end.
pub spec fn State.becomes(
  self,
  end: State,
  item_limit: Int,
  rewrites: Int,
  collections: Int,
) -> Bool {
  opaque

  any history: History {
    is_history(self, history.earlier, end, item_limit, rewrites, collections)
  }
}

pub spec data History { earlier: List<State> }

pub spec fn is_history(
  start: State,
  earlier: [State],
  end: State,
  item_limit: Int,
  rewrites: Int,
  collections: Int,
) -> Bool {
  claim if result { rewrites >= 0 }

  last = earlier.last() else return end == start and rewrites == 0 and collections == 0
  rest = earlier[..earlier.size - 1]
  last.advances_to(end, item_limit)
      and is_history(start, rest, last, item_limit, rewrites - 1, collections)
    or last.collects_to(end)
      and is_history(start, rest, last, item_limit, rewrites, collections - 1)
}

pub spec fn State.answer_needs(self, at: Address, call: Call, item_limit: Int) -> Bool {
  any goal: Meaning {
    is_due(self, item_limit, goal) and @rooted_at(goal).is_next(at, call)
  }
}

pub spec fn State.has_next(self, item_limit: Int) -> Bool {
  opaque

  any at: Address {
    redex_at(@slots, :pointer(at)) is some(call) and @answer_needs(at, call, item_limit)
  }
}

// There's nothing to collect, and the next rewrite takes more cells than are free.
pub spec fn State.is_full(self, item_limit: Int) -> Bool {
  opaque

  @collects_to(self) and any at: Address {
    redex_at(@slots, :pointer(at)) is some(call)
      and @answer_needs(at, call, item_limit)
      and count_used(@slots) + call.operator.new_cells > @slots.size
  }
}

pub spec fn State.answer_has_fault(self, failure: Failure, item_limit: Int) -> Bool {
  opaque

  failure == Failure { fault: :not_a_list } and has_bad_rest(self, item_limit)
    or any goal: Meaning {
      is_due(self, item_limit, goal) and @rooted_at(goal).has_fault(failure)
    }
}

// Only a term that's needed can fault.
pub spec fn State.has_fault(self, failure: Failure) -> Bool {
  opaque

  failure == Failure { fault: :self_dependent } and @has_ring()
    or any term: Meaning { @needs(term) and is_faulty(@slots, term, failure) }
}

// Some term needs itself.
pub spec fn State.has_ring(self) -> Bool {
  opaque

  any again: Distance {
    @needed_at(again.steps) is some(term)
      and any depth in 0..again.steps { @needed_at(depth) == term }
  }
}

// The term has this fault, and is itself the operation that's shown.
pub spec fn is_faulty(slots: [Slot], term: Meaning, failure: Failure) -> Bool {
  is_fault_of(slots, term, failure.fault)
    and if failure.fault is :self_dependent {
      failure.operation is none
    } else {
      failure.operation is not none and failure.operation == operation_at(slots, term)
    }
}

spec fn is_fault_of(slots: [Slot], term: Meaning, fault: Fault) -> Bool {
  if slot_of(slots, term) is :node(applied, _) and is_data(slots, applied) {
    return fault is :not_a_function
  }

  call = redex_at(slots, term) else return false
  if call.awaited(slots) is some(operand) {
    return is_value(slots, operand) and match call.operator {
      :choose => fault is :not_a_truth
      :head | :tail | :null => fault is :not_a_list
      else => fault is :not_a_number
    }
  }

  if call.operator is :head | :tail and call.arguments is [:empty] { return fault is :empty_list }
  if call.existing_result(slots) == term { return fault is :self_dependent }
  [:number(a), :number(b)] = call.arguments else return false
  takes_numbers(call.operator) and calculate(call.operator, a, b) fails found and found == fault
}

// A redex is shown with the operands that it waits for, and any other cell with its two parts.
pub spec fn operation_at(slots: [Slot], term: Meaning) -> Operation? {
  if redex_at(slots, term) is some(call) { return call.shown(slots) }
  :node(applied, argument) = slot_of(slots, term) else return none
  Operation.application(operand_at(slots, applied), operand_at(slots, argument))
}

pub spec fn Call.shown(self, slots: [Slot]) -> Operation? {
  match (@operator, @arguments) {
    (:s | :k | :i | :b | :c | :w | :y | :pair, _) => none
    (:head | :tail | :null, [x]) | (:choose, [x, _, _]) =>
      Operation.unary(@operator, operand_at(slots, x))
    (_, [a, b]) => Operation.binary(@operator, operand_at(slots, a), operand_at(slots, b))
    else => none
  }
}

pub spec fn operand_at(slots: [Slot], term: Meaning) -> Operand {
  match term {
    :number(number) => :number(number)
    :truth(truth) => :truth(truth)
    :empty => :empty
    _ if is_pair(slots, term) => :list
    _ if is_function(slots, term) => :function
    else => :unevaluated
  }
}

// Why the spine and the waiting list always describe a true walk from the root.
part of machine

// A walk, on the model. `path` has the spine's addresses.
spec data Walk { path: List<Address>, waiting: List<Waiting>, base: Int, focus: Meaning }

spec fn Machine.walked(self) -> Walk {
  Walk {
    path: path_of(@spine),
    waiting: @waiting,
    base: @base,
    focus: term_for(@memory.slots, @focus),
  }
}

// The pool, seen from the term that's being evaluated.
spec fn Machine.task(self) -> State { State { root: @term(@goal), slots: @memory.slots } }

spec fn Machine.term(self, word: Word) -> Meaning { term_for(@memory.slots, word) }
spec fn Machine.holds(self, word: Word) -> Bool { is_term(@memory.slots, @term(word)) }

spec fn Machine.can_rewrite(self, operator: Operator) -> Bool {
  @walked().is_at(operator)
    and call_on(@memory.slots, @walked().path, operator).awaited(@memory.slots) is none
    and operator is not :pair
    and every at in @spine.size - operator.operands..@spine.size {
      if is_pointer(@spine[at].argument) {
        has_value(@memory.slots, @term(@spine[at].argument), :pair(@pair))
      }
    }
}

spec fn Machine.can_replace(self, arity: Int) -> Bool {
  0 <= @base <= @spine.size - arity < @spine.size
    and not @walked().path[..@spine.size - arity].has(@redex(arity))
}

spec fn Machine.redex(self, arity: Int) -> Address {
  require 1 <= arity <= @spine.size

  @spine[@spine.size - arity].address
}

// Each move lengthens the spine, delivers an operand, or comes nearer to doing one of those.
spec fn Machine.is_further_than(self, earlier: Machine) -> Bool {
  if @cells_left() != earlier.cells_left() { return @cells_left() < earlier.cells_left() }
  if @operands_left() != earlier.operands_left() {
    return @operands_left() < earlier.operands_left()
  }

  @moves_left() < earlier.moves_left()
}

spec fn Machine.cells_left(self) -> Int { max(3 * @memory.used - @spine.size, 0) }
spec fn Machine.operands_left(self) -> Int { @spine.count(step => is_pointer(step.argument)) }

spec fn Machine.moves_left(self) -> Int {
  fetches = Int(is_pointer(@focus))
  if @spine.size > @base { return fetches + 2 }
  last = @waiting.last() else return fetches
  if @spine.get(last.spine_index) is some(step) and is_pointer(step.argument) {
    fetches
  } else {
    fetches + 4
  }
}

spec fn is_pointer(word: Word) -> Bool { word.meaning() is :pointer(_) }

spec fn address_in(word: Word) -> Address {
  require word.meaning() is :pointer(_)

  if word.meaning() is :pointer(address) { address } else { never }
}

spec fn path_of(spine: [Step]) -> [Address] { spine.map(step => step.address) }

// No argument that the spine remembers is stale.
spec fn has_arguments(slots: [Slot], spine: [Step]) -> Bool {
  every step in spine {
    slot_of(slots, :pointer(step.address)) is :node(_, argument)
      and argument == term_for(slots, step.argument)
  }
}

// A walk starts at the root. Each move is to a cell's function, or to an operand that's awaited.
spec fn is_walk(state: State, walk: Walk) -> Bool {
  decreases walk.path.size + walk.waiting.size
  claim if result { 0 <= walk.base <= walk.path.size }

  size = walk.path.size
  if not 0 <= walk.base <= size { return false }
  if size > walk.base {
    return slot_of(state.slots, :pointer(walk.path[size - 1])) is :node(function, _)
      and function == walk.focus
      and is_walk(state, walk.back_to(size - 1))
  }

  last = walk.waiting.last() else return size == 0 and walk.focus == state.root
  is_awaited(state.slots, walk, last) and is_walk(state, walk.resumed())
}

spec fn is_awaited(slots: [Slot], walk: Walk, waiting: Waiting) -> Bool {
  position = walk.path.size - waiting.spine_index
  0 <= waiting.base <= walk.path.size - waiting.operator.arity
    and 1 <= position <= waiting.operator.operands
    and argument_on(slots, walk.path, position) == walk.focus
    and (position == 1 or argument_on(slots, walk.path, 1) is :number(_))
}

// The walk as it was on reaching one of its cells.
spec fn Walk.back_to(self, top: Int) -> Walk {
  require 0 <= top < @path.size

  Walk { ..self, path: @path[..top], focus: :pointer(@path[top]) }
}

spec fn Walk.back_to_base(self) -> Walk {
  if 0 <= @base < @path.size { @back_to(@base) } else { self }
}

// The walk as it was before it turned to its last operand.
spec fn Walk.resumed(self) -> Walk {
  require @waiting.size > 0

  last = @waiting[@waiting.size - 1]
  Walk {
    path: @path,
    waiting: @waiting[..@waiting.size - 1],
    base: last.base,
    focus: :operator(last.operator),
  }
}

// If there's no such argument, this is `:forward`, which isn't a term.
spec fn argument_on(slots: [Slot], path: [Address], position: Int) -> Meaning {
  if not 1 <= position <= path.size { return :forward }
  if slot_of(slots, :pointer(path[path.size - position])) is :node(_, argument) {
    argument
  } else {
    :forward
  }
}

spec fn call_on(slots: [Slot], path: [Address], operator: Operator) -> Call {
  x = argument_on(slots, path, 1)
  y = argument_on(slots, path, 2)
  match operator.arity {
    1 => Call { operator, arguments: [x] }
    2 => Call { operator, arguments: [x, y] }
    else => Call { operator, arguments: [x, y, argument_on(slots, path, 3)] }
  }
}

spec fn Walk.is_at(self, operator: Operator) -> Bool {
  @focus == :operator(operator) and 0 <= @base <= @path.size - operator.arity
}

spec fn is_ready(slots: [Slot], address: Address) -> Bool {
  redex_at(slots, :pointer(address)) is some(call) and call.awaited(slots) is none
}

// The cells above an operator are its redex, and the functions on the way to that.
proof fn redex_is_above(state: State, walk: Walk, operator: Operator) {
  spec top = walk.path.size - operator.arity

  require is_walk(state, walk), walk.is_at(operator), operator is not :pair

  claim is_walk(state, walk.back_to(top)) and is_node(state.slots, :pointer(walk.path[top]))
  claim redex_at(state.slots, :pointer(walk.path[top])) == call_on(state.slots, walk.path, operator)
  claim every at in top + 1..walk.path.size { is_function(state.slots, :pointer(walk.path[at])) }

  size = walk.path.size
  step_back(state, walk, size - 1)
  if operator.arity >= 2 { step_back(state, walk, size - 2) }
  if operator.arity >= 3 { step_back(state, walk, size - 3) }
}

// If an operator is short of arguments, then the root or the operand that led to it is a function.
proof fn function_is_at_base(state: State, walk: Walk, operator: Operator) {
  require is_walk(state, walk), walk.focus == :operator(operator), not walk.is_at(operator)
  claim is_walk(state, walk.back_to_base()) and is_function(state.slots, walk.back_to_base().focus)
}

proof fn pair_is_above(state: State, walk: Walk) {
  spec above = walk.back_to(walk.path.size - 2)

  require is_walk(state, walk), walk.is_at(:pair)

  claim is_walk(state, above)
  claim rules.pair_at(state.slots, above.focus)
    == (argument_on(state.slots, walk.path, 1), argument_on(state.slots, walk.path, 2))
}

proof fn step_back(state: State, walk: Walk, top: Int) {
  require is_walk(state, walk), 0 <= walk.base <= top < walk.path.size
  decreases walk.path.size - top
  claim is_walk(state, walk.back_to(top))
  claim slot_of(state.slots, :pointer(walk.path[top])) is :node(function, _)
    and function == if top + 1 < walk.path.size { :pointer(walk.path[top + 1]) } else { walk.focus }

  if top + 1 < walk.path.size { step_back(state, walk, top + 1) }
}

// How many terms on the way need the focus. A waiting operator's redex is one, whatever its arity.
spec fn Walk.depth(self) -> Int {
  @path.size - @waiting.sum(waiting => waiting.operator.arity - 1)
}

// Whether the walk is only looking into a value, on its way to the redex that has it.
spec fn Walk.is_looking(self, slots: [Slot]) -> Bool {
  if @path.size > @base { return is_function(slots, @focus) }
  is_pair(slots, @focus) and @waiting.last() is some(last) and last.operator.takes_list()
}

// The walk goes only where it's needed, and never passes a redex that's ready.
proof fn focus_is_needed(state: State, walk: Walk) {
  require is_walk(state, walk), is_node(state.slots, walk.focus)
  require not walk.is_looking(state.slots)
  decreases walk.path.size
  claim state.needed_at(walk.depth()) == walk.focus
  claim 0 <= walk.depth() <= walk.path.size <= 3 * walk.depth()
  claim every address in walk.path { not is_ready(state.slots, address) }

  size = walk.path.size
  if size > walk.base {
    above = walk.back_to(size - 1)
    step_back(state, walk, size - 1)
    focus_is_needed(state, above)
  } else {
    if walk.waiting.last() is some(last) {
      above = walk.resumed().back_to(size - last.operator.arity)
      redex_is_above(state, walk.resumed(), last.operator)
      prove call_on(state.slots, walk.path, last.operator).awaited(state.slots) == walk.focus
      focus_is_needed(state, above)
      prove needed_by(state.slots, above.focus) == walk.focus
        and not is_ready(state.slots, walk.path[above.path.size])
    }
  }
}

// The redex isn't on the spine twice, so overwriting it leaves the rest of the walk true.
proof fn redex_is_needed(state: State, walk: Walk, operator: Operator) {
  spec top = walk.path.size - operator.arity
  spec call = call_on(state.slots, walk.path, operator)

  require is_walk(state, walk), walk.is_at(operator), operator is not :pair

  claim state.needs(:pointer(walk.path[top]))
    and redex_at(state.slots, :pointer(walk.path[top])) == call
  claim if call.awaited(state.slots) is none { not walk.path[..top].has(walk.path[top]) }

  redex_is_above(state, walk, operator)
  focus_is_needed(state, walk.back_to(top))
}

// A walk survives a change to a cell that it hasn't passed through. If that cell isn't forwarded,
// it's its own target.
proof fn walk_survives(state: State, after: State, walk: Walk, changed: Address, target: Meaning) {
  require is_walk(state, walk), not walk.path.has(changed)
  require after.root == redirect(state.root, changed, target)
  require every address in walk.path {
    slot_of(after.slots, :pointer(address))
      == redirect_slot(slot_of(state.slots, :pointer(address)), changed, target)
  }

  decreases walk.path.size + walk.waiting.size
  claim is_walk(after, Walk { ..walk, focus: redirect(walk.focus, changed, target) })

  size = walk.path.size
  if size > walk.base {
    walk_survives(state, after, walk.back_to(size - 1), changed, target)
  } else {
    if walk.waiting.last() is some(last) {
      walk_survives(state, after, walk.resumed(), changed, target)
    }
  }
}

// Why each fault that the walk reports is one that the graph has.
part of machine

proof fn applied_value_faults(state: State, walk: Walk) {
  spec shown = Operation.application(
    operand_at(state.slots, walk.focus),
    operand_at(state.slots, argument_on(state.slots, walk.path, 1)),
  )

  require is_walk(state, walk), is_data(state.slots, walk.focus)

  claim if walk.path.size > walk.base {
    state.has_fault(Failure { fault: :not_a_function, operation: shown })
  }

  if walk.path.size > walk.base {
    above = walk.back_to(walk.path.size - 1)
    focus_is_needed(state, above)
  }
}

spec fn type_failure_on(slots: [Slot], path: [Address], operator: Operator) -> Failure {
  Failure { fault: type_fault(operator), operation: call_on(slots, path, operator).shown(slots) }
}

proof fn awaited_value_faults(state: State, walk: Walk, operator: Operator) {
  spec is_wrong = call_on(state.slots, walk.path, operator).awaited(state.slots) is some(operand)
    and is_value(state.slots, operand)

  require is_walk(state, walk), walk.is_at(operator), operator is not :pair

  claim if is_wrong {
    state.has_fault(type_failure_on(state.slots, walk.path, operator))
  }

  redex_is_needed(state, walk, operator)
}

proof fn node_is_awaited(state: State, walk: Walk) {
  require is_walk(state, walk), walk.path.size == walk.base, not walk.is_looking(state.slots)
  require is_function(state.slots, walk.focus) or is_pair(state.slots, walk.focus)
  claim if walk.waiting.last() is some(last) {
    state.has_fault(type_failure_on(state.slots, walk.path, last.operator))
  }

  if walk.waiting.last() is some(last) {
    awaited_value_faults(state, walk.resumed(), last.operator)
  }
}

// Each term that's needed adds at most three cells to the spine.
proof fn long_spine_has_ring(state: State, walk: Walk) {
  require is_walk(state, walk), is_node(state.slots, walk.focus)
  claim if walk.path.size >= 3 * model.count_used(state.slots) {
    state.has_fault(Failure { fault: :self_dependent })
  }

  needed_focus_has_ring(state, walk)
  selection_has_ring(state, walk)

  // A function may only be on the way to a redex, which is then one or two cells above it.
  if is_function(state.slots, walk.focus) {
    size = walk.path.size
    if size > walk.base {
      needed_focus_has_ring(state, walk.back_to(size - 1))
      selection_has_ring(state, walk.back_to(size - 1))
    }

    if size > walk.base + 1 { needed_focus_has_ring(state, walk.back_to(size - 2)) }
  }
}

// So may a pair, if it's the operand of `head`, `tail` or `null`.
proof fn selection_has_ring(state: State, walk: Walk) {
  spec is_selected = walk.path.size == walk.base and walk.is_looking(state.slots)
  spec is_deep = walk.path.size + 1 >= 3 * model.count_used(state.slots)

  require is_walk(state, walk)

  claim if is_selected and is_deep { state.has_fault(Failure { fault: :self_dependent }) }

  if is_selected and walk.waiting.last() is some(last) {
    redex_is_above(state, walk.resumed(), last.operator)
    needed_focus_has_ring(state, walk.resumed().back_to(walk.path.size - 1))
  }
}

proof fn needed_focus_has_ring(state: State, walk: Walk) {
  spec is_needed = not walk.is_looking(state.slots)
  spec is_deep = walk.path.size + 2 >= 3 * model.count_used(state.slots)

  require is_walk(state, walk), is_node(state.slots, walk.focus)

  claim if is_needed and is_deep { state.has_fault(Failure { fault: :self_dependent }) }

  if is_needed and is_deep {
    focus_is_needed(state, walk)
    rules.long_chain_has_ring(state, walk.depth())
  }
}

// What follows from the rules, about chains of needs and about histories.
part of rules

pub proof fn is_needed_at(state: State, term: Meaning, depth: Distance) {
  require state.needed_at(depth.steps) == term
  claim state.needs(term)
}

// The graph alone decides which rewrite is next.
pub proof fn one_rewrite_is_next(
  state: State,
  at: Address,
  call: Call,
  other_at: Address,
  other: Call,
) {
  require state.is_next(at, call), state.is_next(other_at, other)
  claim at == other_at and call == other

  prove every one: Distance {
    every two: Distance {
      if state.needed_at(one.steps) == :pointer(at)
          and state.needed_at(two.steps) == :pointer(other_at) {
        at == other_at
      }
    }
  } by {
    needs_end(state, max(one.steps, 0), two.steps)
    needs_end(state, max(two.steps, 0), one.steps)
  }
}

pub proof fn value_needs_nothing(state: State, at: Address, call: Call) {
  require state.is_next(at, call)
  claim not is_value(state.slots, state.root)

  prove every depth: Distance {
    if state.needed_at(depth.steps) == :pointer(at) { not is_value(state.slots, state.root) }
  } by {
    needs_end(state, 0, depth.steps)
  }
}

pub proof fn needs_end(state: State, depth: Int, deeper: Int) {
  decreases deeper
  claim if 0 <= depth < deeper
      and state.needed_at(depth) is some(term)
      and needed_by(state.slots, term) is none {
    state.needed_at(deeper) is none
  }

  if 0 <= depth < deeper { needs_end(state, depth, deeper - 1) }
}

pub proof fn is_rewritten_by(state: State, rewrite: Rewrite, after: State) {
  require state.allows(rewrite), state.after(rewrite) == after
  claim state.rewrites_to(after)
}

pub proof fn is_advanced_by(state: State, advance: Advance, after: State, item_limit: Int) {
  require state.advances_by(advance, after, item_limit)
  claim state.advances_to(after, item_limit)
}

pub proof fn history_begins(start: State, item_limit: Int) {
  claim start.becomes(start, item_limit, 0, 0)

  becomes_by(start, History { earlier: [] }, start, item_limit, 0, 0)
}

pub proof fn history_goes_on(
  start: State,
  last: State,
  end: State,
  item_limit: Int,
  rewrites: Int,
  collections: Int,
) {
  spec goes_on = (if last.advances_to(end, item_limit) {
    start.becomes(end, item_limit, rewrites + 1, collections)
  }) and (if last.collects_to(end) { start.becomes(end, item_limit, rewrites, collections + 1) })

  require start.becomes(last, item_limit, rewrites, collections)

  claim goes_on

  prove every history: History {
    if is_history(start, history.earlier, last, item_limit, rewrites, collections) { goes_on }
  } by {
    longer = History { earlier: history.earlier + [last] }
    if last.advances_to(end, item_limit) {
      becomes_by(start, longer, end, item_limit, rewrites + 1, collections)
    }

    if last.collects_to(end) {
      becomes_by(start, longer, end, item_limit, rewrites, collections + 1)
    }
  }
}

pub proof fn becomes_by(
  start: State,
  history: History,
  end: State,
  item_limit: Int,
  rewrites: Int,
  collections: Int,
) {
  require is_history(start, history.earlier, end, item_limit, rewrites, collections)
  claim start.becomes(end, item_limit, rewrites, collections)
}

// Reporting a ring never ends a run that could have gone on.
pub proof fn ring_is_stuck(state: State, at: Address, call: Call) {
  require state.has_ring()
  claim not state.is_next(at, call) and not is_value(state.slots, state.root)

  prove every again: Distance {
    every depth in 0..again.steps {
      every end: Distance {
        if state.needed_at(again.steps) is some(term)
            and state.needed_at(depth) == term
            and state.needed_at(end.steps) is some(last) {
          needed_by(state.slots, last) is not none
        }
      }
    }
  } by {
    ring_has_no_end(state, depth, again.steps, max(end.steps, 0))
  }

  is_needed_at(state, state.root, Distance { steps: 0 })
}

pub proof fn ring_has_no_end(state: State, depth: Int, again: Int, end: Int) {
  require 0 <= depth < again, 0 <= end
  require state.needed_at(again) is not none, state.needed_at(depth) == state.needed_at(again)
  decreases end - depth
  claim state.needed_at(end) is some(last) and needed_by(state.slots, last) is not none

  chain_has_no_gap(state, min(depth, end) + 1, again)
  if end > depth { ring_has_no_end(state, depth + 1, again + 1, end) }
}

proof fn chain_has_no_gap(state: State, depth: Int, deeper: Int) {
  require 0 <= depth <= deeper, state.needed_at(deeper) is not none
  claim state.needed_at(depth) is not none
}

pub proof fn faults_at(state: State, term: Meaning, failure: Failure) {
  require state.needs(term), is_faulty(state.slots, term, failure)
  claim state.has_fault(failure)
}

pub proof fn goal_faults_count(state: State, item_limit: Int, goal: Meaning) {
  require is_due(state, item_limit, goal)
  claim if has_bad_rest(state, item_limit) {
    state.answer_has_fault(Failure { fault: :not_a_list }, item_limit)
  }

  claim every failure: Failure {
    if state.rooted_at(goal).has_fault(failure) { state.answer_has_fault(failure, item_limit) }
  }
}

pub proof fn may_stop_before(
  state: State,
  item_limit: Int,
  goal: Meaning,
  at: Address,
  call: Call,
) {
  require is_due(state, item_limit, goal), state.rooted_at(goal).is_next(at, call)
  claim state.has_next(item_limit)
  claim if state.collects_to(state)
      and count_used(state.slots) + call.operator.new_cells > state.slots.size {
    state.is_full(item_limit)
  }
}

// A chain of needs that has more cells than are in use has one of them twice.
pub proof fn long_chain_has_ring(state: State, depth: Int) {
  require depth >= count_used(state.slots),
    state.needed_at(depth) is some(term) and is_node(state.slots, term)
  claim state.has_fault(Failure { fault: :self_dependent })

  chain_is_of_nodes(state, depth)
  chain_takes_cells(state, depth + 1, state.slots)
}

spec fn has_chain(slots: [Slot], state: State, length: Int) -> Bool {
  every depth in 0..length {
    state.needed_at(depth) is some(term) and is_node(slots, term)
  }
}

proof fn chain_is_of_nodes(state: State, depth: Int) {
  require depth >= 0, state.needed_at(depth) is some(term) and is_node(state.slots, term)
  claim has_chain(state.slots, state, depth + 1)

  if depth > 0 { chain_is_of_nodes(state, depth - 1) }
}

// This frees the chain's cells one at a time, from its end.
proof fn chain_takes_cells(state: State, length: Int, slots: [Slot]) {
  require has_chain(slots, state, length)
  decreases length
  claim state.has_ring() or length <= count_used(slots)

  if length > 0 and state.needed_at(length - 1) is some(:pointer(last)) {
    if every depth in 0..length - 1 { state.needed_at(depth) != :pointer(last) } {
      chain_takes_cells(state, length - 1, slots.with_item_at(last, :free))
    }
  }
}

// Why a graph has one fault at most, which no run gets past, and which its copies have too.
part of resuming

// It isn't a value, and waits for nothing else to be evaluated.
spec fn is_last_need(slots: [Slot], term: Meaning) -> Bool {
  not is_value(slots, term) and if needed_by(slots, term) is some(next) { is_value(slots, next) }
}

proof fn one_need_is_last(state: State, term: Meaning, other: Meaning) {
  require state.needs(term), is_last_need(state.slots, term)
  require state.needs(other), is_last_need(state.slots, other)
  claim term == other

  prove every one: Distance {
    every two: Distance {
      if state.needed_at(one.steps) == term and state.needed_at(two.steps) == other {
        term == other
      }
    }
  } by {
    rules.needs_end(state, max(one.steps, 0), two.steps)
    rules.needs_end(state, max(one.steps, 0) + 1, two.steps)
    rules.needs_end(state, max(two.steps, 0), one.steps)
    rules.needs_end(state, max(two.steps, 0) + 1, one.steps)
  }
}

proof fn faulty_need_is_last(state: State, term: Meaning, failure: Failure) {
  require state.needs(term), is_faulty(state.slots, term, failure)
  claim is_last_need(state.slots, term)
  claim not state.has_ring() and not is_value(state.slots, state.root)

  prove is_last_need(state.slots, term)
  prove every depth: Distance {
    if state.needed_at(depth.steps) == term {
      not state.has_ring() and not is_value(state.slots, state.root)
    }
  } by {
    rules.needs_end(state, 0, depth.steps)
    if state.has_ring() { ring_needs_more(state, max(depth.steps, 0) + 1) }
  }
}

proof fn ring_needs_more(state: State, end: Int) {
  spec needs_more = state.needed_at(end) is some(last) and needed_by(state.slots, last) is not none

  require state.has_ring(), end >= 0

  claim needs_more

  prove every again: Distance {
    every depth in 0..again.steps {
      if state.needed_at(again.steps) is some(term) and state.needed_at(depth) == term {
        needs_more
      }
    }
  } by {
    rules.ring_has_no_end(state, depth, again.steps, end)
  }
}

proof fn goal_has_one_fault(state: State, failure: Failure, other: Failure) {
  spec is_alone = not is_value(state.slots, state.root)
    and if state.has_fault(other) { failure == other }

  require state.has_fault(failure)

  claim is_alone

  if state.has_ring() { ring_needs_more(state, 0) }
  prove every term: Meaning {
    every found: Failure {
      if state.needs(term) and is_faulty(state.slots, term, found) {
        not state.has_ring() and not is_value(state.slots, state.root)
      }
    }
  } by {
    faulty_need_is_last(state, term, found)
  }

  prove every one: Meaning {
    every two: Meaning {
      if state.needs(one)
          and is_faulty(state.slots, one, failure)
          and state.needs(two)
          and is_faulty(state.slots, two, other) {
        failure == other
      }
    }
  } by {
    faulty_need_is_last(state, one, failure)

    // The other faulty term is the last need too, so they're the same term.
    faulty_need_is_last(state, two, other)
    one_need_is_last(state, one, two)
  }
}

proof fn one_fault_is_due(state: State, item_limit: Int, failure: Failure, other: Failure) {
  require state.answer_has_fault(failure, item_limit), state.answer_has_fault(other, item_limit)
  claim failure == other

  prove every goal: Meaning {
    every found: Failure {
      if is_due(state, item_limit, goal) and state.rooted_at(goal).has_fault(found) {
        not has_bad_rest(state, item_limit)
      }
    }
  } by {
    goal_has_one_fault(state.rooted_at(goal), found, found)
    printing.goal_hides_bad_rest(state, item_limit, goal)
  }

  prove every one: Meaning {
    every two: Meaning {
      if is_due(state, item_limit, one)
          and state.rooted_at(one).has_fault(failure)
          and is_due(state, item_limit, two)
          and state.rooted_at(two).has_fault(other) {
        failure == other
      }
    }
  } by {
    goal_has_one_fault(state.rooted_at(one), failure, other)
    goal_has_one_fault(state.rooted_at(two), other, failure)
    printing.one_goal_is_due(state, item_limit, one, two)
  }
}

proof fn rewritten_goal_has_no_fault(state: State, rewrite: Rewrite, failure: Failure) {
  require state.allows(rewrite), state.after(rewrite) is not none
  claim not state.has_fault(failure)

  if state.has_ring() { rules.ring_is_stuck(state, rewrite.at, rewrite.call) }
  prove every term: Meaning {
    if state.needs(term) and is_faulty(state.slots, term, failure) { term == :pointer(rewrite.at) }
  } by {
    faulty_need_is_last(state, term, failure)
    one_need_is_last(state, term, :pointer(rewrite.at))
  }
}

proof fn fault_is_final(state: State, after: State, item_limit: Int, failure: Failure) {
  require state.advances_to(after, item_limit)
  claim not state.answer_has_fault(failure, item_limit)

  prove every advance: Advance {
    if state.advances_by(advance, after, item_limit) {
      not state.answer_has_fault(failure, item_limit)
    }
  } by {
    task = state.rooted_at(advance.goal)
    rules.value_needs_nothing(task, advance.rewrite.at, advance.rewrite.call)
    printing.goal_hides_bad_rest(state, item_limit, advance.goal)
    rewritten_goal_has_no_fault(task, advance.rewrite, failure)
    prove every goal: Meaning {
      if is_due(state, item_limit, goal) and state.rooted_at(goal).has_fault(failure) {
        goal == advance.goal
      }
    } by {
      goal_has_one_fault(state.rooted_at(goal), failure, failure)
      printing.one_goal_is_due(state, item_limit, goal, advance.goal)
    }
  }
}

proof fn same_operand(
  state: State,
  original: State,
  origins: [Address?],
  term: Meaning,
  origin: Meaning,
) {
  require is_copy_by(state, original, origins), origin_of(origins, term) == origin
  claim operand_at(state.slots, term) == operand_at(original.slots, origin)
}

proof fn same_term_fault(
  state: State,
  original: State,
  origins: [Address?],
  term: Meaning,
  origin: Meaning,
  failure: Failure,
) {
  require is_copy_by(state, original, origins), origin_of(origins, term) == origin
  claim is_faulty(state.slots, term, failure) == is_faulty(original.slots, origin, failure)

  same_parts(state, original, origins, term, origin)
  same_call(state, original, origins, term, origin)
  :node(f, x) = slot_of(state.slots, term) else return
  :node(g, y) = slot_of(original.slots, origin) else return
  same_operand(state, original, origins, f, g)
  same_operand(state, original, origins, x, y)
  if redex_at(state.slots, term) is some(mine)
      and redex_at(original.slots, origin) is some(theirs) {
    same_operands(state, original, origins, mine, theirs)
    same_operand(state, original, origins, mine.arguments[0], theirs.arguments[0])
  }
}

proof fn same_goal_fault(state: State, original: State, origins: [Address?], failure: Failure) {
  require is_copy_by(state, original, origins)
  claim state.has_fault(failure) == original.has_fault(failure)

  same_ring(state, original, origins)
  prove every depth: Distance {
    (if state.needed_at(depth.steps) is some(term) and is_faulty(state.slots, term, failure) {
      original.has_fault(failure)
    })
      and (if original.needed_at(depth.steps) is some(origin)
          and is_faulty(original.slots, origin, failure) {
            state.has_fault(failure)
          })
  } by {
    same_needs(state, original, origins, depth.steps)
    if state.needed_at(depth.steps) is some(term)
        and original.needed_at(depth.steps) is some(origin) {
      same_term_fault(state, original, origins, term, origin, failure)
      if is_faulty(state.slots, term, failure) {
        rules.faults_at(state, term, failure)
        rules.faults_at(original, origin, failure)
      }
    }
  }
}

proof fn same_ring(state: State, original: State, origins: [Address?]) {
  require is_copy_by(state, original, origins)
  claim state.has_ring() == original.has_ring()

  prove every again: Distance {
    every depth in 0..again.steps {
      (state.needed_at(again.steps) is some(term) and state.needed_at(depth) == term)
        == (original.needed_at(again.steps) is some(origin) and original.needed_at(depth) == origin)
    }
  } by {
    same_needs(state, original, origins, again.steps)
    same_needs(state, original, origins, depth)
  }
}

proof fn same_bad_rest(state: State, original: State, origins: [Address?], item_limit: Int) {
  require is_copy_by(state, original, origins)
  claim has_bad_rest(state, item_limit) == has_bad_rest(original, item_limit)

  prove every count: Distance {
    printing.is_bad_rest_at(state, item_limit, count.steps)
      == printing.is_bad_rest_at(original, item_limit, count.steps)
  } by {
    same_printing(state, original, origins, item_limit, count.steps)
    if due_at(state, item_limit, count.steps) is some(term)
        and due_at(original, item_limit, count.steps) is some(origin) {
      same_operand(state, original, origins, term, origin)
    }
  }
}

proof fn same_answer_fault(
  state: State,
  original: State,
  origins: [Address?],
  item_limit: Int,
  failure: Failure,
) {
  require is_copy_by(state, original, origins)
  claim state.answer_has_fault(failure, item_limit)
    == original.answer_has_fault(failure, item_limit)

  same_bad_rest(state, original, origins, item_limit)
  prove every count: Distance {
    (if due_at(state, item_limit, count.steps) is some(goal)
        and state.rooted_at(goal).has_fault(failure) {
      original.answer_has_fault(failure, item_limit)
    })
      and (if due_at(original, item_limit, count.steps) is some(origin)
          and original.rooted_at(origin).has_fault(failure) {
            state.answer_has_fault(failure, item_limit)
          })
  } by {
    same_printing(state, original, origins, item_limit, count.steps)
    if due_at(state, item_limit, count.steps) is some(goal)
        and due_at(original, item_limit, count.steps) is some(origin) {
      same_goal_fault(state.rooted_at(goal), original.rooted_at(origin), origins, failure)
    }
  }
}

proof fn copy_has_same_fault(state: State, original: State, item_limit: Int, failure: Failure) {
  spec is_same =
    state.answer_has_fault(failure, item_limit) == original.answer_has_fault(failure, item_limit)

  require is_copy(state, original)

  claim is_same

  prove every copying: Copying {
    if is_copy_by(state, original, copying.origins) { is_same }
  } by {
    same_answer_fault(state, original, copying.origins, item_limit, failure)
  }
}

proof fn no_run_passes_fault(faulted: Run, other: Run, failure: Failure) {
  require faulted.follows_rules(), other.follows_rules(), faulted.item_limit == other.item_limit
  require is_copy(faulted.start, other.start) or is_copy(other.start, faulted.start)
  require faulted.end.answer_has_fault(failure, faulted.item_limit)
  claim other.rewrites <= faulted.rewrites

  prove every history: History {
    if other.has_history(history.earlier) { other.rewrites <= faulted.rewrites }
  } by {
    no_history_passes_fault(faulted, other, history.earlier, failure)
  }
}

proof fn no_history_passes_fault(faulted: Run, other: Run, earlier: [State], failure: Failure) {
  require faulted.follows_rules(),
    other.has_history(earlier),
    faulted.item_limit == other.item_limit
  require is_copy(faulted.start, other.start) or is_copy(other.start, faulted.start)
  require faulted.end.answer_has_fault(failure, faulted.item_limit)
  decreases earlier.size
  claim other.rewrites <= faulted.rewrites

  if earlier.size == 0 { return }
  shorter = other.shortened(earlier)
  history = History { earlier: earlier[..earlier.size - 1] }
  no_history_passes_fault(faulted, shorter, history.earlier, failure)

  // Once it has made as many rewrites, it has the fault too, and can only collect.
  if shorter.rewrites == faulted.rewrites and other.rewrites > shorter.rewrites {
    rules.becomes_by(
      shorter.start, history, shorter.end, shorter.item_limit, shorter.rewrites,
      shorter.collections,
    )
    (one, two) = if is_copy(faulted.start, other.start) {
      (faulted, shorter)
    } else {
      (shorter, faulted)
    }

    pool_makes_no_difference(one, two)
    copy_has_same_fault(one.end, two.end, other.item_limit, failure)
    fault_is_final(shorter.end, other.end, other.item_limit, failure)
  }
}

// Why a copy has the same next rewrite as its original, and is a copy after it.
part of resuming

pub proof fn copied_by(state: State, original: State, copying: Copying) {
  require is_copy_by(state, original, copying.origins)
  claim is_copy(state, original)
}

spec fn is_same_call(origins: [Address?], call: Call, original: Call) -> Bool {
  call.operator == original.operator
    and call.arguments.size == original.arguments.size
    and every at, argument in call.arguments {
      origin_of(origins, argument) == original.arguments[at]
    }
}

proof fn same_parts(
  state: State,
  original: State,
  origins: [Address?],
  term: Meaning,
  origin: Meaning,
) {
  require is_copy_by(state, original, origins), origin_of(origins, term) == origin
  claim if term is :pointer(_) {
    is_same_node(origins, slot_of(state.slots, term), slot_of(original.slots, origin))
  } else {
    term == origin
  }
}

proof fn same_call(
  state: State,
  original: State,
  origins: [Address?],
  term: Meaning,
  origin: Meaning,
) {
  require is_copy_by(state, original, origins), origin_of(origins, term) == origin
  claim match (call_at(state.slots, term), call_at(original.slots, origin)) {
    (some(mine), some(theirs)) => is_same_call(origins, mine, theirs)
    (none, none) => true
    else => false
  }
}

proof fn same_pair(
  state: State,
  original: State,
  origins: [Address?],
  term: Meaning,
  origin: Meaning,
) {
  require is_copy_by(state, original, origins), origin_of(origins, term) == origin
  claim match (pair_at(state.slots, term), pair_at(original.slots, origin)) {
    (some(mine), some(theirs)) =>
      origin_of(origins, mine.0) == theirs.0 and origin_of(origins, mine.1) == theirs.1
    (none, none) => true
    else => false
  }
}

proof fn same_operands(
  state: State,
  original: State,
  origins: [Address?],
  mine: Call,
  theirs: Call,
) {
  require is_copy_by(state, original, origins), is_same_call(origins, mine, theirs)
  claim is_same_term(origins, mine.awaited(state.slots), theirs.awaited(original.slots))
  claim is_same_term(
    origins,
    mine.existing_result(state.slots),
    theirs.existing_result(original.slots),
  )
}

spec fn is_same_term(origins: [Address?], mine: Meaning?, theirs: Meaning?) -> Bool {
  if mine is some(term) {
    theirs is not none and origin_of(origins, term) == theirs
  } else {
    theirs is none
  }
}

proof fn same_needs(state: State, original: State, origins: [Address?], depth: Int) {
  require is_copy_by(state, original, origins)
  decreases depth
  claim is_same_term(origins, state.needed_at(depth), original.needed_at(depth))

  if depth > 0 {
    same_needs(state, original, origins, depth - 1)
    if state.needed_at(depth - 1) is some(term) and original.needed_at(depth - 1) is some(origin) {
      same_parts(state, original, origins, term, origin)
      same_call(state, original, origins, term, origin)
      same_pair(state, original, origins, term, origin)
      if call_at(state.slots, term) is some(mine)
          and call_at(original.slots, origin) is some(theirs) {
        same_operands(state, original, origins, mine, theirs)
      }
    }
  }
}

proof fn same_rewrite_is_next(
  state: State,
  original: State,
  origins: [Address?],
  mine: Rewrite,
  theirs: Rewrite,
) {
  spec is_same_redex = origin_of(origins, :pointer(mine.at)) == :pointer(theirs.at)

  require is_copy_by(state, original, origins)
  require state.is_next(mine.at, mine.call), original.is_next(theirs.at, theirs.call)

  claim is_same_redex and is_same_call(origins, mine.call, theirs.call)

  prove every depth: Distance {
    if state.needed_at(depth.steps) == :pointer(mine.at) { is_same_redex }
  } by {
    same_needs(state, original, origins, depth.steps)
    if original.needed_at(depth.steps) is some(:pointer(there)) {
      same_call(state, original, origins, :pointer(mine.at), :pointer(there))
      if redex_at(original.slots, :pointer(there)) is some(call) {
        same_operands(state, original, origins, mine.call, call)
        rules.one_rewrite_is_next(original, there, call, theirs.at, theirs.call)
      }
    }
  }

  same_call(state, original, origins, :pointer(mine.at), :pointer(theirs.at))
}

proof fn alias_keeps_copy(
  state: State,
  original: State,
  origins: [Address?],
  at: Address,
  there: Address,
  target: Meaning,
  origin: Meaning,
) {
  require is_copy_by(state, original, origins), at < origins.size, origins[at] == there
  require origin_of(origins, target) == origin, target != :pointer(at)
  claim is_copy(state.with_alias(at, target), original.with_alias(there, origin))

  rest = origins.with_item_at(at, none)
  prove every term: Meaning {
    if origin_of(origins, term) is some(other) {
      origin_of(rest, redirect(term, at, target)) == redirect(other, there, origin)
    }
  }

  copied_by(state.with_alias(at, target), original.with_alias(there, origin), Copying {
    origins: rest,
  })
}

proof fn same_rule_keeps_copy(
  state: State,
  original: State,
  origins: [Address?],
  mine: Rewrite,
  theirs: Rewrite,
) {
  require is_copy_by(state, original, origins), state.fits(mine), original.fits(theirs)
  require origin_of(origins, :pointer(mine.at)) == :pointer(theirs.at),
    is_same_call(origins, mine.call, theirs.call)
  claim if state.after(mine) is some(after) and original.after(theirs) is some(other) {
    is_copy(after, other)
  }

  same_operands(state, original, origins, mine.call, theirs.call)
  if state.after(mine) is some(after) and original.after(theirs) is some(other) {
    if mine.call.existing_result(state.slots) is some(target)
        and theirs.call.existing_result(original.slots) is some(origin) {
      alias_keeps_copy(state, original, origins, mine.at, theirs.at, target, origin)
    } else {
      copied_by(after, other, Copying { origins: with_taken(origins, mine.taken, theirs.taken) })
    }
  }
}

spec fn with_taken(origins: [Address?], mine: [Address], theirs: [Address]) -> [Address?] {
  require every address in mine { address < origins.size }

  match (mine, theirs) {
    ([p], [r]) => origins.with_item_at(p, r)
    ([p, q], [r, s]) => origins.with_item_at(p, r).with_item_at(q, s)
    else => origins
  }
}

proof fn same_printing(
  state: State,
  original: State,
  origins: [Address?],
  item_limit: Int,
  count: Int,
) {
  require is_copy_by(state, original, origins)
  decreases count
  claim match (printed(state, item_limit, count), printed(original, item_limit, count)) {
    (some(mine), some(theirs)) => mine.pieces == theirs.pieces
      and mine.parts.size == theirs.parts.size
      and every at, part in mine.parts { origin_of(origins, part) == theirs.parts[at] }
    (none, none) => true
    else => false
  }

  if count > 0 {
    same_printing(state, original, origins, item_limit, count - 1)
    if due_at(state, item_limit, count - 1) is some(term)
        and due_at(original, item_limit, count - 1) is some(origin) {
      same_parts(state, original, origins, term, origin)
      same_call(state, original, origins, term, origin)
      same_pair(state, original, origins, term, origin)
    }
  }
}

proof fn same_goal(
  state: State,
  original: State,
  origins: [Address?],
  item_limit: Int,
  mine: Meaning,
  theirs: Meaning,
) {
  require is_copy_by(state, original, origins)
  require is_due(state, item_limit, mine), not is_value(state.slots, mine)
  require is_due(original, item_limit, theirs), not is_value(original.slots, theirs)
  claim origin_of(origins, mine) == theirs

  prove every count: Distance {
    if due_at(state, item_limit, count.steps) == mine { origin_of(origins, mine) == theirs }
  } by {
    same_printing(state, original, origins, item_limit, count.steps)
    if due_at(original, item_limit, count.steps) is some(origin) {
      same_call(state, original, origins, mine, origin)
      printing.one_goal_is_due(original, item_limit, origin, theirs)
    }
  }
}

// A copy is still a copy once both have made their next rewrite.
proof fn rewrites_keep_copy(
  state: State,
  original: State,
  after: State,
  original_after: State,
  item_limit: Int,
) {
  require is_copy(state, original),
    state.advances_to(after, item_limit),
    original.advances_to(original_after, item_limit)
  claim is_copy(after, original_after)

  prove every copying: Copying {
    every mine: Advance {
      every theirs: Advance {
        if is_copy_by(state, original, copying.origins)
            and state.advances_by(mine, after, item_limit)
            and original.advances_by(theirs, original_after, item_limit) {
          is_copy(after, original_after)
        }
      }
    }
  } by {
    task = state.rooted_at(mine.goal)
    their_task = original.rooted_at(theirs.goal)
    rules.value_needs_nothing(task, mine.rewrite.at, mine.rewrite.call)
    rules.value_needs_nothing(their_task, theirs.rewrite.at, theirs.rewrite.call)
    same_goal(state, original, copying.origins, item_limit, mine.goal, theirs.goal)
    same_rewrite_is_next(task, their_task, copying.origins, mine.rewrite, theirs.rewrite)
    same_rule_keeps_copy(state, original, copying.origins, mine.rewrite, theirs.rewrite)
  }
}

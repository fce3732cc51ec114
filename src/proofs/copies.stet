// Why a copy has the same next rewrite as its original, and is a copy after it.
part of resuming

pub proof fn copied_by(state: State, original: State, copying: Copying) {
  require is_copy_by(state, original, copying.origins)
  claim is_copy(state, original)
}

spec fn is_same_call(origins: [Address?], call: Call, original: Call) -> Bool {
  call.operator == original.operator
    and call.arguments.size == original.arguments.size
    and every at, argument in call.arguments {
      origin_of(origins, argument) == original.arguments[at]
    }
}

proof fn same_parts(
  state: State,
  original: State,
  origins: [Address?],
  term: Meaning,
  origin: Meaning,
) {
  require is_copy_by(state, original, origins), origin_of(origins, term) == origin
  claim if term is :pointer(_) {
    is_same_node(origins, slot_of(state.slots, term), slot_of(original.slots, origin))
  } else {
    term == origin
  }
}

proof fn same_call(
  state: State,
  original: State,
  origins: [Address?],
  term: Meaning,
  origin: Meaning,
) {
  require is_copy_by(state, original, origins), origin_of(origins, term) == origin
  claim match (call_at(state.slots, term), call_at(original.slots, origin)) {
    (some(mine), some(theirs)) => is_same_call(origins, mine, theirs)
    (none, none) => true
    else => false
  }
}

proof fn same_needs(state: State, original: State, origins: [Address?], depth: Int) {
  require is_copy_by(state, original, origins)
  decreases depth
  claim if state.needed_at(depth) is some(term) {
    original.needed_at(depth) is some(origin) and origin_of(origins, term) == origin
  }

  if depth > 0 {
    same_needs(state, original, origins, depth - 1)
    if state.needed_at(depth - 1) is some(term) and original.needed_at(depth - 1) is some(origin) {
      same_parts(state, original, origins, term, origin)
      same_call(state, original, origins, term, origin)
    }
  }
}

proof fn same_rewrite_is_next(
  state: State,
  original: State,
  origins: [Address?],
  mine: Rewrite,
  theirs: Rewrite,
) {
  spec is_same_redex = origin_of(origins, :pointer(mine.at)) == :pointer(theirs.at)

  require is_copy_by(state, original, origins)
  require state.is_next(mine.at, mine.call), original.is_next(theirs.at, theirs.call)

  claim is_same_redex and is_same_call(origins, mine.call, theirs.call)

  prove every depth: Distance {
    if state.needed_at(depth.steps) == :pointer(mine.at) { is_same_redex }
  } by {
    same_needs(state, original, origins, depth.steps)
    if original.needed_at(depth.steps) is some(:pointer(there)) {
      same_call(state, original, origins, :pointer(mine.at), :pointer(there))
      if redex_at(original.slots, :pointer(there)) is some(call) {
        rules.one_rewrite_is_next(original, there, call, theirs.at, theirs.call)
      }
    }
  }

  same_call(state, original, origins, :pointer(mine.at), :pointer(theirs.at))
}

proof fn alias_keeps_copy(
  state: State,
  original: State,
  origins: [Address?],
  at: Address,
  there: Address,
  target: Meaning,
  origin: Meaning,
) {
  require is_copy_by(state, original, origins), at < origins.size, origins[at] == there
  require origin_of(origins, target) == origin, target != :pointer(at)
  claim is_copy(state.with_alias(at, target), original.with_alias(there, origin))

  rest = origins.with_item_at(at, none)
  prove every term: Meaning {
    if origin_of(origins, term) is some(other) {
      origin_of(rest, redirect(term, at, target)) == redirect(other, there, origin)
    }
  }

  copied_by(state.with_alias(at, target), original.with_alias(there, origin), Copying {
    origins: rest,
  })
}

proof fn same_rule_keeps_copy(
  state: State,
  original: State,
  origins: [Address?],
  mine: Rewrite,
  theirs: Rewrite,
) {
  require is_copy_by(state, original, origins), state.allows(mine), original.allows(theirs)
  require origin_of(origins, :pointer(mine.at)) == :pointer(theirs.at),
    is_same_call(origins, mine.call, theirs.call)
  claim if state.after(mine) is some(after) and original.after(theirs) is some(other) {
    is_copy(after, other)
  }

  if state.after(mine) is some(after) and original.after(theirs) is some(other) {
    if mine.call.existing_result() is some(target)
        and theirs.call.existing_result() is some(origin) {
      alias_keeps_copy(state, original, origins, mine.at, theirs.at, target, origin)
    } else {
      copied_by(after, other, Copying { origins: with_taken(origins, mine.taken, theirs.taken) })
    }
  }
}

spec fn with_taken(origins: [Address?], mine: [Address], theirs: [Address]) -> [Address?] {
  require every address in mine { address < origins.size }

  match (mine, theirs) {
    ([p], [r]) => origins.with_item_at(p, r)
    ([p, q], [r, s]) => origins.with_item_at(p, r).with_item_at(q, s)
    else => origins
  }
}

// A copy is still a copy once both have made their next rewrite.
proof fn rewrites_keep_copy(state: State, original: State, after: State, original_after: State) {
  require is_copy(state, original), state.rewrites_to(after), original.rewrites_to(original_after)
  claim is_copy(after, original_after)

  prove every copying: Copying {
    every mine: Rewrite {
      every theirs: Rewrite {
        if is_copy_by(state, original, copying.origins)
            and state.allows(mine)
            and state.after(mine) == after
            and original.allows(theirs)
            and original.after(theirs) == original_after {
          is_copy(after, original_after)
        }
      }
    }
  } by {
    same_rewrite_is_next(state, original, copying.origins, mine, theirs)
    same_rule_keeps_copy(state, original, copying.origins, mine, theirs)
  }
}

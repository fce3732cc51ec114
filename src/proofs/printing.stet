// Why only one term is waited for, and why what's been printed outlasts rewrites and collections.
part of printing

proof fn printing_ends(state: State, item_limit: Int, count: Int, more: Int) {
  decreases more
  claim if count <= more and printed(state, item_limit, count) is none {
    printed(state, item_limit, more) is none
  }

  if 0 <= count < more { printing_ends(state, item_limit, count, more - 1) }
}

pub proof fn one_goal_is_due(state: State, item_limit: Int, goal: Meaning, other: Meaning) {
  require is_due(state, item_limit, goal), not is_value(state.slots, goal)
  require is_due(state, item_limit, other), not is_value(state.slots, other)
  claim goal == other

  prove every one: Distance {
    every two: Distance {
      if due_at(state, item_limit, one.steps) == goal
          and due_at(state, item_limit, two.steps) == other {
        goal == other
      }
    }
  } by {
    printing_ends(state, item_limit, max(one.steps, 0) + 1, two.steps)
    printing_ends(state, item_limit, max(two.steps, 0) + 1, one.steps)
  }
}

pub proof fn goal_hides_bad_rest(state: State, item_limit: Int, goal: Meaning) {
  require is_due(state, item_limit, goal), not is_value(state.slots, goal)
  claim not has_bad_rest(state, item_limit)

  prove every one: Distance {
    every two: Distance {
      if due_at(state, item_limit, one.steps) == goal {
        not is_bad_rest_at(state, item_limit, two.steps)
      }
    }
  } by {
    printing_ends(state, item_limit, max(one.steps, 0) + 1, two.steps)
    printing_ends(state, item_limit, max(two.steps, 0) + 1, one.steps)
  }
}

pub spec fn are_live(state: State, terms: [Meaning]) -> Bool {
  every term in terms {
    is_term(state.slots, term) and is_live(state.slots, state.root, term)
  }
}

pub proof fn parts_are_live(state: State, item_limit: Int, count: Int) {
  require is_closed(state.slots), is_term(state.slots, state.root)
  decreases count
  claim is_live(state.slots, state.root, state.root)
  claim if printed(state, item_limit, count) is some(so_far) { are_live(state, so_far.parts) }

  if count > 0 {
    parts_are_live(state, item_limit, count - 1)
    if due_at(state, item_limit, count - 1) is some(term) { value_is_live(state, term) }
  }
}

// A value has two cells at most.
proof fn value_is_live(state: State, term: Meaning) {
  require is_closed(state.slots), is_live(state.slots, state.root, term)
  claim if model.slot_of(state.slots, term) is :node(function, rest) {
    are_live(state, [function, rest])
      and if model.slot_of(state.slots, function) is :node(inner, item) {
        are_live(state, [inner, item])
      }
  }

  :node(function, rest) = model.slot_of(state.slots, term) else return
  model.part_is_live(state.slots, state.root, term, function)
  model.part_is_live(state.slots, state.root, term, rest)

  // The same goes for the second cell.
  :node(inner, item) = model.slot_of(state.slots, function) else return
  model.part_is_live(state.slots, state.root, function, inner)
  model.part_is_live(state.slots, state.root, function, item)
}

pub proof fn printing_survives_collection(state: State, after: State, item_limit: Int, count: Int) {
  require is_closed(state.slots), is_term(state.slots, state.root), state.collects_to(after)
  require printed(state, item_limit, count) is not none
  decreases count
  claim printed(after, item_limit, count) == printed(state, item_limit, count)

  if count > 0 {
    printing_survives_collection(state, after, item_limit, count - 1)
    parts_are_live(state, item_limit, count - 1)
    if due_at(state, item_limit, count - 1) is some(term) { value_is_live(state, term) }
  }
}

// What a rewrite does to the cells that were in use. A redex that isn't forwarded is its own
// target.
pub spec fn is_redirected(slots: [Slot], after: [Slot], at: Address, target: Meaning) -> Bool {
  redex_at(slots, :pointer(at)) is not none
    and after.size == slots.size
    and resolve(after, :pointer(at)) == target
    and every other, slot in slots {
      if other != at and slot is not :free { after[other] == redirect_slot(slot, at, target) }
    }
}

pub proof fn rewrite_redirects(state: State, rewrite: Rewrite, after: State, root: Meaning) {
  spec target = resolve(after.slots, :pointer(rewrite.at))

  require state.fits(rewrite), state.after(rewrite) == after

  claim is_redirected(state.slots, after.slots, rewrite.at, target)
  claim after.root == redirect(state.root, rewrite.at, target)
  claim state.rooted_at(root).after(rewrite) == after.rooted_at(redirect(root, rewrite.at, target))
}

// No cell of a value is a redex.
proof fn value_survives(slots: [Slot], after: [Slot], at: Address, target: Meaning, term: Meaning) {
  require is_redirected(slots, after, at, target), is_value(slots, term)
  claim term != :pointer(at) and is_function(after, term) == is_function(slots, term)
  claim if pair_at(slots, term) is some((item, rest)) {
    pair_at(after, term) == (redirect(item, at, target), redirect(rest, at, target))
  } else {
    not is_pair(after, term)
  }
}

pub spec fn Printing.redirected(self, at: Address, target: Meaning) -> Printing {
  Printing { pieces: @pieces, parts: @parts.map(part => redirect(part, at, target)) }
}

pub proof fn printing_survives_rewrite(
  state: State,
  after: State,
  at: Address,
  target: Meaning,
  item_limit: Int,
  count: Int,
) {
  require is_redirected(state.slots, after.slots, at, target)
  require after.root == redirect(state.root, at, target)
  decreases count
  claim if printed(state, item_limit, count) is some(so_far) {
    printed(after, item_limit, count) == so_far.redirected(at, target)
  }

  if count > 0 {
    printing_survives_rewrite(state, after, at, target, item_limit, count - 1)
    if due_at(state, item_limit, count - 1) is some(term) and is_value(state.slots, term) {
      value_survives(state.slots, after.slots, at, target, term)
    }
  }
}

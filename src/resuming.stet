// Why a run doesn't depend on where its cells are, on the size of its pool or on when it collects,
// and so can be stopped, copied and resumed. None of this is compiled.
part proofs/copies, proofs/runs, proofs/same_faults

import ./answer { Piece }
import ./fault { Failure }
import ./model { Distance, Slot, is_live, redirect, slot_of }
import ./printing { due_at, has_answer, has_bad_rest, is_due, printed }
import ./rules {
  Advance, Call, History, Rewrite, State, call_at, is_faulty, is_function, is_history, is_value,
  needed_by, operand_at, pair_at, redex_at,
}
import ./word { Address, Meaning, max_cells }

// The two roots lead to graphs of the same shape, with the same atoms and the same sharing.
pub spec fn is_copy(state: State, original: State) -> Bool {
  opaque

  any copying: Copying { is_copy_by(state, original, copying.origins) }
}

// For each cell of a copy, the original's cell that it stands for. Garbage needn't have one.
pub spec data Copying { origins: List<Address?> }

pub spec fn is_copy_by(state: State, original: State, origins: [Address?]) -> Bool {
  origins.size == state.slots.size <= max_cells
    and origin_of(origins, state.root) == original.root
    and is_one_to_one(origins)
    and every address, origin in origins {
      if origin is some(there) {
        is_same_node(origins, state.slots[address], slot_of(original.slots, :pointer(there)))
      }
    }
}

pub spec fn origin_of(origins: [Address?], term: Meaning) -> Meaning? {
  :pointer(address) = term else return term
  if address < origins.size and origins[address] is some(there) {
    Meaning.pointer(there)
  } else {
    none
  }
}

pub spec fn is_one_to_one(origins: [Address?]) -> Bool {
  every one in 0..origins.size {
    every other in 0..origins.size {
      origins[one] is none or origins[one] != origins[other] or one == other
    }
  }
}

spec fn is_same_node(origins: [Address?], slot: Slot, original: Slot) -> Bool {
  slot is :node(f, x)
    and original is :node(g, y)
    and origin_of(origins, f) == g
    and origin_of(origins, x) == y
}

// What `Machine.run` claims of each of its calls.
pub spec data Run { start: State, end: State, item_limit: Int, rewrites: Int, collections: Int }

pub spec fn Run.follows_rules(self) -> Bool {
  @start.becomes(@end, @item_limit, @rewrites, @collections)
}

// Two runs of a graph have the same graph after the same number of rewrites, in any two pools.
pub proof fn pool_makes_no_difference(one: Run, other: Run) {
  require one.follows_rules(), other.follows_rules()
  require is_copy(one.start, other.start),
    one.item_limit == other.item_limit,
    one.rewrites == other.rewrites
  claim is_copy(one.end, other.end)

  prove every mine: History {
    every theirs: History {
      if one.has_history(mine.earlier) and other.has_history(theirs.earlier) {
        is_copy(one.end, other.end)
      }
    }
  } by {
    histories_keep_copy(one, mine.earlier, other, theirs.earlier)
  }
}

// A run that's stopped, and resumed from a copy, keeps in step with one that never stopped. So no
// rewrite is lost or repeated.
pub proof fn resuming_loses_nothing(stopped: Run, resumed: Run, whole: Run) {
  require stopped.follows_rules(), resumed.follows_rules(), whole.follows_rules()
  require is_copy(stopped.start, whole.start), is_copy(resumed.start, stopped.end)
  require stopped.item_limit == whole.item_limit, resumed.item_limit == whole.item_limit
  require whole.rewrites == stopped.rewrites + resumed.rewrites
  claim is_copy(resumed.end, whole.end)

  run_splits(whole, stopped.rewrites)
  prove every first: Run {
    if first.rewrites == stopped.rewrites and whole.starts_with(first) {
      is_copy(resumed.end, whole.end)
    }
  } by {
    // The whole run passes through a copy of the stopped graph, and goes on from there.
    pool_makes_no_difference(stopped, first)
    copy_of_copy(resumed.start, stopped.end, first.end)
    pool_makes_no_difference(resumed, whole.after(first))
  }
}

// A copy has an answer just when its original does, and it's the same one.
pub proof fn copy_has_same_answer(state: State, original: State, item_limit: Int, pieces: [Piece]) {
  require is_copy(state, original)
  claim has_answer(state, item_limit, pieces) == has_answer(original, item_limit, pieces)

  prove every copying: Copying {
    if is_copy_by(state, original, copying.origins) {
      has_answer(state, item_limit, pieces) == has_answer(original, item_limit, pieces)
    }
  } by {
    same_printing(state, original, copying.origins, item_limit, pieces.size)
  }
}

// Two runs of a graph that fault do so after the same rewrites and show the same, in any two pools.
pub proof fn pool_changes_no_fault(one: Run, other: Run, mine: Failure, theirs: Failure) {
  require one.follows_rules(), other.follows_rules()
  require is_copy(one.start, other.start), one.item_limit == other.item_limit
  require one.end.answer_has_fault(mine, one.item_limit),
    other.end.answer_has_fault(theirs, one.item_limit)
  claim mine == theirs and one.rewrites == other.rewrites

  no_run_passes_fault(one, other, mine)
  no_run_passes_fault(other, one, theirs)
  pool_makes_no_difference(one, other)
  copy_has_same_fault(one.end, other.end, one.item_limit, mine)
  one_fault_is_due(other.end, one.item_limit, mine, theirs)
}

// The same goes for a run that's stopped and resumed, and one that never stopped.
pub proof fn resuming_changes_no_fault(
  stopped: Run,
  resumed: Run,
  whole: Run,
  mine: Failure,
  theirs: Failure,
) {
  require stopped.follows_rules(), resumed.follows_rules(), whole.follows_rules()
  require is_copy(stopped.start, whole.start), is_copy(resumed.start, stopped.end)
  require stopped.item_limit == whole.item_limit, resumed.item_limit == whole.item_limit
  require resumed.end.answer_has_fault(mine, whole.item_limit)
  require whole.end.answer_has_fault(theirs, whole.item_limit)
  claim mine == theirs

  no_run_passes_fault(whole, stopped, theirs)
  run_splits(whole, stopped.rewrites)
  prove every first: Run {
    if first.rewrites == stopped.rewrites and whole.starts_with(first) { mine == theirs }
  } by {
    pool_makes_no_difference(stopped, first)
    copy_of_copy(resumed.start, stopped.end, first.end)
    pool_changes_no_fault(resumed, whole.after(first), mine, theirs)
  }
}

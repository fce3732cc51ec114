// Why a run doesn't depend on where its cells are, on the size of its pool or on when it collects,
// and so can be stopped, copied and resumed. None of this is compiled.
part proofs/copies

import ./model { Distance, Slot, redirect, slot_of }
import ./rules { Call, Rewrite, State, call_at, redex_at }
import ./word { Address, Meaning, max_cells }

// The two roots lead to graphs of the same shape, with the same atoms and the same sharing.
pub spec fn is_copy(state: State, original: State) -> Bool {
  opaque

  any copying: Copying { is_copy_by(state, original, copying.origins) }
}

// For each cell of a copy, the original's cell that it stands for. Garbage needn't have one.
pub spec data Copying { origins: List<Address?> }

pub spec fn is_copy_by(state: State, original: State, origins: [Address?]) -> Bool {
  origins.size == state.slots.size <= max_cells
    and origin_of(origins, state.root) == original.root
    and is_one_to_one(origins)
    and every address, origin in origins {
      if origin is some(there) {
        is_same_node(origins, state.slots[address], slot_of(original.slots, :pointer(there)))
      }
    }
}

pub spec fn origin_of(origins: [Address?], term: Meaning) -> Meaning? {
  :pointer(address) = term else return term
  if address < origins.size and origins[address] is some(there) {
    Meaning.pointer(there)
  } else {
    none
  }
}

pub spec fn is_one_to_one(origins: [Address?]) -> Bool {
  every one in 0..origins.size {
    every other in 0..origins.size {
      origins[one] is none or origins[one] != origins[other] or one == other
    }
  }
}

spec fn is_same_node(origins: [Address?], slot: Slot, original: Slot) -> Bool {
  slot is :node(f, x)
    and original is :node(g, y)
    and origin_of(origins, f) == g
    and origin_of(origins, x) == y
}

// A copy is still a copy once both have made their next rewrite.
pub proof fn rewrites_keep_copy(
  state: State,
  original: State,
  after: State,
  original_after: State,
) {
  require is_copy(state, original), state.rewrites_to(after), original.rewrites_to(original_after)
  claim is_copy(after, original_after)

  prove every copying: Copying {
    every mine: Rewrite {
      every theirs: Rewrite {
        if is_copy_by(state, original, copying.origins)
            and state.allows(mine)
            and state.after(mine) == after
            and original.allows(theirs)
            and original.after(theirs) == original_after {
          is_copy(after, original_after)
        }
      }
    }
  } by {
    same_rewrite_is_next(state, original, copying.origins, mine, theirs)
    same_rule_keeps_copy(state, original, copying.origins, mine, theirs)
  }
}

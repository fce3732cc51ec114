// What a pool holds, as the claims see it: a plain graph, with no bits, marks or chains of
// forwarding cells. None of this is compiled.
part proofs/model

import ./word { Address, Meaning, max_cells }

// A node is an application. An alias is a forwarding cell, with what's at the end of its chain.
pub type Slot = free | node(function: Meaning, argument: Meaning) | alias(Meaning)

pub spec fn slot_of(slots: [Slot], value: Meaning) -> Slot {
  if value is :pointer(address) and address < slots.size { slots[address] } else { :free }
}

pub spec fn is_node(slots: [Slot], value: Meaning) -> Bool { slot_of(slots, value) is :node(_, _) }

// A term is a node or an atom.
pub spec fn is_term(slots: [Slot], value: Meaning) -> Bool {
  value is :number(_) | :truth(_) | :operator(_) | :empty or is_node(slots, value)
}

pub spec fn resolve(slots: [Slot], value: Meaning) -> Meaning {
  if slot_of(slots, value) is :alias(target) { target } else { value }
}

// Nothing points to a free cell, to an alias or outside the pool.
pub spec fn is_closed(slots: [Slot]) -> Bool {
  slots.size <= max_cells and every slot in slots { has_terms(slots, slot) }
}

pub spec fn has_terms(slots: [Slot], slot: Slot) -> Bool {
  match slot {
    :free => true
    :node(function, argument) => is_term(slots, function) and is_term(slots, argument)
    :alias(target) => is_term(slots, target)
  }
}

pub spec fn count_used(slots: [Slot]) -> Int { slots.count(slot => slot is not :free) }

// Everything that pointed to the address now has the target instead, and nothing else changes.
pub spec fn redirected(slots: [Slot], address: Address, target: Meaning) -> [Slot] {
  require address < slots.size

  slots.map(slot => redirect_slot(slot, address, target)).with_item_at(address, :alias(target))
}

pub spec fn redirect_slot(slot: Slot, address: Address, target: Meaning) -> Slot {
  match slot {
    :free => :free
    :node(function, argument) =>
      :node(redirect(function, address, target), redirect(argument, address, target))
    :alias(earlier) => :alias(redirect(earlier, address, target))
  }
}

pub spec fn redirect(value: Meaning, address: Address, target: Meaning) -> Meaning {
  if value == :pointer(address) { target } else { value }
}

// Whether the root leads to this term.
pub spec fn is_live(slots: [Slot], root: Meaning, term: Meaning) -> Bool {
  opaque

  any distance: Distance { leads_to(slots, root, term, distance.steps) }
}

// An Int in a spec type has no limit.
pub spec data Distance { steps: Int }

spec fn leads_to(slots: [Slot], root: Meaning, term: Meaning, steps: Int) -> Bool {
  if steps <= 0 { return term == root }
  any parent: Meaning {
    has_part(slots, parent, term) and leads_to(slots, root, parent, steps - 1)
  }
}

pub spec fn has_part(slots: [Slot], parent: Meaning, term: Meaning) -> Bool {
  slot_of(slots, parent) is :node(function, argument) and (term == function or term == argument)
}

// Every live cell is as it was, and every other is free.
pub spec fn is_collection(slots: [Slot], root: Meaning, after: [Slot]) -> Bool {
  after.size == slots.size <= max_cells and every address, slot in after {
    slot == if is_live(slots, root, :pointer(address)) { slots[address] } else { :free }
  }
}

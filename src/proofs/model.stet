// What follows about live cells.
part of model

pub proof fn root_is_live(slots: [Slot], root: Meaning) { claim is_live(slots, root, root) }

pub proof fn part_is_live(slots: [Slot], root: Meaning, parent: Meaning, term: Meaning) {
  require is_live(slots, root, parent), has_part(slots, parent, term)
  claim is_live(slots, root, term)

  prove every distance: Distance {
    if leads_to(slots, root, parent, distance.steps) { is_live(slots, root, term) }
  } by {
    live_at(slots, root, term, Distance { steps: max(distance.steps, 0) + 1 })
  }
}

proof fn live_at(slots: [Slot], root: Meaning, term: Meaning, distance: Distance) {
  require leads_to(slots, root, term, distance.steps)
  claim is_live(slots, root, term)
}

// A part of the graph that has the root, and points nowhere else, has all that's live.
pub proof fn closed_part_has_live(slots: [Slot], kept: [Slot], root: Meaning, term: Meaning) {
  require is_part(kept, slots), is_closed(kept), is_term(kept, root), is_live(slots, root, term)
  claim is_term(kept, term) and is_live(kept, root, term)

  prove every distance: Distance {
    if leads_to(slots, root, term, distance.steps) {
      is_term(kept, term) and is_live(kept, root, term)
    }
  } by {
    path_stays_in_part(slots, kept, root, term, distance.steps)
  }
}

pub spec fn is_part(kept: [Slot], slots: [Slot]) -> Bool {
  every address, slot in kept { slot is :free or slots.get(address) == slot }
}

proof fn path_stays_in_part(slots: [Slot], kept: [Slot], root: Meaning, term: Meaning, steps: Int) {
  require is_part(kept, slots),
    is_closed(kept),
    is_term(kept, root),
    leads_to(slots, root, term, steps)
  decreases steps
  claim is_term(kept, term) and leads_to(kept, root, term, steps)

  if steps > 0 {
    prove every parent: Meaning {
      if has_part(slots, parent, term) and leads_to(slots, root, parent, steps - 1) {
        has_part(kept, parent, term) and leads_to(kept, root, parent, steps - 1)
      }
    } by {
      path_stays_in_part(slots, kept, root, parent, steps - 1)
    }
  }
}

// A second collection would free nothing.
pub proof fn collection_leaves_no_garbage(slots: [Slot], root: Meaning, kept: [Slot]) {
  require is_collection(slots, root, kept), is_closed(kept), is_term(kept, root)
  claim is_collection(kept, root, kept)

  prove every address in 0..kept.size {
    if is_live(slots, root, :pointer(address)) { is_live(kept, root, :pointer(address)) }
  } by {
    closed_part_has_live(slots, kept, root, :pointer(address))
  }
}

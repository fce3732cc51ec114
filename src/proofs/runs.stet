// Why a copy keeps in step with its original through a whole run.
part of resuming

// Two pools that differ only outside some part that has the root, and points nowhere else.
pub proof fn shared_part_is_copy(state: State, original: State, shared: [Slot]) {
  require shared.size == state.slots.size
  require model.is_part(shared, state.slots), model.is_part(shared, original.slots)
  require model.is_closed(shared), model.is_term(shared, state.root), state.root == original.root
  claim is_copy(state, original)

  copied_by(state, original, Copying { origins: own_origins(shared) })
}

spec fn own_origins(slots: [Slot]) -> [Address?] {
  require slots.size <= max_cells
  claim result.size == slots.size
  claim every address, origin in result { origin == own_origin(slots[address], address) }

  last = slots.last() else return []
  own_origins(slots[..slots.size - 1]) + [own_origin(last, slots.size - 1)]
}

spec fn own_origin(slot: Slot, address: Address) -> Address? {
  if slot is :node(_, _) { address } else { none }
}

pub proof fn copy_of_copy(state: State, middle: State, original: State) {
  require is_copy(state, middle), is_copy(middle, original)
  claim is_copy(state, original)

  prove every near: Copying {
    every far: Copying {
      if is_copy_by(state, middle, near.origins) and is_copy_by(middle, original, far.origins) {
        is_copy(state, original)
      }
    }
  } by {
    origins_join(state, middle, original, near.origins, far.origins)
  }
}

proof fn origins_join(
  state: State,
  middle: State,
  original: State,
  near: [Address?],
  far: [Address?],
) {
  require is_copy_by(state, middle, near), is_copy_by(middle, original, far)
  claim is_copy(state, original)

  copied_by(state, original, Copying { origins: near.map(origin => further(far, origin)) })
}

spec fn further(origins: [Address?], origin: Address?) -> Address? {
  if origin is some(address) and address < origins.size { origins[address] } else { none }
}

// Keeps the origins of the cells that are live on both sides.
spec fn live_origins(state: State, original: State, origins: [Address?]) -> [Address?] {
  require origins.size <= max_cells
  claim result.size == origins.size
  claim every address, origin in result {
    origin == live_origin(state, original, address, origins[address])
  }

  if origins.size == 0 { return [] }
  last = origins.size - 1
  live_origins(state, original, origins[..last])
    + [live_origin(state, original, last, origins[last])]
}

spec fn live_origin(state: State, original: State, address: Address, origin: Address?) -> Address? {
  there = try origin
  if not is_live(state.slots, state.root, :pointer(address)) { return none }
  if is_live(original.slots, original.root, :pointer(there)) { there } else { none }
}

proof fn live_cells_are_enough(state: State, original: State, origins: [Address?]) {
  spec live = live_origins(state, original, origins)

  require is_copy_by(state, original, origins)

  claim is_copy_by(state, original, live)

  model.root_is_live(state.slots, state.root)
  model.root_is_live(original.slots, original.root)
  prove every address in 0..live.size {
    if live[address] is some(there) {
      is_same_node(live, state.slots[address], slot_of(original.slots, :pointer(there)))
    }
  } by {
    if state.slots[address] is :node(f, x)
        and live[address] is some(there)
        and slot_of(original.slots, :pointer(there)) is :node(g, y) {
      model.part_is_live(state.slots, state.root, :pointer(address), f)
      model.part_is_live(state.slots, state.root, :pointer(address), x)
      model.part_is_live(original.slots, original.root, :pointer(there), g)
      model.part_is_live(original.slots, original.root, :pointer(there), y)
    }
  }
}

proof fn collections_keep_copy(state: State, original: State, after: State, original_after: State) {
  require is_copy(state, original)
  require after == state or state.collects_to(after)
  require original_after == original or original.collects_to(original_after)
  claim is_copy(after, original_after)

  prove every copying: Copying {
    if is_copy_by(state, original, copying.origins) { is_copy(after, original_after) }
  } by {
    live_cells_are_enough(state, original, copying.origins)
    copied_by(after, original_after, Copying {
      origins: live_origins(state, original, copying.origins),
    })
  }
}

spec fn Run.has_history(self, earlier: [State]) -> Bool {
  is_history(@start, earlier, @end, @item_limit, @rewrites, @collections)
}

// The run without its last rewrite or collection.
spec fn Run.shortened(self, earlier: [State]) -> Run {
  require earlier.size > 0

  end = earlier[earlier.size - 1]
  uncollected = Run { ..self, end, collections: @collections - 1 }
  if end.collects_to(@end) and uncollected.has_history(earlier[..earlier.size - 1]) {
    return uncollected
  }

  Run { ..self, end, rewrites: @rewrites - 1 }
}

proof fn histories_keep_copy(one: Run, mine: [State], other: Run, theirs: [State]) {
  require one.has_history(mine), other.has_history(theirs)
  require is_copy(one.start, other.start),
    one.item_limit == other.item_limit,
    one.rewrites == other.rewrites
  decreases mine.size + theirs.size
  claim is_copy(one.end, other.end)

  if mine.size > 0 {
    if one.shortened(mine).rewrites == one.rewrites {
      histories_keep_copy(one.shortened(mine), mine[..mine.size - 1], other, theirs)
      collections_keep_copy(one.shortened(mine).end, other.end, one.end, other.end)
      return
    }
  }

  if theirs.size > 0 {
    shorter = other.shortened(theirs)
    if shorter.rewrites == other.rewrites {
      histories_keep_copy(one, mine, shorter, theirs[..theirs.size - 1])

      // As above, but here it's the other run that has just collected.
      collections_keep_copy(one.end, shorter.end, one.end, other.end)
    } else {
      histories_keep_copy(
        one.shortened(mine),
        mine[..mine.size - 1],
        shorter,
        theirs[..theirs.size - 1],
      )
      rewrites_keep_copy(one.shortened(mine).end, shorter.end, one.end, other.end, one.item_limit)
    }
  }
}

spec fn Run.starts_with(self, first: Run) -> Bool {
  first.start == @start
    and first.item_limit == @item_limit
    and first.follows_rules()
    and @after(first).follows_rules()
}

spec fn Run.after(self, first: Run) -> Run {
  Run {
    start: first.end,
    end: @end,
    item_limit: @item_limit,
    rewrites: @rewrites - first.rewrites,
    collections: @collections - first.collections,
  }
}

spec fn Run.splits_at(self, rewrites: Int) -> Bool {
  any first: Run { first.rewrites == rewrites and @starts_with(first) }
}

proof fn run_splits(run: Run, rewrites: Int) {
  require run.follows_rules(), 0 <= rewrites <= run.rewrites
  claim run.splits_at(rewrites)

  prove every history: History {
    if run.has_history(history.earlier) { run.splits_at(rewrites) }
  } by {
    history_splits(run, history.earlier, rewrites)
  }
}

proof fn history_splits(run: Run, earlier: [State], rewrites: Int) {
  require run.has_history(earlier), 0 <= rewrites <= run.rewrites
  decreases earlier.size
  claim run.splits_at(rewrites)

  if rewrites == run.rewrites {
    rules.history_begins(run.end, run.item_limit)
    return
  }

  shorter = run.shortened(earlier)
  history_splits(shorter, earlier[..earlier.size - 1], rewrites)
  prove every first: Run {
    if first.rewrites == rewrites and shorter.starts_with(first) { run.splits_at(rewrites) }
  } by {
    rest = shorter.after(first)
    rules.history_goes_on(
      rest.start, rest.end, run.end, run.item_limit, rest.rewrites, rest.collections,
    )
  }
}

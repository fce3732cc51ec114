// Why every chain of forwarding cells ends, and why the collector's marks end up on just the live
// cells.
part of memory

// How many cells have become forwarding cells since this one did.
spec data Age { forwards: Int = 0 } where forwards >= 0

// A forwarding cell points to a younger one, or to none.
spec fn chains_end(slots: [Slot], cells: [Cell], ages: [Age]) -> Bool {
  ages.size == slots.size and slots.size == cells.size and every address, slot in slots {
    if slot is :alias(_) {
      chain_limit(slots, ages, cells[address].argument.meaning()) <= ages[address].forwards
    }
  }
}

spec fn chain_limit(slots: [Slot], ages: [Age], value: Meaning) -> Int {
  :pointer(address) = value else return 0
  if address < ages.size and model.slot_of(slots, value) is :alias(_) {
    ages[address].forwards + 1
  } else {
    0
  }
}

// During a collection the slots stay as they were, and `used` counts the marks.
spec fn Memory.is_marking(self) -> Bool {
  is_model(@slots, @cells)
    and chains_end(@slots, @cells, @ages)
    and @marks.size == (@cells.size + 63) / 64
    and @used == count_used(marked_slots(@slots, @marks))
    and every address, slot in @slots {
      if has_mark(@marks, address) { slot is :node(_, _) }
    }
}

spec fn marked_slots(slots: [Slot], marks: [u64]) -> [Slot] {
  claim result.size == slots.size
  claim every address, slot in result {
    slot == if has_mark(marks, address) { slots[address] } else { :free }
  }

  last = slots.last() else return []
  address = slots.size - 1
  marked_slots(slots[..address], marks) + [if has_mark(marks, address) { last } else { :free }]
}

spec fn is_kept(marks: [u64], word: Word) -> Bool {
  if word.meaning() is :pointer(address) { has_mark(marks, address) } else { true }
}

proof fn marking_is_complete(slots: [Slot], cells: [Cell], marks: [u64], root: Word) {
  spec kept = marked_slots(slots, marks)

  require is_model(slots, cells), is_term(slots, root.meaning()), is_kept(marks, root)
  require every address, slot in slots {
    if has_mark(marks, address) {
      slot is :node(_, _) and is_live(slots, root.meaning(), :pointer(address))
    }
  }

  require every address, cell in cells {
    if has_mark(marks, address) {
      is_kept(marks, cell.function) and is_kept(marks, cell.argument)
    }
  }

  claim is_model(kept, cells) and is_term(kept, root.meaning())
  claim is_collection(slots, root.meaning(), kept)

  prove every address, slot in kept {
    has_terms(kept, slot) and describes(kept, slot, cells[address])
  }

  prove every address in 0..slots.size {
    if is_live(slots, root.meaning(), :pointer(address)) { has_mark(marks, address) }
  } by {
    model.closed_part_has_live(slots, kept, root.meaning(), :pointer(address))
  }
}

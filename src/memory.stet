// The fixed pool of cells, and the collector that frees those that the root no longer leads to.
//
// Reading or writing a cell takes one memory cycle. The collector's marks are kept beside the pool,
// and cost none.
part proofs/memory

import ./graph { fits_in, loaded_slots }
import ./model {
  Slot, count_used, has_terms, is_closed, is_collection, is_live, is_node, is_term, redirect,
  redirected, resolve,
}
import ./word { Address, Cell, Meaning, Word, max_cells }

must only panic explicitly

pub type PoolSize = Int where 1 <= it <= max_cells

pub type Memory {
  pub readonly cells: List<Cell>,
  pub readonly used: Size,  // This includes garbage, until the next collection.
  pub readonly cycles: Int = 0,

  // There's no sweep. Each bit says whether a cell was live at the last collection, and `allocate`
  // hands out the others in order, a group of 64 at a time.
  marks: List<u64>,
  groups_opened: Int = 0,
  free_in_group: u64 = 0,

  pub readonly slots: ProofOnly<List<Slot>>,
  ages: ProofOnly<List<Age>>,
}

// The slots say what the cells mean, and the free ones are just those that `allocate` may hand out.
pub spec fn Memory.is_sound(self) -> Bool {
  is_model(@slots, @cells)
    and chains_end(@slots, @cells, @ages)
    and @used == count_used(@slots)
    and @marks.size == (@cells.size + 63) / 64
    and (@groups_opened > 0 or @groups_opened == 0 and @free_in_group == 0)
    and every address, slot in @slots {
      (slot is :free) == is_spare(@marks, @groups_opened, @free_in_group, address)
    }
}

pub spec fn is_model(slots: [Slot], cells: [Cell]) -> Bool {
  slots.size == cells.size
    and is_closed(slots)
    and every address, slot in slots { describes(slots, slot, cells[address]) }
}

spec fn describes(slots: [Slot], slot: Slot, cell: Cell) -> Bool {
  match slot {
    :free => true
    :node(_, _) => slot == node_for(slots, cell)
    :alias(target) =>
      cell.function.meaning() is :forward and target == term_for(slots, cell.argument)
  }
}

pub spec fn term_for(slots: [Slot], word: Word) -> Meaning { resolve(slots, word.meaning()) }

pub spec fn node_for(slots: [Slot], cell: Cell) -> Slot {
  :node(term_for(slots, cell.function), term_for(slots, cell.argument))
}

spec fn is_spare(marks: [u64], groups_opened: Int, free_in_group: u64, address: Int) -> Bool {
  if address / 64 >= groups_opened { return not has_mark(marks, address) }
  address / 64 == groups_opened - 1 and has_bit(free_in_group, address % 64)
}

spec fn has_mark(marks: [u64], address: Int) -> Bool {
  0 <= address / 64 < marks.size and has_bit(marks[address / 64], address % 64)
}

// Where a word leads, once any forwarding cells have been passed.
pub type Fetched = atom(Word) | application(Address, Cell)

pub inline fn Fetched.word(self) -> Word {
  match self {
    :atom(word) => word
    :application(address, _) => Word.of(:pointer(address))
  }
}

// Loads the cells at the bottom of a new pool, which takes no cycles.
pub fn Memory.new(loaded: [Cell], pool_size: PoolSize) -> Memory {
  require loaded.size <= pool_size
  proved require every cell in loaded {
    fits_in(cell.function, loaded.size) and fits_in(cell.argument, loaded.size)
  }

  claim result.is_sound() and result.cycles == 0
  claim result.slots == loaded_slots(loaded, pool_size)

  blank = Word.of(:pointer(0))
  var memory = Memory {
    cells: List.filled(pool_size, Cell { function: blank, argument: blank }),
    used: loaded.size,
    marks: List.filled(pool_size.ceil_div(64), u64(0)),
    slots: proof_only(loaded_slots(loaded, pool_size)),
    ages: proof_only(range_list(0, pool_size).map(_ => Age {})),
  }

  memory.cells[..loaded.size].copy_from(loaded)
  for address in 0..loaded.size {
    invariant every other in 0..pool_size { has_mark(memory.marks, other) == (other < address) }

    memory.set_mark(address)
  }

  memory
}

pub inline fn Memory.free(self) -> Int { @cells.size - @used }

inline fn Memory.read(edit self, address: Address) -> Cell {
  @cycles += 1
  @cells[address]
}

inline fn Memory.write(edit self, address: Address, cell: Cell) {
  @cycles += 1
  @cells[address] = cell
}

// Makes an application into another one.
pub inline fn Memory.overwrite(edit self, address: Address, cell: Cell) {
  proved require @is_sound(), is_node(@slots, :pointer(address))
  proved require has_terms(@slots, node_for(@slots, cell))
  claim @is_sound()
  claim @slots == (old @slots).with_item_at(address, node_for(old @slots, cell))

  @write(address, cell)
  @slots = proof_only(@slots.with_item_at(address, node_for(@slots, cell)))
}

// Makes an application into a forwarding cell.
pub inline fn Memory.forward(edit self, address: Address, target: Word) {
  proved require @is_sound(), is_node(@slots, :pointer(address))
  proved require is_term(@slots, target.meaning()), target.meaning() != :pointer(address)
  claim @is_sound()
  claim @slots == redirected(old @slots, address, target.meaning())

  @write(address, Cell.forward_to(target))
  @slots = proof_only(redirected(@slots, address, target.meaning()))
  @ages =
    proof_only(@ages.map(age => Age { forwards: age.forwards + 1 }).with_item_at(address, Age {}))
}

// Writes a free cell, and returns a pointer to it.
pub inline fn Memory.allocate(edit self, cell: Cell) -> Word {
  require @free() > 0
  proved require @is_sound(), @free() > 0, has_terms(@slots, node_for(@slots, cell))
  claim @is_sound() and @used == old @used + 1

  // A cell that's in use is never handed out.
  claim result.meaning() is :pointer(taken)
    and taken < @slots.size
    and (old @slots).get(taken) == :free
    and @slots == (old @slots).with_item_at(taken, node_for(old @slots, cell))

  while @free_in_group == 0 {
    invariant @is_sound()
    decreases @marks.size - @groups_opened

    @free_in_group = ~@marks[@groups_opened]
    @groups_opened += 1
  }

  // Some cell is free, and this is the lowest spare address, so it's inside the pool.
  address = (@groups_opened - 1) * 64 + @free_in_group.trailing_zeros()
  prove every bit in 0..@free_in_group.trailing_zeros() { not has_bit(@free_in_group, bit) }
  prove every other, slot in @slots { other >= address or slot is not :free }
  prove address < @cells.size
  @free_in_group &= @free_in_group - 1
  @used += 1
  @write(address, cell)
  @slots = proof_only(@slots.with_item_at(address, node_for(@slots, cell)))
  Word.of(:pointer(address))
}

// A loop leaves a forwarding cell for each of its turns, so its result can be at the end of a long
// chain. Each pass makes the cells on it skip their successors, or all who share that result would
// pay for the whole chain.
pub inline fn Memory.fetch(edit self, word: Word) -> Fetched {
  proved require is_model(@slots, @cells), is_term(@slots, term_for(@slots, word))
  proved require chains_end(@slots, @cells, @ages)
  claim terminates

  // Shortening a chain changes no cell's meaning.
  claim is_model(@slots, @cells) and @slots == old @slots and chains_end(@slots, @cells, @ages)
  claim match result {
    :atom(atom) => atom.meaning() == term_for(@slots, word) and atom.meaning() is not :pointer(_)
    :application(found, contents) =>
      term_for(@slots, word) == :pointer(found) and @cells.get(found) == contents
  }

  claim every other, slot in @slots { slot is :alias(_) or @cells[other] == (old @cells)[other] }

  var at = word, previous: Address? = none
  while at.meaning() is :pointer(address) {
    spec steps_left = chain_limit(@slots, @ages, at.meaning())

    invariant is_model(@slots, @cells) and term_for(@slots, at) == term_for(@slots, word)
    invariant if previous is some(passed) { @slots.get(passed) == :alias(term_for(@slots, word)) }
    invariant every other, slot in @slots {
      slot is :alias(_) or @cells[other] == (old @cells)[other]
    }

    invariant chains_end(@slots, @cells, @ages)
    invariant if previous is some(passed) {
      steps_left < chain_limit(@slots, @ages, :pointer(passed))
    }

    decreases steps_left

    cell = @read(address)
    if not cell.is_forward() { return :application(address, cell) }
    if previous is some(skipping) { @write(skipping, cell) }
    previous = address
    at = cell.argument
  }

  :atom(at)
}

// Finds what `fetch` would, for a report. It isn't the processor's work, so it takes no cycles.
pub fn Memory.peek(self, word: Word) -> Fetched {
  proved require @is_sound(), is_term(@slots, term_for(@slots, word))
  claim terminates
  claim result.word().meaning() == term_for(@slots, word)
  claim match result {
    :atom(atom) => atom.meaning() is not :pointer(_)
    :application(found, contents) => @slots.get(found) == node_for(@slots, contents)
  }

  var at = word
  while at.meaning() is :pointer(address) {
    invariant term_for(@slots, at) == term_for(@slots, word)
    decreases chain_limit(@slots, @ages, at.meaning())

    cell = @cells[address]
    if not cell.is_forward() { return :application(address, cell) }
    at = cell.argument
  }

  :atom(at)
}

// Frees every cell that the root doesn't lead to, and every forwarding cell. Returns the new root.
// Any other pointer that the caller holds may now lead to a free cell.
pub fn Memory.collect(edit self, root: Word) -> Word {
  spec start = term_for(old @slots, root)
  proved require @is_sound(), is_term(@slots, start)
  claim @is_sound() and is_collection(old @slots, start, @slots)
  claim result.meaning() == start and is_term(@slots, start)
  claim every slot in @slots { slot is not :alias(_) }
  claim terminates

  @marks.fill(0)
  @used = 0
  @groups_opened = 0
  @free_in_group = 0
  prove every other in 0..@slots.size { not has_mark(@marks, other) }
  proof model.root_is_live(@slots, start)

  var pending = List<(Address, Cell)>()
  new_root = @keep(root, edit pending)
  while pending.pop() is some((address, cell)) {
    invariant @is_marking() and is_kept(@marks, new_root)
    invariant every (found, contents) in pending {
      has_mark(@marks, found) and @slots.get(found) == node_for(@slots, contents)
    }

    invariant every other in 0..@slots.size {
      if has_mark(@marks, other) { is_live(@slots, start, :pointer(other)) }
    }

    invariant every other, contents in @cells {
      if has_mark(@marks, other) {
        is_kept(@marks, contents.function) and is_kept(@marks, contents.argument)
          or pending.has((other, contents))
      }
    }

    decreases @cells.size - @used + pending.size

    proof model.part_is_live(@slots, start, :pointer(address), term_for(@slots, cell.function))
    proof model.part_is_live(@slots, start, :pointer(address), term_for(@slots, cell.argument))
    function = @keep(cell.function, edit pending)
    argument = @keep(cell.argument, edit pending)
    direct = Cell { function, argument }
    if direct != cell { @write(address, direct) }
  }

  proof marking_is_complete(@slots, @cells, @marks, new_root)
  @slots = proof_only(marked_slots(@slots, @marks))
  new_root
}

// Marks the cell that a word leads to, and returns a word that leads straight there.
inline fn Memory.keep(edit self, word: Word, edit pending: List<(Address, Cell)>) -> Word {
  spec term = term_for(old @slots, word)
  proved require @is_marking(), is_term(@slots, term)
  claim @is_marking() and result.meaning() == term
  claim @used - pending.size == old @used - old pending.size and @used <= @cells.size
  claim every other, slot in @slots { slot is :alias(_) or @cells[other] == (old @cells)[other] }
  claim every other in 0..max_cells {
    has_mark(@marks, other) == (term == :pointer(other) or has_mark(old @marks, other))
  }

  claim if term is :pointer(found) and not has_mark(old @marks, found) {
    pending == old pending + [(found, @cells[found])]
  } else {
    pending == old pending
  }

  if word.meaning() is :pointer(address) and @is_marked(address) { return word }
  fetched = @fetch(word)
  if fetched is :application(address, cell) and not @is_marked(address) {
    spec before = marked_slots(@slots, @marks)
    @set_mark(address)
    prove marked_slots(@slots, @marks) == before.with_item_at(address, @slots[address])
    @used += 1
    pending.push((address, cell))
  }

  fetched.word()
}

inline fn Memory.is_marked(self, address: Address) -> Bool {
  proved require address / 64 < @marks.size
  claim result == has_mark(@marks, address)

  (@marks[address / 64] >> (address % 64)) & 1 == 1
}

inline fn Memory.set_mark(edit self, address: Address) {
  claim every other in 0..max_cells {
    has_mark(@marks, other) == (other == address or has_mark(old @marks, other))
  }

  @marks[address / 64] |= u64(1) << (address % 64)
}

// The fixed pool of cells, and the collector that frees those that the root no longer leads to.
//
// Reading or writing a cell takes one memory cycle. The collector's marks are kept beside the pool,
// and cost none.
import ./word { Address, Cell, Word, max_cells }

pub type PoolSize = Int where 1 <= it <= max_cells

pub type Memory {
  pub readonly cells: List<Cell>,
  pub readonly used: Int,  // This includes garbage, until the next collection.
  pub readonly cycles: Int = 0,

  // There's no sweep. Each bit says whether a cell was live at the last collection, and `allocate`
  // hands out the others in order, a group of 64 at a time.
  marks: List<u64>,
  groups_opened: Int = 0,
  free_in_group: u64 = 0,
}

// Where a word leads, once any forwarding cells have been passed.
pub type Fetched = atom(Word) | application(Address, Cell)

pub inline fn Fetched.word(self) -> Word {
  match self {
    :atom(word) => word
    :application(address, _) => Word.of(:pointer(address))
  }
}

// Loads the cells at the bottom of a new pool, which takes no cycles.
pub fn Memory.new(loaded: [Cell], pool_size: PoolSize) -> Memory {
  require loaded.size <= pool_size

  blank = Word.of(:pointer(0))
  var memory = Memory {
    cells: List.filled(pool_size, Cell { function: blank, argument: blank }),
    used: loaded.size,
    marks: List.filled(pool_size.ceil_div(64), u64(0)),
  }

  memory.cells[..loaded.size].copy_from(loaded)
  for address in 0..loaded.size { memory.set_mark(address) }
  memory
}

pub inline fn Memory.free(self) -> Int { @cells.size - @used }

inline fn Memory.read(edit self, address: Address) -> Cell {
  @cycles += 1
  @cells[address]
}

pub inline fn Memory.write(edit self, address: Address, cell: Cell) {
  @cycles += 1
  @cells[address] = cell
}

// Writes a free cell, and returns a pointer to it.
pub inline fn Memory.allocate(edit self, cell: Cell) -> Word {
  require @free() > 0

  while @free_in_group == 0 {
    @free_in_group = ~@marks[@groups_opened]
    @groups_opened += 1
  }

  address = (@groups_opened - 1) * 64 + @free_in_group.trailing_zeros()
  @free_in_group &= @free_in_group - 1
  @used += 1
  @write(address, cell)
  Word.of(:pointer(address))
}

// A loop leaves a forwarding cell for each of its turns, so its result can be at the end of a long
// chain. Each pass makes the cells on it skip their successors, or all who share that result would
// pay for the whole chain.
pub inline fn Memory.fetch(edit self, word: Word) -> Fetched {
  var at = word, previous: Address? = none
  while at.meaning() is :pointer(address) {
    cell = @read(address)
    if not cell.is_forward() { return :application(address, cell) }
    if previous is some(skipping) { @write(skipping, cell) }
    previous = address
    at = cell.argument
  }

  :atom(at)
}

// Frees every cell that the root doesn't lead to, and every forwarding cell. Returns the new root.
// Any other pointer that the caller holds may now lead to a free cell.
pub fn Memory.collect(edit self, root: Word) -> Word {
  @marks.fill(0)
  @used = 0
  @groups_opened = 0
  @free_in_group = 0

  var pending = List<(Address, Cell)>()
  new_root = @keep(root, edit pending)
  while pending.pop() is some((address, cell)) {
    function = @keep(cell.function, edit pending)
    argument = @keep(cell.argument, edit pending)
    direct = Cell { function, argument }
    if direct != cell { @write(address, direct) }
  }

  new_root
}

// Marks the cell that a word leads to, and returns a word that leads straight there.
inline fn Memory.keep(edit self, word: Word, edit pending: List<(Address, Cell)>) -> Word {
  if word.meaning() is :pointer(address) and @is_marked(address) { return word }
  fetched = @fetch(word)
  if fetched is :application(address, cell) and not @is_marked(address) {
    @set_mark(address)
    @used += 1
    pending.push((address, cell))
  }

  fetched.word()
}

inline fn Memory.is_marked(self, address: Address) -> Bool {
  (@marks[address / 64] >> (address % 64)) & 1 == 1
}

inline fn Memory.set_mark(edit self, address: Address) {
  @marks[address / 64] |= u64(1) << (address % 64)
}

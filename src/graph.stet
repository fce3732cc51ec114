// A program at rest: what the compiler makes, what an image holds, and what a stopped run leaves.
import ./word { Address, Cell, Word, max_cells }

pub data Graph { root: Word, cells: List<Cell> }
  where cells.size <= max_cells,
    fits_in(root, cells.size),
    every cell in cells {
      fits_in(cell.function, cells.size) and fits_in(cell.argument, cells.size)
    }

// Whether a graph of this many cells may hold the word. Only a running machine has forwarding
// cells.
pub fn fits_in(word: Word, cell_count: Int) -> Bool {
  match word.meaning() {
    :pointer(address) => address < cell_count
    :number(_) | :operator(_) | :truth(_) => true
    :forward => false
  }
}

// Copies the cells that the root leads to, breadth first. Graphs of the same shape come out equal,
// wherever their cells were.
pub fn Graph.reachable(root: Word, cells: [Cell]) -> Graph {
  var copier = Copier { new_addresses: List.filled(cells.size, none) }
  new_root = copier.move(root, cells)
  var at = 0
  while at < copier.copies.size {
    function = copier.move(copier.copies[at].function, cells)
    argument = copier.move(copier.copies[at].argument, cells)
    copier.copies[at] = Cell { function, argument }
    at += 1
  }

  Graph { root: new_root, cells: take copier.copies }
}

type Copier { new_addresses: List<u32?>, copies: List<Cell> = [] }

// Returns the word as it is in the copy. A cell that's new to the copy still has its old pointers.
fn Copier.move(edit self, word: Word, cells: [Cell]) -> Word {
  :pointer(address) = word.meaning() else return word
  if @new_addresses[address] is some(moved) { return Word.of(:pointer(Address(moved))) }
  moved = @copies.size
  @new_addresses[address] = u32(moved)
  @copies.push(cells[address])
  Word.of(:pointer(moved))
}

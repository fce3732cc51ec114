// A program at rest: what the compiler makes, what an image holds, and what a stopped run leaves.
part proofs/graph

import ./model { Slot, count_used }
import ./resuming { Copying, is_copy, origin_of }
import ./rules { State }
import ./word { Address, Cell, Meaning, Word, max_cells }

pub data Graph { root: Word, cells: List<Cell> }
  where cells.size <= max_cells,
    fits_in(root, cells.size),
    every cell in cells {
      fits_in(cell.function, cells.size) and fits_in(cell.argument, cells.size)
    }

// Whether a graph of this many cells may hold the word. Only a running machine has forwarding
// cells.
pub fn fits_in(word: Word, cell_count: Int) -> Bool {
  match word.meaning() {
    :pointer(address) => address < cell_count
    :number(_) | :operator(_) | :truth(_) | :empty => true
    :forward => false
  }
}

// The graph at the bottom of a pool that's otherwise free.
pub spec fn Graph.in_pool(self, pool_size: Int) -> State {
  State { root: @root.meaning(), slots: loaded_slots(@cells, pool_size) }
}

pub spec fn loaded_slots(loaded: [Cell], pool_size: Int) -> [Slot] {
  claim result.size == max(pool_size, 0) and count_used(result) == min(loaded.size, result.size)
  claim every address, slot in result { slot == loaded_slot(loaded, address) }

  if pool_size <= 0 { return [] }
  loaded_slots(loaded, pool_size - 1) + [loaded_slot(loaded, pool_size - 1)]
}

spec fn loaded_slot(loaded: [Cell], address: Int) -> Slot {
  if not 0 <= address < loaded.size { return :free }
  :node(loaded[address].function.meaning(), loaded[address].argument.meaning())
}

// Loading the graph into any pool that has room gives a copy of the state.
pub spec fn Graph.resumes(self, state: State) -> Bool {
  opaque

  every pool_size in @cells.size..=max_cells { is_copy(@in_pool(pool_size), state) }
}

// A graph starts out the same in any two pools.
pub proof fn loading_makes_copies(graph: Graph, pool_size: Int, other_size: Int) {
  require graph.cells.size <= pool_size <= max_cells, graph.cells.size <= other_size
  claim is_copy(graph.in_pool(pool_size), graph.in_pool(other_size))

  state = graph.in_pool(pool_size)
  resuming.shared_part_is_copy(state, graph.in_pool(other_size), state.slots)
}

// Copies the cells that the root leads to, breadth first. Graphs of the same shape come out equal,
// wherever their cells were.
pub fn Graph.reachable(root: Word, cells: [Cell]) -> Graph {
  claim result.resumes(State { root: root.meaning(), slots: loaded_slots(cells, cells.size) })

  var copier = Copier { new_addresses: List.filled(cells.size, none) }
  new_root = copier.move(root, cells)
  var at = 0
  while at < copier.copies.size {
    invariant copier.is_copying(cells, at)
      and origin_of(copier.origins, new_root.meaning()) == root.meaning()

    function = copier.move(copier.copies[at].function, cells)
    argument = copier.move(copier.copies[at].argument, cells)
    copier.copies[at] = Cell { function, argument }
    at += 1
  }

  spec copied = copier
  graph = Graph { root: new_root, cells: take copier.copies }
  proof copier_is_done(copied, graph, root, cells)
  graph
}

type Copier {
  new_addresses: List<u32?>,
  copies: List<Cell> = [],
  origins: ProofOnly<List<Address?>> = proof_only([]),
}

// Returns the word as it is in the copy. A cell that's new to the copy still has its old pointers.
fn Copier.move(edit self, word: Word, cells: [Cell]) -> Word {
  claim every done in 0..=old @copies.size {
    if (old self).is_copying(cells, done) {
      @is_copying(cells, done) and origin_of(@origins, result.meaning()) == word.meaning()
    }
  }

  claim (old @origins).is_prefix_of(@origins)

  :pointer(address) = word.meaning() else return word
  if @new_addresses[address] is some(moved) { return Word.of(:pointer(Address(moved))) }
  moved = @copies.size
  @new_addresses[address] = u32(moved)
  @copies.push(cells[address])
  @origins = proof_only(@origins + [address])
  Word.of(:pointer(moved))
}

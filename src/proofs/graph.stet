// Why `Graph.reachable` makes a copy.
part of graph

// The first `done` copies have their new pointers, and the rest still have their old ones.
spec fn Copier.is_copying(self, cells: [Cell], done: Int) -> Bool {
  0 <= done <= @copies.size
    and @origins.size == @copies.size
    and @new_addresses.size == cells.size
    and (every address, moved in @new_addresses {
      if moved is some(to) {
        to < @origins.size and @origins[to] is some(from) and from == address
      }
    })
    and every at, origin in @origins {
      origin is some(from)
        and from < cells.size
        and @new_addresses[from] is some(to)
        and to == at
        and if at < done {
          is_moved(@origins, @copies[at], cells[from])
        } else {
          @copies[at] == cells[from]
        }
    }
}

spec fn is_moved(origins: [Address?], cell: Cell, original: Cell) -> Bool {
  origin_of(origins, cell.function.meaning()) == original.function.meaning()
    and origin_of(origins, cell.argument.meaning()) == original.argument.meaning()
}

proof fn copier_is_done(copier: Copier, graph: Graph, root: Word, cells: [Cell]) {
  spec original = State { root: root.meaning(), slots: loaded_slots(cells, cells.size) }

  require copier.is_copying(cells, graph.cells.size), graph.cells == copier.copies
  require origin_of(copier.origins, graph.root.meaning()) == root.meaning()

  claim graph.resumes(original)

  prove every pool_size in graph.cells.size..=max_cells {
    is_copy(graph.in_pool(pool_size), original)
  } by {
    unused = range_list(graph.cells.size, pool_size).map(_ => no_origin())
    resuming.copied_by(graph.in_pool(pool_size), original, Copying {
      origins: copier.origins + unused,
    })
  }
}

spec fn no_origin() -> Address? { none }

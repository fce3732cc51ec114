import ./graph { Graph }
import ./helpers { Sample }

fn pointer(address: Address) -> Word { Word.of(:pointer(address)) }
fn number(value: Int) -> Word { Word.of(:number(value)) }
fn filler() -> Cell { Cell { function: number(-1), argument: number(-1) } }

test "every cell of a pool is handed out once, and none beyond it" {
  pool_size = each(1, 63, 64, 65, 128, 130)
  var memory = Memory([filler()], pool_size)
  for address in 1..pool_size { expect memory.allocate(filler()) == pointer(address) }
  expect memory.free() == 0 and memory.cycles == pool_size - 1
}

test "a collection frees just the garbage, which can then be overwritten" (
  sample: Sample,
  start: u8,
) {
  graph = sample.graph()
  root = pointer(Int(start) % graph.cells.size)
  live = Graph.reachable(root, graph.cells)

  var memory = Memory(graph.cells, 70)
  expect memory.collect(root) == root
  expect memory.used == live.cells.size and memory.cycles == live.cells.size
  while memory.free() > 0 { _ = memory.allocate(filler()) }
  expect Graph.reachable(root, memory.cells) == live
}

test "a collection bypasses forwarding cells, and frees them" {
  var memory = Memory(List.filled(4, filler()), 4)
  memory.overwrite(1, Cell { function: pointer(2), argument: pointer(0) })
  memory.forward(0, pointer(1))
  memory.forward(2, pointer(3))
  memory.forward(3, number(7))
  expect memory.collect(pointer(0)) == pointer(1) and memory.free() == 3
  expect memory.cells[1] == Cell { function: number(7), argument: pointer(1) }
}

test "a long chain of forwarding cells gets shorter with use" {
  var memory = Memory(List.filled(1000, filler()), 1000)
  for at in 0..1000 {
    memory.forward(at, if at < 999 { pointer(at + 1) } else { number(7) })
  }

  setup_cycles = memory.cycles
  for _ in 0..1000 { expect memory.fetch(pointer(0)) == :atom(number(7)) }
  expect memory.cycles - setup_cycles < 5000
}

import ./helpers { Sample, graph_of }
import ./notation

test "a copy keeps sharing and cycles, and leaves garbage behind" {
  graph = graph_of("* #2 #2 where #1 = K #2; #2 = + 1 #2")
  expect graph.cells.size == 4
  expect notation.expression(graph.root, graph.cells) == "* #2 #2 where #2 = + 1 #2"
}

test "copying a copy changes nothing" (sample: Sample) {
  graph = sample.graph()
  expect Graph.reachable(graph.root, graph.cells) == graph
}

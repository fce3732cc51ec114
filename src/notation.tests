import ./graph { Graph }
import ./helpers { Sample, graph_of }

fn text_of(graph: Graph) -> Text { expression(graph.root, graph.cells) }

test "only an argument that's an application has brackets" {
  text =
    each("7", "true", "S K K", "- (- 1 -2) (if false 3 4)", "#0 where #0 = K #0", ": 1 (: 2 [])")
  expect text_of(graph_of(text)) == text
}

test "forwarding cells aren't shown" {
  cells = [
    Cell { function: Word.of(:operator(:k)), argument: Word.of(:pointer(1)) },
    Cell.forward_to(Word.of(:number(9))),
  ]
  expect expression(Word.of(:pointer(0)), cells) == "K 9"
}

test "what's written reads back as the same graph" (sample: Sample) {
  expect graph_of(text_of(sample.graph())) == sample.graph()
}

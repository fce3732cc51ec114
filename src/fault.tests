import ./helpers { graph_of }

fn shown(text: Str) -> Text {
  graph = graph_of(text)
  operand_in(Memory(graph.cells, 10), graph.root).text()
}

test shown {
  "-7"                    => "-7"
  "false"                 => "false"
  "[]"                    => "[]"
  ": (/ 1 0) 2"           => "(a list)"
  "#0 where #0 = : #0 #0" => "(a list)"
  "head"                  => "(a function)"
  ": 1"                   => "(a function)"
  "if 1 (/ 1 0)"          => "(a function)"
  "I 1"                   => "_"
  "+ 1 2"                 => "_"
  "S K K 1"               => "_"
  "1 2"                   => "_"
  ": 1 [] 2"              => "_"
  "#0 where #0 = #0 1"    => "_"
}

test "an operand is found past forwarding cells" {
  graph = graph_of("I (I :) 1 []")
  var memory = Memory(graph.cells, 4)
  memory.forward(2, Word.of(:pointer(3)))
  expect operand_in(memory, graph.root) == :unevaluated
  memory.forward(3, Word.of(:operator(:pair)))
  expect operand_in(memory, graph.root) == :list
}

test "an operation is its operator, if it has one, and then its operands" {
  expect Operation.unary(:choose, :number(5)).text() == "if 5"
  expect Operation.binary(:subtract, :number(-1), :truth(true)).text() == "- -1 true"
  expect Operation.application(:list, :unevaluated).text() == "(a list) _"
}

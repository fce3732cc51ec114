import ./helpers { Sample, graph_of }

fn load(text: Str, pool_size: PoolSize = 100) -> Machine { Machine(graph_of(text), pool_size) }

fn Machine.run_quietly(edit self, rewrite_limit: Int = 1000) -> Outcome {
  @run(rewrite_limit, 50, (_, _) => {})
}

fn outcome_of(text: Str) -> Outcome {
  var machine = load(text)
  machine.run_quietly()
}

fn after_one_rewrite(text: Str) -> Text {
  var machine = load(text)
  _ = machine.run_quietly(1)
  var writer = notation.Writer()
  machine.expression(edit writer)
}

test after_one_rewrite {
  "S + - 3"              => "+ 3 (- 3)"
  "K 1 2"                => "1"
  "I 1"                  => "1"
  "B + - 3"              => "+ (- 3)"
  "C - 1 3"              => "- 3 1"
  "W + 3"                => "+ 3 3"
  "Y +"                  => "#0 where #0 = + #0"
  "if true 1 2"          => "1"
  "if false 1 2"         => "2"
  "- (+ 1 2) (+ 3 4)"    => "- 3 (+ 3 4)"
  "K I 1 2"              => "I 2"
  "head (: (I 1) (I 2))" => "I 1"
  "tail (: (I 1) (I 2))" => "I 2"
  "null (: (I 1) (I 2))" => "false"
  "null []"              => "true"
  "head (I (: 1 2))"     => "head (: 1 2)"
}

test outcome_of {
  "7"               => :answer([:number(7)])
  "< 1 2"           => :answer([:truth(true)])
  "+ (/ 1 0)"       => :answer([:function])
  "W W W"           => :rewrite_limit
  ": (/ 1 0)"       => :answer([:function])
  "head (: I []) 7" => :answer([:number(7)])
}

fn fault_of(text: Str) -> Text {
  :fault(failure) = outcome_of(text) else return "no fault"
  shown = failure.operation else return failure.fault.name
  "{failure.fault.name}: {shown.text()}"
}

test fault_of {
  "+ 1 (/ 1 0)"                 => "division_by_zero: / 1 0"
  "+ true (/ 1 0)"              => "not_a_number: + true _"
  "+ 1 (K 2)"                   => "not_a_number: + 1 (a function)"
  "if 1 2 3"                    => "not_a_truth: if 1"
  "if (K 1) 2 3"                => "not_a_truth: if (a function)"
  "+ 1 2 3"                     => "not_a_function: 3 3"
  "Y I"                         => "self_dependent"
  "Y (+ 1)"                     => "self_dependent"
  "#0 where #0 = #0 1"          => "self_dependent"
  "head []"                     => "empty_list: head []"
  "tail (I [])"                 => "empty_list: tail []"
  "head 1"                      => "not_a_list: head 1"
  "tail (: 1)"                  => "not_a_list: tail (a function)"
  "null (I true)"               => "not_a_list: null true"
  "+ [] 1"                      => "not_a_number: + [] 1"
  "+ 1 (: 1 [])"                => "not_a_number: + 1 (a list)"
  "if [] 1 2"                   => "not_a_truth: if []"
  "if (: 1 []) 1 2"             => "not_a_truth: if (a list)"
  "[] 1"                        => "not_a_function: [] 1"
  "head (: 1 [] 2)"             => "not_a_function: (a list) 2"
  "Y head"                      => "self_dependent"
  "#0 where #0 = tail (: 1 #0)" => "self_dependent"
  "- (S K K) (: 1 [])"          => "not_a_number: - (a function) (a list)"
  "< (: 1 []) (K 1) 3"          => "not_a_number: < (a list) (a function)"
  "* 2 (- (I 3) (I K) 4)"       => "not_a_number: - 3 (a function)"
  "#0 where #0 = + true #0"     => "not_a_number: + true _"
  "1 2 3"                       => "not_a_function: 1 2"
  "true (I 2)"                  => "not_a_function: true _"
  ": 1 2 3 4"                   => "not_a_function: (a list) 3"
}

test "cycles, counted by hand" {
  var machine = load("W * (+ 3 4)")
  expect machine.run_quietly() == :answer([:number(49)])

  // W reads 2 cells and writes 2. The walk reads 1 to reach *, and 2 to reach +, which writes 1.
  // The second operand is 1 read of that result, and * writes 1.
  expect machine.rewrites == 3 and machine.memory.cycles == 10
}

fn cycles_of(text: Str, pool_size: PoolSize = 100) -> Int {
  var machine = load(text, pool_size)
  _ = machine.run_quietly()
  machine.memory.cycles
}

// Each sum is the walk to the operator, its rewrite, and the walk from there to the answer.
test cycles_of {
  "S S K 1"          => 7  // 3 + 3 + 1
  "K 1 2"            => 3  // 2 + 1 + 0
  "I 1"              => 2  // 1 + 1 + 0
  "I (K 1)"          => 4  // 1 + 2 + 1
  "B K I 1"          => 5  // 3 + 2 + 0
  "C S 1 2"          => 6  // 3 + 2 + 1
  "W S 1"            => 5  // 2 + 2 + 1
  "Y K"              => 2  // 1 + 1 + 0
  "if true 1 (K 2)"  => 4  // 3 + 1 + 0
  "if false 1 (K 2)" => 6  // 3 + 2 + 1
  "% 7 2"            => 3  // 2 + 1 + 0
  "<= 7 2"           => 3  // 2 + 1 + 0
  "/ 7 0"            => 2  // 2 + 0 + 0
  "head (: 1 (K 2))" => 4  // 3 + 1 + 0
  "tail (: 1 (K 2))" => 6  // 3 + 2 + 1
  "null (: 1 (K 2))" => 4  // 3 + 1 + 0
  "null []"          => 2  // 1 + 1 + 0
  "head []"          => 1  // 1 + 0 + 0
}

test "a collection's cycles, counted by hand" {
  // The walk reads 3 cells, and I writes 1. W has no cell, so the collector reads all 3, and writes
  // the 1 that led to the forwarding cell. The walk starts again, and costs what `W S 1` does.
  expect cycles_of("I W S 1", 3) == 3 + 1 + 3 + 1 + 5
}

test "a shared expression is evaluated once, even when it's reached through a rule that selects it" {
  var machine = load(each("+ (K #1 0) (I #1)", "+ (if true #1 0) (I #1)") + " where #1 = * 6 7")
  expect machine.run_quietly() == :answer([:number(84)]) and machine.rewrites == 4
}

test "an item or a rest that's shared is evaluated once" {
  var machine = load(each(": #1 (: #1 []) where #1 = * 6 7", ": (: 1 #1) #1 where #1 = I (: 2 [])"))
  expect machine.run_quietly() is :answer(_) and machine.rewrites == 1
}

test "an argument that isn't needed is left alone" {
  unneeded = each("(W W W)", "(Y I)", "(/ 1 0)")
  var machine = load(each("K 1 {unneeded}", "if true 1 {unneeded}", "if false {unneeded} 1"))
  expect machine.run_quietly() == :answer([:number(1)]) and machine.rewrites == 1
}

test "a function that's in use twice on the spine doesn't depend on itself" {
  var machine = load("#1 (#1 (#1 (#1 0))) where #1 = + 1", pool_size: 5)
  expect machine.run_quietly() == :answer([:number(4)])
}

test "a rewrite that has only one of its two cells isn't begun" {
  var machine = load("S + I 4", pool_size: 4)
  expect machine.run_quietly() == :out_of_cells and machine.rewrites == 0
  graph = machine.into_graph()
  expect graph == graph_of("S + I 4")

  var resumed = Machine(graph, 5)
  expect resumed.run_quietly() == :answer([:number(8)])
}

test "a loop that keeps nothing runs for as long as it likes in a small pool" {
  var machine = load("W W W", pool_size: 3)
  expect machine.run_quietly() == :rewrite_limit and machine.rewrites == 1000
}

// Checks each line of a trace against one that's written afresh.
fn check_trace(graph: Graph, spare_cells: Int) {
  var machine = Machine(graph, graph.cells.size + spare_cells), writer = notation.Writer()
  _ = machine.run(100, 50, (rewritten, _) => {
    fresh = notation.expression(rewritten.root, rewritten.memory.cells)
    expect rewritten.expression(edit writer) == fresh
  })
}

test "what a trace remembers never changes a line, even once cells have been reused" {
  for seed in 0..5000 {
    sample = Sample { seed: u32(seed) }
    for graph in sample.graphs() { check_trace(graph, seed % 16) }
  }
}

fn shown_as_operand(text: Str) -> Text {
  graph = graph_of(text)
  operand_in(Memory(graph.cells, 10), graph.root).text()
}

test shown_as_operand {
  "-7"                    => "-7"
  "false"                 => "false"
  "[]"                    => "[]"
  ": (/ 1 0) 2"           => "(a list)"
  "#0 where #0 = : #0 #0" => "(a list)"
  "head"                  => "(a function)"
  ": 1"                   => "(a function)"
  "if 1 (/ 1 0)"          => "(a function)"
  "I 1"                   => "_"
  "+ 1 2"                 => "_"
  "S K K 1"               => "_"
  "1 2"                   => "_"
  ": 1 [] 2"              => "_"
  "#0 where #0 = #0 1"    => "_"
}

test "an operand is found past forwarding cells" {
  graph = graph_of("I (I :) 1 []")
  var memory = Memory(graph.cells, 4)
  memory.forward(2, Word.of(:pointer(3)))
  expect operand_in(memory, graph.root) == :unevaluated
  memory.forward(3, Word.of(:operator(:pair)))
  expect operand_in(memory, graph.root) == :list
}

// The compiler's back end. The machine has no variables, so this replaces each one with combinators
// that carry an argument to the places where it's used (bracket abstraction).
import ./graph { Graph }
import ./operator { Operator }
import ./word { Cell, Word }

// A variable's level is how many variables are in scope where it's bound, counting itself.
pub type Term = atom(Word) | variable(level: Int) | global(Int) | node(Int)

// `level` is that of the innermost variable in the application, or 0 if it has none.
type Node { function: Term, argument: Term, level: Int }

// A node always comes after its parts.
pub type Terms { nodes: List<Node> = [] }

// A variable, and where the nodes that may use it begin.
pub type Binder { level: Int, first_node: Int }

pub fn Terms.new() -> Terms { Terms {} }

pub fn operator_term(operator: Operator) -> Term { :atom(Word.of(:operator(operator))) }

pub fn Terms.apply(edit self, function: Term, argument: Term) -> Term {
  @nodes.push(Node { function, argument, level: max(@level_of(function), @level_of(argument)) })
  :node(@nodes.size - 1)
}

pub fn Terms.call(edit self, operator: Operator, arguments: [Term]) -> Term {
  var term = operator_term(operator)
  for argument in arguments { term = @apply(term, argument) }
  term
}

// Puts the items in front of the rest.
pub fn Terms.list(edit self, items: [Term], rest: Term) -> Term {
  var term = rest
  for item in reverse items { term = @call(:pair, [item, term]) }
  term
}

// Call this before making the terms that may use the variable.
pub fn Terms.binder(self, level: Int) -> Binder { Binder { level, first_node: @nodes.size } }

pub fn Terms.lambda(edit self, parameter: Binder, body: Term) -> Term {
  // Abstraction turns `\x -> f x` into f, but a lambda is a value already, and f may loop forever.
  function = @abstract(parameter, body)
  if @is_function(function) { function } else { @call(:b, [operator_term(:i), function]) }
}

// The value of a variable whose definition may mention itself.
pub fn Terms.recursive(edit self, variable: Binder, definition: Term) -> Term {
  if @level_of(definition) < variable.level { return definition }
  @call(:y, [@abstract(variable, definition)])
}

pub fn Terms.let_in(edit self, variable: Binder, value: Term, body: Term) -> Term {
  @apply(@abstract(variable, body), value)
}

// Returns a term without the innermost variable, which gives the body when it's applied to that
// variable. This is one pass over the nodes, so a long expression needs no deep recursion.
fn Terms.abstract(edit self, variable: Binder, body: Term) -> Term {
  if @level_of(body) < variable.level { return @call(:k, [body]) }

  var done = Map<Term, Term>()
  itself = Term.variable(variable.level)
  done[itself] = operator_term(:i)
  for at in variable.first_node..@nodes.size {
    Node { function, argument, level } = @nodes[at]
    if level != variable.level { continue }
    done[:node(at)] = match (done.get(function), done.get(argument)) {
      (none, _) if argument == itself => function
      (some(f), _) if argument == itself => @call(:w, [f])
      (some(f), some(g)) => @call(:s, [f, g])
      (none, some(g)) => @call(:b, [function, g])
      (some(f), none) => @call(:c, [f, argument])
      (none, none) => panic("a node has the level of one of its parts")
    }
  }

  done.get(body) else panic("a body is made after its binder")
}

fn Terms.level_of(self, term: Term) -> Int {
  match term {
    :variable(level) => level
    :node(at) => @nodes[at].level
    :atom(_) | :global(_) => 0
  }
}

// Whether the term is an operator that's short of arguments.
fn Terms.is_function(self, term: Term) -> Bool {
  var head = term, arguments = 0
  while head is :node(at) {
    head = @nodes[at].function
    arguments += 1
  }

  head is :atom(word) and word.meaning() is :operator(operator) and arguments < operator.arity
}

// Makes the graph for one of the globals. Each use of a global points to its one definition, so
// recursion becomes a cycle, and a constant is evaluated once.
pub fn Terms.link(take self, definitions: [Term], root: Int) -> Graph {
  // A global that's just another's name gets a cell of its own, since such names may form a ring.
  globals = definitions.map(term => if term is :global(_) { @call(:i, [term]) } else { term })

  // The nodes that still have variables were replaced by abstraction, so nothing leads to them.
  unused = Cell { function: Word.of(:number(0)), argument: Word.of(:number(0)) }
  cells = @nodes.map(node => {
    if node.level > 0 { return unused }
    Cell { function: word_for(node.function, globals), argument: word_for(node.argument, globals) }
  })

  Graph.reachable(word_for(:global(root), globals), cells)
}

fn word_for(term: Term, globals: [Term]) -> Word {
  match term {
    :atom(word) => word
    :node(at) => Word.of(:pointer(at))
    :global(index) => word_for(globals[index], globals)
    :variable(_) => panic("a definition has no free variables")
  }
}

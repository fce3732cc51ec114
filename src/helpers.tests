// What the tests of the machine share. They make a graph from its notation, or at random.
import random
import ./graph { Graph }
import ./operator { Operator }
import ./word { Cell, Word }

const max_labels = 64

// Reads the notation that notation.stet writes.
pub fn graph_of(text: Str) -> Graph {
  zero = Word.of(:number(0))
  var cells = List.filled(max_labels, Cell { function: zero, argument: zero })
  (main, definitions) = text.cut_text(" where ")
  root = read_term(main, edit cells)
  if definitions is some(listed) {
    for definition in listed.split_text("; ") {
      (label, some(body)) = definition.cut_text(" = ") else panic("a definition has a body")
      term = read_term(body, edit cells)
      cells[address_of(read_word(label))] = cells[address_of(term)]
    }
  }

  Graph.reachable(root, cells)
}

fn read_term(text: Str, edit cells: List<Cell>) -> Word {
  var open: List<Word?> = [none]
  for token in text.replace("(", "( ").replace(")", " )").words() {
    if token == "(" {
      open.push(none)
      continue
    }

    argument = if token == ")" { pop_term(edit open) } else { read_word(token) }
    if open[open.size - 1] is some(function) {
      cells.push(Cell { function, argument })
      open[open.size - 1] = Word.of(:pointer(cells.size - 1))
    } else {
      open[open.size - 1] = argument
    }
  }

  pop_term(edit open)
}

fn pop_term(edit open: List<Word?>) -> Word { open.remove(open.size - 1) else panic("it's empty") }

fn read_word(token: Str) -> Word {
  if token.to_int() is some(number) { return Word.of(:number(number)) }
  if token.strip_prefix("#")?.to_int() is some(label) { return Word.of(:pointer(label)) }
  if token is "true" | "false" { return Word.of(:truth(token == "true")) }
  if token == "[]" { return Word.of(:empty) }
  Word.of(:operator(Operator.from_symbol(token) else panic("no such word")))
}

fn address_of(word: Word) -> Int {
  :pointer(address) = word.meaning() else panic("it isn't an application")
  address
}

// A graph of up to 24 cells that's wired at random, so it often has sharing, cycles and faults.
pub data Sample { seed: u32 }

pub fn Sample.graph(self) -> Graph {
  var rng = random.new(@seed)
  count = 1 + rng.below(24)
  var cells = List<Cell>()
  for at in 0..count {
    function = if at + 1 < count and rng.below(3) > 0 {
      Word.of(:pointer(at + 1))
    } else {
      any_operator(edit rng)
    }

    argument = match rng.below(10) {
      0..=3 => Word.of(:pointer(rng.below(count)))
      4..=6 => any_operator(edit rng)
      7..=8 => Word.of(:number(rng.below(4)))
      else => Word.of(:truth(rng.below(2) == 0))
    }

    cells.push(Cell { function, argument })
  }

  Graph.reachable(Word.of(:pointer(0)), cells)
}

// Favors the combinators, with which a run goes on for longer.
fn any_operator(edit rng: random.Rng) -> Word {
  choices = if rng.below(4) == 0 { Operator.all.size } else { Int(Operator.choose) + 2 }
  Word.of(:operator(Operator.all[rng.below(choices)]))
}

// A graph of up to 12 calls, most of which make a list or take one apart. An argument is usually a
// later call, but may be any.
pub fn Sample.list_graph(self) -> Graph {
  var rng = random.new(@seed)
  count = 1 + rng.below(12)
  empty = Word.of(:empty)
  var cells = List.filled(count, Cell { function: empty, argument: empty })
  for at in 0..count {
    operator: Operator = match rng.below(8) {
      0..=3 => :pair
      4..=5 => Operator.all[Int(Operator.head) + rng.below(3)]
      6 => Operator.all[rng.below(Int(Operator.choose))]
      else => Operator.all[rng.below(Operator.all.size)]
    }

    var function = Word.of(:operator(operator))
    for position in 1..=operator.arity {
      is_applied = operator is :y or operator.new_cells > 0 and position < operator.arity
      argument = match rng.below(10) {
        0..=5 if is_applied => Word.of(:operator(if position == 1 { :pair } else { :i }))
        0..=6 if at + 1 < count => Word.of(:pointer(at + 1 + rng.below(min(count - at - 1, 3))))
        7 => Word.of(:pointer(rng.below(count)))
        8 => Word.of(:number(rng.below(4)))
        else => empty
      }

      cells.push(Cell { function, argument })
      function = Word.of(:pointer(cells.size - 1))
    }

    cells[at] = cells[cells.size - 1]
  }

  Graph.reachable(Word.of(:pointer(0)), cells)
}

pub fn Sample.graphs(self) -> List<Graph> { [@graph(), @list_graph()] }

// The plain models use this, so that they don't share a slip in the operator's own method. The
// codes are README.md's.
pub fn takes_numbers(operator: Operator) -> Bool { 8 <= Int(operator) <= 18 }

// Writes a graph for people to read. A cell that's shared is written once, and named by its
// address:
//
//   * #2 #2 where #2 = + 3 4
import ./word { Address, Cell, Word }

pub fn word_text(word: Word) -> Text {
  match word.meaning() {
    :pointer(address) => "#{address}"
    :number(number) => "{number}"
    :operator(operator) => operator.symbol
    :truth(truth) => "{truth}"
    :forward => "forward"
    :empty => "[]"
  }
}

// A cell's address, its two words in hex, and what they mean.
pub fn cell_line(address: Address, cell: Cell) -> Text {
  label = "#{address}".pad_start(6)
  bits = "{u64.wrap(cell.function.bits).hex(16)} {u64.wrap(cell.argument.bits).hex(16)}"
  "{label}  {bits}  {word_text(cell.function)} {word_text(cell.argument)}"
}

pub fn expression(root: Word, cells: [Cell]) -> Text {
  var writer = Writer()
  writer.expression(root, cells, collections: 0)
}

// Writes one machine's graph again and again as it runs. A loop adds to its chain of forwarding
// cells at every turn, so this remembers how far it has followed each chain. It can't shorten them
// in the pool, since that would change the run's memory cycles.
pub type Writer { chain_ends: Map<Address, Word> = Map(), collections: Int = 0 }

pub fn Writer.new() -> Writer { Writer {} }

// `collections` is how many the machine has made. Each frees the forwarding cells for other uses.
pub fn Writer.expression(edit self, root: Word, cells: [Cell], collections: Int) -> Text {
  if collections != @collections { self = Writer { collections } }

  uses = @count_uses(root, cells)
  var text = "", separator = " where "
  @add_term(edit text, [:function(root)], cells, uses)
  for address, count in uses {
    if count == 1 { continue }
    text.add("{separator}#{address} = ")
    separator = "; "
    cell = cells[address]
    @add_term(edit text, [:argument(cell.argument), :function(cell.function)], cells, uses)
  }

  text
}

// Counts the pointers to each cell that the root leads to.
fn Writer.count_uses(edit self, root: Word, cells: [Cell]) -> Map<Address, Int> {
  var uses = Map<Address, Int>(), pending: List<Word> = [root]
  while pending.pop() is some(word) {
    :pointer(address) = @past_forwards(word, cells).meaning() else continue
    if not uses.has(address) {
      pending.extend([cells[address].argument, cells[address].function])
    }

    uses.increment(address)
  }

  uses
}

type Pending = function(Word) | argument(Word) | closing_bracket

// Writes what's pending, last first. It keeps its own stack, since a graph can be as deep as the
// pool.
fn Writer.add_term(
  edit self,
  edit text: Text,
  take pending: List<Pending>,
  cells: [Cell],
  uses: Map<Address, Int>,
) {
  while pending.pop() is some(next) {
    word = match next {
      :function(word) | :argument(word) => @past_forwards(word, cells)
      :closing_bracket => {
        text.add(")")
        continue
      }
    }

    if next is :argument(_) { text.add(" ") }
    if word.meaning() is :pointer(address) and uses.get(address) == 1 {
      if next is :argument(_) {
        text.add("(")
        pending.push(:closing_bracket)
      }

      pending.extend([:argument(cells[address].argument), :function(cells[address].function)])
    } else {
      text.add(word_text(word))
    }
  }
}

fn Writer.past_forwards(edit self, word: Word, cells: [Cell]) -> Word {
  :pointer(first) = word.meaning() else return word
  if not cells[first].is_forward() { return word }

  edit end = @chain_ends.get_or_insert(first, word)
  while end.meaning() is :pointer(address) and cells[address].is_forward() {
    end = cells[address].argument
  }

  end
}

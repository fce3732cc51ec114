// An answer, as the pieces that it's printed in. The machine evaluates one part of the graph for
// each piece, in this order, so a list is evaluated only as far as it's shown.
import ./arithmetic { Fault }
import ./memory { term_for }
import ./model { Slot }
import ./rules { is_function, pair_at }
import ./word { Meaning, Number, Word }

pub type ItemLimit = Int where 1 <= it <= 1_000_000

// The two parts of a `:`, which needn't have been evaluated.
pub data Pair { item: Word, rest: Word }

// A function is an operator that doesn't have all of its arguments.
pub type Value = number(Number) | truth(Bool) | function | empty | pair(Pair)

pub spec fn has_value(slots: [Slot], term: Meaning, value: Value) -> Bool {
  match value {
    :number(number) => term == :number(number)
    :truth(truth) => term == :truth(truth)
    :function => is_function(slots, term)
    :empty => term is :empty
    :pair(pair) => pair_at(slots, term) == (term_for(slots, pair.item), term_for(slots, pair.rest))
  }
}

// A list starts with `open`, unless it's `empty`. Its rest is then a `comma` or a `close`.
pub type Piece = number(Number) | truth(Bool) | function | empty | open | comma | close

pub data Reader {
  pieces: List<Piece> = [],
  // These are the items and rests still to look at, with the next one last.
  parts: List<Word> = [],
  items: Int = 0,
}

// Takes the value of the root, and after that of each part that it has asked for. Returns the part
// that it needs next, or none once the answer is complete.
pub fn Reader.add(edit self, value: Value, item_limit: ItemLimit) -> Word? fails Fault {
  is_item = @pieces.last() is some(:open | :comma)
  piece = if is_item or @pieces.is_empty() { first_piece(value) } else { rest_piece(value) }
  @pieces.push(piece)
  @items += Int(is_item)
  _ = @parts.pop()
  if value is :pair(pair) { @parts.extend([pair.rest, pair.item]) }
  if @items < item_limit { @parts.last() } else { none }
}

fn first_piece(value: Value) -> Piece {
  match value {
    :number(number) => :number(number)
    :truth(truth) => :truth(truth)
    :function => :function
    :empty => :empty
    :pair(_) => :open
  }
}

fn rest_piece(value: Value) -> Piece fails Fault {
  match value {
    :pair(_) => :comma
    :empty => :close
    :number(_) | :truth(_) | :function => fail Fault.not_a_list
  }
}

// Each list that's still open at the end was cut short, and ends in `...`.
pub fn text(pieces: [Piece]) -> Text {
  var line = ""
  for piece in pieces { line.add(piece_text(piece)) }

  still_open = pieces.count(piece => piece is :open) - pieces.count(piece => piece is :close)
  for _ in 0..still_open {
    line.add(if line.ends_with("[") { "...]" } else { ", ...]" })
  }

  line
}

fn piece_text(piece: Piece) -> Text {
  match piece {
    :number(number) => "{number}"
    :truth(truth) => "{truth}"
    :function => "a function"
    :empty => "[]"
    :open => "["
    :comma => ", "
    :close => "]"
  }
}

// An answer, as the pieces that it's printed in. The machine evaluates one part of the graph for
// each piece, in this order, so a list is evaluated only as far as it's shown.
part proofs/answer

import ./fault { Fault }
import ./memory { term_for }
import ./model { Distance, Slot }
import ./printing { Printing, are_live, has_answer, has_bad_rest, is_due, printed }
import ./rules { Advance, Rewrite, State, is_function, pair_at }
import ./word { Meaning, Number, Word }

pub type ItemLimit = Int where 1 <= it <= 1_000_000

// The two parts of a `:`, which needn't have been evaluated.
pub data Pair { item: Word, rest: Word }

// A function is an operator that doesn't have all of its arguments.
pub type Value = number(Number) | truth(Bool) | function | empty | pair(Pair)

pub spec fn has_value(slots: [Slot], term: Meaning, value: Value) -> Bool {
  match value {
    :number(number) => term == :number(number)
    :truth(truth) => term == :truth(truth)
    :function => is_function(slots, term)
    :empty => term is :empty
    :pair(pair) => pair_at(slots, term) == (term_for(slots, pair.item), term_for(slots, pair.rest))
  }
}

// A list starts with `open`, unless it's `empty`. Its rest is then a `comma` or a `close`.
pub type Piece = number(Number) | truth(Bool) | function | empty | open | comma | close

pub data Reader {
  pieces: List<Piece> = [],
  // These are the items and rests still to look at, with the next one last.
  parts: List<Word> = [],
  items: Int = 0,
}

pub spec fn terms_for(slots: [Slot], words: [Word]) -> [Meaning] {
  words.map(word => term_for(slots, word))
}

spec fn Reader.printing(self, slots: [Slot]) -> Printing {
  Printing { pieces: @pieces, parts: terms_for(slots, @parts) }
}

// It has just what printing this graph from its root would give, up to the goal.
pub spec fn Reader.awaits(self, state: State, item_limit: Int, goal: Meaning) -> Bool {
  opaque

  so_far = @printing(state.slots)
  printed(state, item_limit, @pieces.size) == so_far
    and @items == so_far.items()
    and so_far.due(state.root, item_limit) == goal
}

pub spec fn Reader.steps_left(self, item_limit: Int) -> Int {
  before_an_item = if @pieces.last() is some(:open | :comma) { 0 } else { 3 }
  3 * max(item_limit - @items, 0) + @parts.size + before_an_item
}

// Takes the value of the root, and after that of each part that it has asked for. Returns the part
// that it needs next, or none once the answer is complete. Only the claims use `state`, which is
// the graph, and `goal`, which is the term that has this value.
pub fn Reader.add(
  edit self,
  value: Value,
  item_limit: ItemLimit,
  state: ProofOnly<State>,
  goal: ProofOnly<Meaning>,
) -> Word? fails Fault {
  proved require @awaits(state, item_limit, goal), has_value(state.slots, goal, value)
  claim if fails fault { fault is :not_a_list and has_bad_rest(state, item_limit) }
  claim if succeeds and result is none { has_answer(state, item_limit, @pieces) }
  claim if succeeds and result is some(next) {
    @awaits(state, item_limit, term_for(state.slots, next))
      and @steps_left(item_limit) < (old self).steps_left(item_limit)
  }

  is_item = @pieces.last() is some(:open | :comma)
  piece = if is_item or @pieces.is_empty() { first_piece(value) } else { rest_piece(value) }
  @pieces.push(piece)
  @items += Int(is_item)
  _ = @parts.pop()
  if value is :pair(pair) { @parts.extend([pair.rest, pair.item]) }
  prove (old self).printing(state.slots).after(state.slots, goal) == @printing(state.slots)
  if @items < item_limit { @parts.last() } else { none }
}

fn first_piece(value: Value) -> Piece {
  match value {
    :number(number) => :number(number)
    :truth(truth) => :truth(truth)
    :function => :function
    :empty => :empty
    :pair(_) => :open
  }
}

fn rest_piece(value: Value) -> Piece fails Fault {
  match value {
    :pair(_) => :comma
    :empty => :close
    :number(_) | :truth(_) | :function => fail Fault.not_a_list
  }
}

// Each list that's still open at the end was cut short, and ends in `...`.
pub fn text(pieces: [Piece]) -> Text {
  var line = ""
  for piece in pieces { line.add(piece_text(piece)) }

  still_open = pieces.count(piece => piece is :open) - pieces.count(piece => piece is :close)
  for _ in 0..still_open {
    line.add(if line.ends_with("[") { "...]" } else { ", ...]" })
  }

  line
}

fn piece_text(piece: Piece) -> Text {
  match piece {
    :number(number) => "{number}"
    :truth(truth) => "{truth}"
    :function => "a function"
    :empty => "[]"
    :open => "["
    :comma => ", "
    :close => "]"
  }
}

// Which terms an answer needs the values of, in what order, and what it shows of each. None of this
// is compiled.
part proofs/printing

import ./answer { Piece }
import ./model { Distance, Slot, is_closed, is_live, is_term, redirect, redirect_slot, resolve }
import ./rules { Rewrite, State, is_function, is_list, is_pair, is_value, pair_at, redex_at }
import ./word { Address, Meaning }

// What's been printed, and the items and rests that are still to come, with the next one last.
pub spec data Printing { pieces: List<Piece>, parts: List<Meaning> }

// Each value that's shown is an item, except the answer itself.
pub spec fn Printing.items(self) -> Int {
  if @pieces.size == 0 { 0 } else { @pieces.count(piece => piece is not :comma | :close) - 1 }
}

// The term whose value is needed next. That's none at the end, and after the last item allowed.
pub spec fn Printing.due(self, root: Meaning, item_limit: Int) -> Meaning? {
  if @pieces.size == 0 { root } else if @items() < item_limit { @parts.last() } else { none }
}

spec fn Printing.is_at_rest(self) -> Bool {
  @pieces.last() is some(:number(_) | :truth(_) | :function | :empty | :close)
}

// This is none if the term isn't a value yet, or is a rest that isn't a list.
pub spec fn Printing.after(self, slots: [Slot], term: Meaning) -> Printing? {
  piece = try @piece_for(slots, term)
  later = @parts[..max(@parts.size - 1, 0)]
  parts = if pair_at(slots, term) is some((item, rest)) { later + [rest, item] } else { later }
  Printing { pieces: @pieces + [piece], parts }
}

spec fn Printing.piece_for(self, slots: [Slot], term: Meaning) -> Piece? {
  match (@is_at_rest(), term) {
    (true, :empty) => Piece.close
    (true, _) if is_pair(slots, term) => Piece.comma
    (false, :number(number)) => Piece.number(number)
    (false, :truth(truth)) => Piece.truth(truth)
    (false, :empty) => Piece.empty
    (false, _) if is_pair(slots, term) => Piece.open
    (false, _) if is_function(slots, term) => Piece.function
    else => none
  }
}

// The first `count` pieces of the answer, if the graph gives that many without a rewrite.
pub spec fn printed(state: State, item_limit: Int, count: Int) -> Printing? {
  claim if result is some(so_far) { so_far.items() <= max(item_limit, 0) }

  if count <= 0 { return Printing { pieces: [], parts: [] } }
  earlier = try printed(state, item_limit, count - 1)
  earlier.after(state.slots, try earlier.due(state.root, item_limit))
}

pub spec fn due_at(state: State, item_limit: Int, count: Int) -> Meaning? {
  so_far = try printed(state, item_limit, count)
  so_far.due(state.root, item_limit)
}

// Printing comes to this term, with everything before it already evaluated.
pub spec fn is_due(state: State, item_limit: Int, goal: Meaning) -> Bool {
  opaque

  any count: Distance { due_at(state, item_limit, count.steps) == goal }
}

pub spec fn has_answer(state: State, item_limit: Int, pieces: [Piece]) -> Bool {
  opaque

  printed(state, item_limit, pieces.size) is some(whole)
    and whole.pieces == pieces
    and whole.due(state.root, item_limit) is none
}

// Printing comes to a rest that's a value, but isn't a list.
pub spec fn has_bad_rest(state: State, item_limit: Int) -> Bool {
  opaque

  any count: Distance { is_bad_rest_at(state, item_limit, count.steps) }
}

pub spec fn is_bad_rest_at(state: State, item_limit: Int, count: Int) -> Bool {
  printed(state, item_limit, count) is some(so_far)
    and so_far.is_at_rest()
    and so_far.due(state.root, item_limit) is some(rest)
    and is_value(state.slots, rest)
    and not is_list(state.slots, rest)
}

// A graph that has its answer has no other, and nothing more in it is ever evaluated.
pub proof fn answer_is_final(
  state: State,
  item_limit: Int,
  pieces: [Piece],
  other: [Piece],
  after: State,
) {
  require has_answer(state, item_limit, pieces)
  claim if has_answer(state, item_limit, other) { other == pieces }
  claim not state.advances_to(after, item_limit)

  printing_ends(state, item_limit, pieces.size + 1, other.size)
  printing_ends(state, item_limit, other.size + 1, pieces.size)
  prove every count: Distance {
    if due_at(state, item_limit, count.steps) is some(goal) { is_value(state.slots, goal) }
  } by {
    printing_ends(state, item_limit, pieces.size + 1, count.steps)
    printing_ends(state, item_limit, max(count.steps, 0) + 1, pieces.size)
  }

  prove every advance: rules.Advance {
    if state.advances_by(advance, after, item_limit) { not is_value(state.slots, advance.goal) }
  } by {
    rules.value_needs_nothing(
      state.rooted_at(advance.goal),
      advance.rewrite.at,
      advance.rewrite.call,
    )
  }
}

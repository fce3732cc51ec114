// Why a reader keeps its place while the machine changes the graph.
part of answer

pub proof fn awaited_is_due(reader: Reader, state: State, item_limit: Int, goal: Meaning) {
  spec parts = terms_for(state.slots, reader.parts)

  require reader.awaits(state, item_limit, goal)
  require model.is_closed(state.slots), model.is_term(state.slots, state.root)

  claim is_due(state, item_limit, goal) and model.is_term(state.slots, goal)
  claim are_live(state, parts) and goal == (parts.last() else state.root)

  printing.parts_are_live(state, item_limit, reader.pieces.size)
}

pub proof fn reader_survives_collection(
  reader: Reader,
  moved: Reader,
  state: State,
  after: State,
  item_limit: Int,
  goal: Meaning,
) {
  require reader.awaits(state, item_limit, goal), state.collects_to(after)
  require model.is_closed(state.slots), model.is_term(state.slots, state.root)
  require moved.pieces == reader.pieces, moved.items == reader.items
  require terms_for(after.slots, moved.parts) == terms_for(state.slots, reader.parts)
  claim moved.awaits(after, item_limit, goal)

  printing.printing_survives_collection(state, after, item_limit, reader.pieces.size)
}

// `task` and `done` are rooted at the reader's goal, and `root` is that of the whole graph.
pub proof fn reader_survives_rewrite(
  reader: Reader,
  root: Word,
  task: State,
  done: State,
  item_limit: Int,
) {
  spec state = task.rooted_at(term_for(task.slots, root))
  spec after = done.rooted_at(term_for(done.slots, root))
  spec survives =
    reader.awaits(after, item_limit, done.root) and state.advances_to(after, item_limit)

  require reader.awaits(state, item_limit, task.root), task.rewrites_to(done)
  require model.is_closed(state.slots), model.is_term(state.slots, state.root)

  claim survives

  awaited_is_due(reader, state, item_limit, task.root)
  prove every rewrite: Rewrite {
    if task.allows(rewrite) and task.after(rewrite) == done { survives }
  } by {
    target = model.resolve(done.slots, :pointer(rewrite.at))
    printing.rewrite_redirects(task, rewrite, done, state.root)
    printing.printing_survives_rewrite(
      state, after, rewrite.at, target, item_limit, reader.pieces.size,
    )
    prove reader.printing(done.slots) == reader.printing(task.slots).redirected(rewrite.at, target)
    rules.is_advanced_by(state, Advance { goal: task.root, rewrite }, after, item_limit)
  }
}

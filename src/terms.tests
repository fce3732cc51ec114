import ./notation

const x = Term.variable(1)
const one = Term.atom(Word.of(:number(1)))

fn text_of(take terms: Terms, definitions: [Term]) -> Text {
  graph = terms.link(definitions, 0)
  notation.expression(graph.root, graph.cells)
}

fn lambda_text(make_body: fn(edit Terms) -> Term) -> Text {
  var terms = Terms()
  parameter = terms.binder(1)
  body = make_body(edit terms)
  lambda = terms.lambda(parameter, body)
  text_of(terms, [lambda])
}

test "each way that a variable can be used has its combinator" {
  expect lambda_text((edit _terms) => x) == "I"
  expect lambda_text((edit _terms) => one) == "K 1"
  expect lambda_text((edit terms) => terms.call(:add, [one, x])) == "+ 1"
  expect lambda_text((edit terms) => terms.call(:add, [x, one])) == "C + 1"
  expect lambda_text((edit terms) => terms.call(:add, [x, x])) == "W +"
  expect lambda_text((edit terms) => terms.call(:i, [terms.apply(x, one)])) == "B I (C I 1)"
  expect lambda_text((edit terms) => terms.call(:add, [x, terms.apply(x, one)])) == "S + (C I 1)"
}

test "a lambda stays a function, whatever it passes its parameter to" {
  expect lambda_text((edit terms) => terms.apply(one, x)) == "B I 1"
  expect lambda_text((edit terms) => terms.call(:y, [operator_term(:i), x])) == "B I (Y I)"
}

test "a global is shared, and names for one another make a cycle" {
  var terms = Terms()
  product = terms.call(:multiply, [:global(1), :global(1)])
  sum = terms.call(:add, [one, one])
  expect text_of(terms, [product, sum]) == "* #2 #2 where #2 = + 1 1"
  expect text_of(Terms(), [:global(1), :global(0)]) == "#0 where #0 = I (I #0)"
}

test "an operation is its operator, if it has one, and then its operands" {
  expect Operation.unary(:choose, :number(5)).text() == "if 5"
  expect Operation.binary(:subtract, :number(-1), :truth(true)).text() == "- -1 true"
  expect Operation.application(:list, :unevaluated).text() == "(a list) _"
}

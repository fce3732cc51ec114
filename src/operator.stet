// The processor's instruction set. An operator's position in this table is its code in an image, so
// add new ones at the end.
//
// An operator is rewritten once it has `arity` arguments. The first `operands` of them have to be
// values by then, and the rest are passed on unevaluated.
pub table Operator | symbol: Str | arity: Int | operands: Int {
  s                | "S"         | 3          | 0
  k                | "K"         | 2          | 0
  i                | "I"         | 1          | 0
  b                | "B"         | 3          | 0
  c                | "C"         | 3          | 0
  w                | "W"         | 2          | 0
  y                | "Y"         | 1          | 0
  choose           | "if"        | 3          | 1
  add              | "+"         | 2          | 2
  subtract         | "-"         | 2          | 2
  multiply         | "*"         | 2          | 2
  divide           | "/"         | 2          | 2
  remainder        | "%"         | 2          | 2
  equal            | "=="        | 2          | 2
  unequal          | "!="        | 2          | 2
  less             | "<"         | 2          | 2
  at_most          | "<="        | 2          | 2
  greater          | ">"         | 2          | 2
  at_least         | ">="        | 2          | 2
}

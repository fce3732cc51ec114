// The processor's instruction set. An operator's position in this table is its code in an image, so
// add new ones at the end.
//
// An operator is rewritten once it has `arity` arguments. The first `operands` of them have to be
// values by then, and the rest are passed on unevaluated. The rewrite takes `new_cells` from the
// pool. The exception is `:`, which with both of its arguments is a value, called a pair.
pub table Operator | symbol: Str | arity: Int | operands: Int | new_cells: Int {
  s                | "S"         | 3          | 0             | 2
  k                | "K"         | 2          | 0             | 0
  i                | "I"         | 1          | 0             | 0
  b                | "B"         | 3          | 0             | 1
  c                | "C"         | 3          | 0             | 1
  w                | "W"         | 2          | 0             | 1
  y                | "Y"         | 1          | 0             | 0
  choose           | "if"        | 3          | 1             | 0
  add              | "+"         | 2          | 2             | 0
  subtract         | "-"         | 2          | 2             | 0
  multiply         | "*"         | 2          | 2             | 0
  divide           | "/"         | 2          | 2             | 0
  remainder        | "%"         | 2          | 2             | 0
  equal            | "=="        | 2          | 2             | 0
  unequal          | "!="        | 2          | 2             | 0
  less             | "<"         | 2          | 2             | 0
  at_most          | "<="        | 2          | 2             | 0
  greater          | ">"         | 2          | 2             | 0
  at_least         | ">="        | 2          | 2             | 0
  pair             | ":"         | 2          | 0             | 0
  head             | "head"      | 1          | 1             | 0
  tail             | "tail"      | 1          | 1             | 0
  null             | "null"      | 1          | 1             | 0
}

pub fn Operator.from_symbol(symbol: Str) -> Operator? {
  Operator.all.first_where(operator => operator.symbol == symbol)
}

pub inline fn Operator.takes_numbers(self) -> Bool { @operands == 2 }
pub inline fn Operator.takes_list(self) -> Bool { self is :head | :tail | :null }

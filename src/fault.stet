// The faults that stop a program for good, and the line that reports one.
import ./operator { Operator }
import ./word { Number }

must not panic

// A fault, and the operation that had it. A value that depends on itself has no operation, and nor
// has an answer's rest that isn't a list.
pub data Failure { fault: Fault, operation: Operation? = none }

pub table Fault    | message: Str {
  overflow         | "a result doesn't fit in a 62-bit number"
  division_by_zero | "division by zero"
  not_a_number     | "arithmetic or a comparison was given something that isn't a number"
  not_a_truth      | "a condition isn't true or false"
  not_a_function   | "something that isn't a function was applied to an argument"
  not_a_list       | "something that isn't a list was used as one"
  empty_list       | "an empty list has no head or tail"
  self_dependent   | "a value depends on itself"
}

pub type Operation =
  | unary(Operator, Operand)
  | binary(Operator, Operand, Operand)
  | application(applied: Operand, argument: Operand)

// `list` is any list but [].
pub type Operand = number(Number) | truth(Bool) | empty | list | function | unevaluated

// The fault of an operator that has an operand of the wrong type.
pub fn type_fault(operator: Operator) -> Fault {
  if operator is :choose {
    :not_a_truth
  } else if operator.takes_list() {
    :not_a_list
  } else {
    :not_a_number
  }
}

pub fn Failure.text(self) -> Text {
  operation = @operation else return @fault.message
  "{@fault.message}, in {operation.text()}"
}

pub fn Operation.text(self) -> Text {
  match self {
    :unary(operator, operand) => "{operator.symbol} {operand.text()}"
    :binary(operator, first, second) => "{operator.symbol} {first.text()} {second.text()}"
    :application(applied, argument) => "{applied.text()} {argument.text()}"
  }
}

pub fn Operand.text(self) -> Text {
  match self {
    :number(number) => "{number}"
    :truth(truth) => "{truth}"
    :empty => "[]"
    :list => "(a list)"
    :function => "(a function)"
    :unevaluated => "_"
  }
}

// The arithmetic unit.
import ./fault { Fault }
import ./operator { Operator }
import ./word { Number, Word }

must not panic

pub inline fn calculate(operator: Operator, a: Number, b: Number) -> Word fails Fault {
  proved require operator.takes_numbers()

  // A number is the exact result, and is refused only when there's none or it doesn't fit.
  claim if is_arithmetic(operator) {
    if b == 0 and operator is :divide | :remainder {
      fails :division_by_zero
    } else if -(1 << 61) <= exact(operator, a, b) < 1 << 61 {
      succeeds and result.meaning() is :number(number) and number == exact(operator, a, b)
    } else {
      fails :overflow
    }
  }

  claim if not is_arithmetic(operator) {
    succeeds and result.meaning() == :truth(holds(operator, a, b))
  }

  match operator {
    :add => number_word(a + b)
    :subtract => number_word(a - b)
    :multiply => number_word(a.checked_mul(b) else fail Fault.overflow)
    :divide | :remainder if b == 0 => fail Fault.division_by_zero
    :divide => number_word(a / b)
    :remainder => number_word(a % b)
    :equal => Word.of(:truth(a == b))
    :unequal => Word.of(:truth(a != b))
    :less => Word.of(:truth(a < b))
    :at_most => Word.of(:truth(a <= b))
    :greater => Word.of(:truth(a > b))
    :at_least => Word.of(:truth(a >= b))
    :s | :k | :i | :b | :c | :w | :y | :choose | :pair | :head | :tail | :null =>
      panic("this operator doesn't take numbers")
  }
}

inline fn number_word(number: Int) -> Word {
  Word.of(:number(Number.of(number) else fail Fault.overflow))
}

spec fn is_arithmetic(operator: Operator) -> Bool {
  operator is :add | :subtract | :multiply | :divide | :remainder
}

// A spec function's numbers have no limits, so these can't overflow.
spec fn exact(operator: Operator, a: Int, b: Int) -> Int {
  match operator {
    :add => a + b
    :subtract => a - b
    :multiply => a * b
    :divide if b != 0 => a / b
    :remainder if b != 0 => a - a / b * b
    else => 0
  }
}

spec fn holds(operator: Operator, a: Int, b: Int) -> Bool {
  if a < b {
    operator is :less | :at_most | :unequal
  } else if a > b {
    operator is :greater | :at_least | :unequal
  } else {
    operator is :equal | :at_most | :at_least
  }
}

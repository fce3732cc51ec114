test "the bits of each kind of word, worked by hand" {
  expect Word.of(:pointer(5)).bits == 0b101_00
  expect Word.of(:number(5)).bits == 0b101_01
  expect Word.of(:number(-1)).bits == -3
  expect Word.of(:operator(:s)).bits == 0b0_10
  expect Word.of(:operator(:at_least)).bits == 0b10010_10
  expect Word.of(:truth(false)).bits == 0b0_11
  expect Word.of(:truth(true)).bits == 0b1_11
  expect Word.of(:empty).bits == 0b11_11
}

test "bits that mean nothing are refused" {
  expect Word.from_bits(each(-4, max_cells * 4, -2, 23 * 4 + 2, -1, 4 * 4 + 3)) is none
}

// The claims take the codes from the table, so they'd all still hold if two of its rows were
// swapped, and images that were already saved would give wrong answers.
test "each operator has the code that README.md gives it" {
  for code, symbol in "S K I B C W Y if + - * / % == != < <= > >= : head tail null".words().list() {
    operator = Operator.from_symbol(symbol) else panic("{symbol} is an operator")
    expect Word.of(:operator(operator)).bits == code * 4 + 2
  }
}

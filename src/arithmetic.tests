const largest = (1 << 61) - 1
const smallest = -(1 << 61)

test "division rounds toward zero" {
  expect calculate(:divide, -7, 2) == Word.of(:number(-3))
  expect calculate(:remainder, -7, 2) == Word.of(:number(-1))
  expect calculate(:remainder, 7, -2) == Word.of(:number(1))
  expect calculate(each(:divide, :remainder), 7, 0) fails :division_by_zero
}

test "the ends of the range" {
  expect calculate(:add, largest, 0) == Word.of(:number(largest))
  expect calculate(:add, largest, 1) fails :overflow
  expect calculate(:subtract, smallest, 1) fails :overflow
  expect calculate(:multiply, 1 << 32, 1 << 32) fails :overflow
  expect calculate(:divide, smallest, -1) fails :overflow
  expect calculate(:remainder, smallest, -1) == Word.of(:number(0))
}

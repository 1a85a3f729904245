type Divisor = Int where 1 <= it <= 1000

test "arithmetic agrees with the schoolbook formulas" (a: i16, b: Divisor, c: Divisor, d: Divisor) {
  left = Fraction(a, b)
  right = Fraction(c, d)
  expect left.plus(right).compare(Fraction(a * d + c * b, b * d)) == 0
  expect left.minus(right).compare(Fraction(a * d - c * b, b * d)) == 0
  expect left.times(right).compare(Fraction(a * c, b * d)) == 0
  expect left.over(right).compare(Fraction(a * d, b * c)) == 0
  expect left.compare(right) == (a * d - c * b).sign()
}

test "money is rounded to the nearest cent" {
  expect Fraction(1, 3).to_money() == 0.33
  expect Fraction(1, 200).to_money() == 0.01
  expect Fraction(-2, 3).to_money() == -0.67
  expect Fraction.from_decimal(Money.units(1234)).to_money() == 12.34
}

test "only the final result has to fit" {
  largest = Fraction(Int.max_value())
  expect largest.times(largest).over(largest).to_int(:floor) == Int.max_value()
  expect largest.to_money() fails TooLarge {}
}

// Amounts of the plant's currency. They come from outside, so every sum is checked.

pub type Money = Decimal(2)

// Money that can't be negative, such as a payment.
pub type Amount = Money where it >= 0

// An amount or a count doesn't fit in 64 bits.
pub data TooLarge {}

TooLarge is Shown {
  fn text(self) -> LogLine { "the figures are too large to add up" }
}

pub fn add(a: Money, b: Money) -> Money {
  claim if succeeds { result == a + b }

  a.checked_add(b) else fail TooLarge {}
}

pub fn subtract(a: Money, b: Money) -> Money {
  claim if succeeds { result == a - b }

  a.checked_sub(b) else fail TooLarge {}
}

pub fn total(amounts: [Money]) -> Money {
  claim if succeeds { result == amounts.sum() }

  var sum: Money = 0
  for amount in amounts { sum = add(sum, amount) }
  sum
}

expect total([1.25, -0.50, 3]) == 3.75
expect total([Money.units(Int.max_value()), 0.01]) fails TooLarge {}
expect subtract(Money.units(Int.min_value()), 0.01) fails TooLarge {}

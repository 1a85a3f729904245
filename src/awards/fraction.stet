// Exact fractions of any size, so that a cost is rounded only once, when it becomes money.
import big { Integer }
import ./money { Money, TooLarge }

// The denominator is positive. Fractions aren't reduced, since that would cost more than all the
// other arithmetic, so compare them with `compare` and not with `==`.
pub type Fraction { numerator: Integer, denominator: Integer }

pub fn Fraction.new(numerator: Int, denominator: Int = 1) -> Fraction {
  require denominator > 0

  Fraction { numerator: Integer.from_int(numerator), denominator: Integer.from_int(denominator) }
}

pub fn Fraction.from_decimal<D: Decimal>(value: D) -> Fraction {
  Fraction(value.units, Int(10).pow(D.places))
}

pub fn Fraction.is_zero(self) -> Bool { @numerator.is_zero() }

// Returns -1, 0 or 1, as this fraction is less than, equal to or greater than the other.
pub fn Fraction.compare(self, other: Fraction) -> Int { @minus(other).numerator.sign() }

pub fn Fraction.is_below(self, other: Fraction) -> Bool { @compare(other) < 0 }

pub fn Fraction.plus(self, other: Fraction) -> Fraction {
  // This keeps a long sum of similar figures from growing.
  if @denominator == other.denominator {
    return Fraction { numerator: @numerator.add(other.numerator), denominator: copy @denominator }
  }

  Fraction {
    numerator: @numerator.mul(other.denominator).add(other.numerator.mul(@denominator)),
    denominator: @denominator.mul(other.denominator),
  }
}

pub fn Fraction.minus(self, other: Fraction) -> Fraction {
  @plus(Fraction { numerator: other.numerator.neg(), denominator: copy other.denominator })
}

pub fn Fraction.times(self, other: Fraction) -> Fraction {
  Fraction {
    numerator: @numerator.mul(other.numerator),
    denominator: @denominator.mul(other.denominator),
  }
}

pub fn Fraction.over(self, divisor: Fraction) -> Fraction {
  require divisor.numerator.sign() > 0

  @times(Fraction { numerator: divisor.denominator, denominator: divisor.numerator })
}

// Rounds to 18 decimal places, for a value that goes into a long sum, which would keep growing.
pub fn Fraction.shortened(self) -> Fraction {
  scale = Fraction(1_000_000_000_000_000_000)
  Fraction { numerator: @times(scale).whole(:half_even), denominator: scale.numerator }
}

pub fn Fraction.to_int(self, rounding: Round) -> Int {
  @whole(rounding).to_int() else fail TooLarge {}
}

// Rounds to the nearest cent.
pub fn Fraction.to_money(self) -> Money { Money.units(@times(Fraction(100)).to_int(:half_up)) }

fn Fraction.whole(self, rounding: Round) -> Integer {
  @numerator.div_rounded(@denominator, rounding) else panic("a denominator is positive")
}

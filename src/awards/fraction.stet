// Exact fractions of any size, so that a cost is rounded only once, when it becomes money.
part proofs/rounding

import big { Integer }
import ./money { Money, TooLarge }

// Fractions aren't reduced, since that would cost more than all the other arithmetic, so compare
// them with `compare` and not with `==`.
pub type Fraction { numerator: Integer, denominator: Integer }
  claim @denominator.value() > 0

// A shortened fraction counts in units this small.
pub const short_units_in_one = 1_000_000_000_000_000_000
pub const short_units_in_a_cent = short_units_in_one / 100

pub spec fn Fraction.top(self) -> Int { @numerator.value() }

pub spec fn Fraction.bottom(self) -> Int { @denominator.value() }

// No whole number of these units is closer to it.
pub spec fn Fraction.rounds_to(self, units: Int, units_in_one: Int) -> Bool {
  2 * (units * @bottom() - @top() * units_in_one).abs() <= @bottom()
}

// It's shortened, and no more than a cent from this amount.
pub spec fn Fraction.is_within_a_cent_of(self, amount: Money) -> Bool {
  @bottom() == short_units_in_one
    and (@top() - amount.units * short_units_in_a_cent).abs() <= short_units_in_a_cent
}

pub fn Fraction.new(numerator: Int, denominator: Int = 1) -> Fraction {
  require denominator > 0

  Fraction { numerator: Integer.from_int(numerator), denominator: Integer.from_int(denominator) }
}

pub fn Fraction.from_decimal<D: Decimal>(value: D) -> Fraction {
  Fraction(value.units, Int(10).pow(D.places))
}

pub fn Fraction.is_zero(self) -> Bool { @numerator.is_zero() }

// Returns -1, 0 or 1, as this fraction is less than, equal to or greater than the other.
pub fn Fraction.compare(self, other: Fraction) -> Int { @minus(other).numerator.sign() }

pub fn Fraction.is_below(self, other: Fraction) -> Bool { @compare(other) < 0 }

pub fn Fraction.at_most(self, limit: Fraction) -> Fraction {
  if limit.is_below(self) { limit } else { self }
}

pub fn Fraction.plus(self, other: Fraction) -> Fraction {
  claim result.top() * @bottom() * other.bottom()
    == (@top() * other.bottom() + other.top() * @bottom()) * result.bottom()

  claim if @bottom() == other.bottom() {
    result.bottom() == @bottom() and result.top() == @top() + other.top()
  } by {
    @denominator.equals_by_value(other.denominator)
  }

  // This keeps a long sum of similar figures from growing.
  if @denominator == other.denominator {
    return Fraction { numerator: @numerator.add(other.numerator), denominator: copy @denominator }
  }

  Fraction {
    numerator: @numerator.mul(other.denominator).add(other.numerator.mul(@denominator)),
    denominator: @denominator.mul(other.denominator),
  }
}

pub fn Fraction.minus(self, other: Fraction) -> Fraction {
  claim result.top() * @bottom() * other.bottom()
    == (@top() * other.bottom() - other.top() * @bottom()) * result.bottom()

  @plus(Fraction { numerator: other.numerator.neg(), denominator: copy other.denominator })
}

pub fn Fraction.times(self, other: Fraction) -> Fraction {
  claim result.top() == @top() * other.top() and result.bottom() == @bottom() * other.bottom()

  Fraction {
    numerator: @numerator.mul(other.numerator),
    denominator: @denominator.mul(other.denominator),
  }
}

pub fn Fraction.over(self, divisor: Fraction) -> Fraction {
  require divisor.numerator.sign() > 0

  @times(Fraction { numerator: divisor.denominator, denominator: divisor.numerator })
}

// Rounds to 18 decimal places, for a value that goes into a long sum, which would keep growing.
pub fn Fraction.shortened(self) -> Fraction {
  claim result.bottom() == short_units_in_one and @rounds_to(result.top(), short_units_in_one)

  scale = Fraction(short_units_in_one)
  Fraction { numerator: @times(scale).whole(:half_even), denominator: scale.numerator }
}

// Goes this part of the way to the other fraction. The result is shortened.
pub fn Fraction.moved_toward(self, other: Fraction, part: Fraction) -> Fraction {
  @plus(other.minus(self).times(part)).shortened()
}

pub fn Fraction.to_int(self, rounding: Round) -> Int {
  @whole(rounding).to_int() else fail TooLarge {}
}

// Rounds to the nearest cent.
pub fn Fraction.to_money(self) -> Money {
  claim if succeeds { @rounds_to(result.units, 100) }

  Money.units(@times(Fraction(100)).to_int(:half_up))
}

fn Fraction.whole(self, rounding: Round) -> Integer {
  @numerator.div_rounded(@denominator, rounding) else panic("a denominator is positive")
}

// A saving before it's rounded to cents. One that has been rounded is just Money.
import ./fraction { Fraction }

// Either figure is negative for a loss.
pub data PreciseSaving {
  in_all: Fraction = Fraction(0),
  on_setups: Fraction = Fraction(0),  // the part of that which is on setups
}

pub fn PreciseSaving.add(edit self, other: PreciseSaving) {
  @in_all = @in_all.plus(other.in_all)

  // Even adding nothing would make the fraction longer.
  if not other.on_setups.is_zero() { @on_setups = @on_setups.plus(other.on_setups) }
}

pub fn PreciseSaving.times(self, factor: Fraction) -> PreciseSaving {
  PreciseSaving { in_all: @in_all.times(factor), on_setups: @on_setups.times(factor) }
}

pub fn PreciseSaving.over(self, divisor: Fraction) -> PreciseSaving {
  PreciseSaving { in_all: @in_all.over(divisor), on_setups: @on_setups.over(divisor) }
}

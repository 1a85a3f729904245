// The award scale, which turns a year's saving into an award.
import json { Json }
import ./money { Amount, Money }
import ./process { Percent }

// Like a tax band, it applies only to the part of a saving between `above` and the next band.
pub data Band { above: Amount, percent: Percent }

pub type Bands = List<Band>
  where it.size > 0 and every at in 1..it.size { it[at - 1].above < it[at].above },
    "needs at least one band, each beginning above the one before"

pub data Scale {
  bands: Bands,
  cap: Amount? = none,
  minimum_saving: Amount = 0,  // 0 if there's none
}

pub Scale is Json

// A Percent counts in hundredths, so this many of its units make a whole.
const whole = 100_00

// Returns the award for one idea, to the nearest cent. A loss earns nothing, and nor does a saving
// that's below the minimum.
pub fn Scale.award(self, saving: Money) -> Amount {
  claim result.units == @award_in_cents(saving.units)
  claim result <= max(saving, 0)
  claim if @cap is some(cap) { result <= cap }
  claim if saving < @minimum_saving { result == 0 }

  if saving < @minimum_saving { return 0 }

  var rest = saving, total: i128 = 0
  for at, band in reverse @bands {
    invariant total + banded(@bands[..at], rest.units) == banded(@bands, saving.units)

    if rest > band.above {
      total += i128((rest - band.above).units) * band.percent.units
      rest = band.above
    }
  }

  award = Money.units(Int((total + whole / 2) / whole))
  if @cap is some(cap) { min(award, cap) } else { award }
}

pub spec fn Scale.award_in_cents(self, saving: Int) -> Int {
  if saving < @minimum_saving.units { return 0 }
  award = (banded(@bands, saving) + 5_000) / 10_000
  if @cap is some(cap) { min(award, cap.units) } else { award }
}

// Returns how far the saving is below the minimum. With no minimum, even a loss isn't short.
pub fn Scale.short_of_minimum(self, saving: Money) -> Amount {
  claim if succeeds { result.units == @cents_short(saving.units) }

  if @minimum_saving == 0 or saving >= @minimum_saving { return 0 }
  money.subtract(@minimum_saving, saving)
}

pub spec fn Scale.cents_short(self, saving: Int) -> Int {
  if @minimum_saving > 0 { max(@minimum_saving.units - saving, 0) } else { 0 }
}

// Adds up each band's part of the saving, in cents, times its percentage, in hundredths.
spec fn banded(bands: [Band], saving: Int) -> Int {
  claim 0 <= result <= max(saving, 0) * 10_000

  top = bands.last() else return 0
  max(saving - top.above.units, 0) * top.percent.units
    + banded(bands[..bands.size - 1], min(saving, top.above.units))
}

pub proof fn saving_more_never_earns_less(scale: Scale) {
  claim every less: Int {
    every more: Int {
      if less <= more { scale.award_in_cents(less) <= scale.award_in_cents(more) }
    }
  } by {
    if less <= more { banded_rises(scale.bands, less, more) }
  }
}

proof fn banded_rises(bands: [Band], less: Int, more: Int) {
  require less <= more

  claim banded(bands, less) <= banded(bands, more)

  if bands.last() is some(top) {
    banded_rises(bands[..bands.size - 1], min(less, top.above.units), min(more, top.above.units))
  }
}

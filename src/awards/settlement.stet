// Trues up one idea's advance against what it saved in its award year.
import json { Json }
import ./money { Amount, Money, TooLarge }
import ./process { Count }
import ./scale { Scale, saving_more_never_earns_less }

// How an idea did on the days of its award year that it was in use.
pub data Performance {
  saving: Money,
  rounding: Amount,  // the most that rounding to cents can have taken off the saving
  pieces: Count,
  forecast_pieces: Count,
}

pub data Settlement is Json {
  earned: Amount,     // what the scale gives for the saving
  protected: Amount,  // what the team keeps of its advance beyond that, because output was low
  final_award: Amount,
  balance: Money,  // the final award less the advance, so it's negative if some is reclaimed
}

pub fn settle(scale: Scale, advance: Amount, year: Performance) -> Settlement {
  claim if succeeds {
    result.earned.units == scale.award_in_cents(year.saving.units)
      and result.final_award == result.earned + result.protected
      and result.balance == result.final_award - advance
  }

  // Low output can let a team keep its advance, but never gets it more than that.
  claim if succeeds and result.protected > 0 {
    year.pieces < year.forecast_pieces and result.final_award <= advance
  }

  earned = scale.award(year.saving)
  final_award = if earned < advance and year.pieces < year.forecast_pieces {
    max(earned, advance_kept(scale, advance, year))
  } else {
    earned
  }

  Settlement {
    earned,
    protected: final_award - earned,
    final_award,
    balance: final_award - advance,
  }
}

// Returns how much of the advance the idea would have earned, had the plant made its forecast.
fn advance_kept(scale: Scale, advance: Amount, year: Performance) -> Amount {
  // With no output, nothing shows that the idea fell short.
  if year.pieces == 0 { return advance }

  // Scaling up would magnify a lost fraction of a cent, so the team gets the benefit of the doubt.
  saving = money.add(year.saving, year.rounding)
  at_forecast = saving.mul_div(year.forecast_pieces, year.pieces, :floor) else fail TooLarge {}
  min(advance, scale.award(at_forecast))
}

// Takes two years in which an idea saves the same on each piece, to within rounding. In one the
// plant makes its forecast, and in the other it makes less. No more is reclaimed in the second.
pub fn low_output_alone_reclaims_nothing(
  scale: Scale,
  advance: Amount,
  as_forecast: Performance,
  low: Performance,
) -> ProofOnly<Bool> {
  proved require low.pieces < as_forecast.pieces
  proved require as_forecast.pieces == as_forecast.forecast_pieces == low.forecast_pieces
  proved require as_forecast.saving.units * low.pieces
    <= (low.saving.units + low.rounding.units) * as_forecast.pieces

  claim if succeeds { result }

  balance_as_forecast = settle(scale, advance, as_forecast).balance
  balance_if_low = settle(scale, advance, low).balance
  if low.pieces > 0 {
    spec scaled_up =
      ((low.saving.units + low.rounding.units) * low.forecast_pieces).floor_div(low.pieces)
    prove as_forecast.saving.units <= scaled_up
    proof saving_more_never_earns_less(scale, as_forecast.saving.units, scaled_up)
  }

  proof_only(balance_if_low >= min(balance_as_forecast, 0))
}

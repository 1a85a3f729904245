// Trues up one idea's advance against what it saved in its award year.
import json { Json }
import ./money { Amount, Money, TooLarge }
import ./process { Count, Millionths }
import ./scale { Scale, saving_more_never_earns_less }

const millionths_in_a_cent = 10_000

// How an idea did on the days of its award year that it was in use.
pub data Performance {
  saving: Money,
  precise_saving: Millionths,            // the same, but not rounded to cents
  setup_saving: Money = 0,               // the part of it that's on setups
  precise_setup_saving: Millionths = 0,  // that part, but not rounded to cents
  pieces: Count,
  forecast_pieces: Count,
}

pub Performance is Json { skip precise_setup_saving }

// What an idea is judged by if no good piece was made on those days.
pub data Trial {
  days_in_use: Int,
  days_in_year: Int,
  ruined_a_lot: Bool,  // one of their records has no good piece, and scrap at a step that it names
} where 0 <= days_in_use <= days_in_year and days_in_year > 0

pub data Settlement is Json {
  short_of_minimum: Amount = 0,  // how far the saving is below the scale's minimum, if it has one
  earned: Amount,  // what the scale gives for the saving
  protected: Amount,  // what the team keeps of its advance beyond that, because output was low
  final_award: Amount,
  balance: Money,  // the final award less the advance, so it's negative if some is reclaimed
}

// The rule for a final award, as README.md gives it. Its amounts are in cents.
pub spec fn Settlement.follows_the_rule(
  self,
  scale: Scale,
  advance: Amount,
  year: Performance,
  trial: Trial,
  with_missing_pieces: Money?,
) -> Bool {
  earned = scale.award_in_cents(year.saving.units)
  earnable = if year.pieces >= year.forecast_pieces {
    earned
  } else if year.pieces == 0 {
    trial.cents_kept(scale, advance)
  } else if with_missing_pieces is some(saving) {
    scale.award_in_cents(max(year.cents_at_average(), saving.units))
  } else {
    scale.award_in_cents(year.cents_at_average())
  }

  @short_of_minimum.units == scale.cents_short(year.saving.units)
    and @earned.units == earned
    and @final_award.units == max(earned, min(advance.units, earnable))
    and @protected == @final_award - @earned
    and @balance == @final_award - advance
}

// Nothing for a ruined lot, and otherwise the days' share to the nearest cent, up to the cap.
pub spec fn Trial.cents_kept(self, scale: Scale, advance: Amount) -> Int {
  if @ruined_a_lot { return 0 }
  share = (2 * advance.units * @days_in_use + @days_in_year) / (2 * @days_in_year)
  min(share, scale.cap?.units else share)
}

// The idea stayed in use all year, and ruined no lot.
pub spec fn Trial.is_full_and_clean(self) -> Bool {
  @days_in_use == @days_in_year and not @ruined_a_lot
}

// At low output, no more is reclaimed than if the forecast pieces had been made, in more lots or in
// larger ones, and the idea had done as well as it did, or worse. With no pieces at all, that takes
// a full and clean trial, which then keeps its whole advance up to the cap.
pub spec fn Settlement.protects_low_output(
  self,
  scale: Scale,
  advance: Amount,
  year: Performance,
  trial: Trial,
) -> Bool {
  opaque
  year.pieces >= year.forecast_pieces
    or (year.pieces == 0 and not trial.is_full_and_clean())
    or ((year.pieces > 0 or @final_award >= min(advance, scale.cap else advance))
      and every at_forecast: Money {
        if year.is_no_worse_than(at_forecast) {
          @balance.units >= min(scale.award_in_cents(at_forecast.units) - advance.units, 0)
        }
      })
}

// The precise saving is no more than this many cents from the saving.
pub spec fn Performance.is_precise_within(self, cents: Int) -> Bool {
  (@precise_saving.units - @saving.units * 10_000).abs() <= cents * 10_000
}

pub spec fn Performance.is_precise_on_setups(self) -> Bool {
  (@precise_setup_saving.units - @setup_saving.units * 10_000).abs() <= 10_000
}

// Only the output fell short of a year that made the forecast and saved this much.
pub spec fn Performance.is_no_worse_than(self, at_forecast: Money) -> Bool {
  @is_no_worse_per_piece(at_forecast) or @is_no_worse_in_smaller_lots(at_forecast)
}

// Its average piece saved no less than each of the forecast's would, if they saved this in all.
spec fn Performance.is_no_worse_per_piece(self, at_forecast: Money) -> Bool {
  at_forecast.units * 10_000 * @pieces <= @precise_saving.units * @forecast_pieces
}

// The same, apart from the setups, if those saved or lost just as much at the forecast.
spec fn Performance.is_no_worse_in_smaller_lots(self, at_forecast: Money) -> Bool {
  on_setups = @precise_setup_saving.units
  (at_forecast.units * 10_000 - on_setups) * @pieces
    <= (@precise_saving.units - on_setups) * @forecast_pieces
}

// Output was low, and how the missing pieces are valued could change the award.
pub spec fn Performance.is_at_stake(self, scale: Scale, advance: Amount) -> Bool {
  0 < @pieces < @forecast_pieces
    and scale.award_in_cents(@saving.units) < advance.units
    and scale.award_in_cents(@cents_at_average()) < advance.units
}

// The real saving plus that of the missing pieces at the year's average, to the nearest cent. That
// average has the setups in it or leaves them out, whichever gives more. A loss earns nothing, so
// it counts as 0.
spec fn Performance.cents_at_average(self) -> Int {
  if @pieces == 0 { return 0 }
  real = @precise_saving.units
  missing = @forecast_pieces - @pieces
  with_setups = real * @pieces + real * missing
  without_setups = real * @pieces + (real - @precise_setup_saving.units) * missing
  (max(max(with_setups, without_setups), 0) + 5_000 * @pieces) / (10_000 * @pieces)
}

// `with_missing_pieces` is the year's saving plus that of the pieces that are missing from its
// forecast. It only has to be given where `may_keep_more`.
pub fn settle(
  scale: Scale,
  advance: Amount,
  year: Performance,
  trial: Trial,
  with_missing_pieces: Money? = none,
) -> Settlement {
  claim if succeeds {
    result.follows_the_rule(scale, advance, year, trial, with_missing_pieces)
  }

  claim if succeeds { result.protects_low_output(scale, advance, year, trial) } by {
    if succeeds {
      rule_protects_low_output(result, scale, advance, year, trial, with_missing_pieces)
    }
  }

  claim if succeeds {
    result.earned.units == scale.award_in_cents(year.saving.units)
      and result.final_award == result.earned + result.protected
      and result.balance == result.final_award - advance
  }

  // Low output can let a team keep its advance, but never gets it more than that.
  claim if succeeds and result.protected > 0 {
    year.pieces < year.forecast_pieces and result.final_award <= advance
  }

  earned = scale.award(year.saving)
  final_award = if earned >= advance or year.pieces >= year.forecast_pieces {
    earned
  } else if year.pieces == 0 {
    max(earned, trial.advance_kept(scale, advance))
  } else {
    max(earned, advance_kept(scale, advance, year, with_missing_pieces))
  }

  Settlement {
    short_of_minimum: scale.short_of_minimum(year.saving),
    earned,
    protected: final_award - earned,
    final_award,
    balance: final_award - advance,
  }
}

// Returns true if some pieces were made, but too few, and the year's average alone doesn't keep the
// whole advance.
pub fn may_keep_more(scale: Scale, advance: Amount, year: Performance) -> Bool {
  claim if succeeds and result { 0 < year.pieces < year.forecast_pieces }
  claim if succeeds { result == year.is_at_stake(scale, advance) }

  0 < year.pieces < year.forecast_pieces
    and scale.award(year.saving) < advance
    and advance_kept(scale, advance, year, none) < advance
}

// With no good piece, there's no saving to scale up, so what's kept goes by the days in use.
fn Trial.advance_kept(self, scale: Scale, advance: Amount) -> Amount {
  claim result.units == @cents_kept(scale, advance) and result <= advance

  if @ruined_a_lot { return 0 }

  cents = advance.units.mul_div(@days_in_use, @days_in_year, :half_up)
    else panic("a share is no more than the advance")
  share = Money.units(cents)
  min(share, scale.cap else share)
}

// Returns how much of the advance the idea would have earned, had the plant made its forecast. The
// missing pieces count as their records' did, or at the year's average if that gives the team more.
fn advance_kept(
  scale: Scale,
  advance: Amount,
  year: Performance,
  with_missing_pieces: Money?,
) -> Amount {
  require 0 < year.pieces < year.forecast_pieces

  claim if succeeds {
    result.units == min(
      advance.units,
      scale.award_in_cents(max(year.cents_at_average(), with_missing_pieces?.units else 0)),
    )
  }

  // Scaling up would magnify a lost fraction of a cent, so this starts from the precise saving.
  // The missing pieces may have needed no more setups, so a loss on those isn't scaled up.
  setup_loss = -i128(min(year.precise_setup_saving.units, 0))
  scaled_up = i128(year.precise_saving.units) * year.forecast_pieces
    + setup_loss * (year.forecast_pieces - year.pieces)
  cents = scaled_up.div_round(i128(year.pieces) * millionths_in_a_cent, :half_up)
    else panic("there are pieces")
  at_average = Money.units(Int.of(cents) else fail TooLarge {})
  min(advance, scale.award(max(at_average, with_missing_pieces else at_average)))
}

proof fn rule_protects_low_output(
  settlement: Settlement,
  scale: Scale,
  advance: Amount,
  year: Performance,
  trial: Trial,
  with_missing_pieces: Money?,
) {
  require settlement.follows_the_rule(scale, advance, year, trial, with_missing_pieces)

  claim settlement.protects_low_output(scale, advance, year, trial)

  counted = max(year.cents_at_average(), with_missing_pieces?.units else 0)
  prove every at_forecast: Money {
    if year.pieces > 0 and year.is_no_worse_than(at_forecast) {
      scale.award_in_cents(at_forecast.units) <= scale.award_in_cents(counted)
    }
  } by {
    saving_more_never_earns_less(scale, at_forecast.units, counted)
  }
}

// Takes two years in which the plant has the same forecast. In one it makes that, and in the other
// it makes less, while the idea saves no less, either on the average piece, with or without its
// setups, or once the missing pieces are counted. No more is reclaimed in the second. If it has no
// piece at all, its trial has to be full and clean.
pub fn low_output_alone_reclaims_nothing(
  scale: Scale,
  advance: Amount,
  as_forecast: Performance,
  low: Performance,
  trial: Trial,
  with_missing_pieces: Money?,
) -> ProofOnly<Bool> {
  proved require low.pieces < as_forecast.pieces
  proved require low.pieces > 0 or trial.is_full_and_clean()
  proved require as_forecast.pieces == as_forecast.forecast_pieces == low.forecast_pieces
  proved require low.is_no_worse_than(as_forecast.saving)
    or (with_missing_pieces is some(saving) and as_forecast.saving <= saving)

  claim if succeeds { result }

  balance_as_forecast = settle(scale, advance, as_forecast, trial).balance
  balance_if_low = settle(scale, advance, low, trial, with_missing_pieces).balance
  prove every more: Int {
    if as_forecast.saving.units <= more {
      scale.award_in_cents(as_forecast.saving.units) <= scale.award_in_cents(more)
    }
  } by {
    if as_forecast.saving.units <= more {
      saving_more_never_earns_less(scale, as_forecast.saving.units, more)
    }
  }

  proof_only(balance_if_low >= min(balance_as_forecast, 0))
}

// No team loses because its missing pieces weren't valued, and none loses because they were.
pub fn missing_pieces_only_help(
  scale: Scale,
  advance: Amount,
  year: Performance,
  trial: Trial,
  with_missing_pieces: Money,
) -> ProofOnly<Bool> {
  claim if succeeds { result }

  at_average = settle(scale, advance, year, trial)
  by_record = settle(scale, advance, year, trial, with_missing_pieces)
  is_at_stake = may_keep_more(scale, advance, year)
  prove every less: Int {
    if less <= with_missing_pieces.units {
      scale.award_in_cents(less) <= scale.award_in_cents(with_missing_pieces.units)
    }
  } by {
    if less <= with_missing_pieces.units {
      saving_more_never_earns_less(scale, less, with_missing_pieces.units)
    }
  }

  proof_only(
    by_record.final_award >= at_average.final_award and (is_at_stake or by_record == at_average)
  )
}

// Settles one year twice, the second time with a minimum that's no lower. That never raises the
// award, and an idea that reaches it is settled just as before. The first scale may have no
// minimum.
pub fn a_higher_minimum_only_costs_those_below_it(
  scale: Scale,
  minimum_saving: Amount,
  advance: Amount,
  year: Performance,
  trial: Trial,
  with_missing_pieces: Money?,
) -> ProofOnly<Bool> {
  proved require minimum_saving >= scale.minimum_saving

  claim if succeeds { result }

  before = settle(scale, advance, year, trial, with_missing_pieces)
  after = settle(Scale { ..scale, minimum_saving }, advance, year, trial, with_missing_pieces)
  prove every less: Int {
    if less <= year.saving.units {
      scale.award_in_cents(less) <= scale.award_in_cents(year.saving.units)
    }
  } by {
    if less <= year.saving.units { saving_more_never_earns_less(scale, less, year.saving.units) }
  }

  proof_only(
    after.earned <= before.earned
      and after.final_award <= before.final_award
      and if year.saving >= minimum_saving { after == before }
  )
}

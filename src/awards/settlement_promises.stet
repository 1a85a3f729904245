// What `settle` promises: the terms of its claims, and then how two settlements compare.
part of settlement

// The rule for a final award, as RULES.md gives it. Its amounts are in cents.
pub spec fn Settlement.follows_the_rule(
  self,
  scale: Scale,
  advance: Amount,
  year: Performance,
  trial: Trial,
  with_missing_pieces: Money?,
) -> Bool {
  earned = scale.award_in_cents(year.saving.units)
  earnable = if year.pieces >= year.forecast_pieces {
    earned
  } else if year.pieces == 0 {
    trial.cents_kept(scale, advance)
  } else if with_missing_pieces is some(saving) {
    scale.award_in_cents(max(year.cents_at_average(), saving.units))
  } else {
    scale.award_in_cents(year.cents_at_average())
  }

  @short_of_minimum.units == scale.cents_short(year.saving.units)
    and @earned.units == earned
    and @final_award.units == max(earned, min(advance.units, earnable))
    and @protected == @final_award - @earned
    and @balance == @final_award - advance
}

// Nothing for a ruined lot, and otherwise the days' share to the nearest cent, up to the cap.
pub spec fn Trial.cents_kept(self, scale: Scale, advance: Amount) -> Int {
  if @ruined_a_lot { return 0 }
  share = (2 * advance.units * @days_in_use + @days_in_year) / (2 * @days_in_year)
  min(share, scale.cap?.units else share)
}

// The idea stayed in use all year, and ruined no lot.
pub spec fn Trial.is_full_and_clean(self) -> Bool {
  @days_in_use == @days_in_year and not @ruined_a_lot
}

// At low output, no more is reclaimed than if the forecast pieces had been made, in more lots or in
// larger ones, and the idea had done as well as it did, or worse. With no pieces at all, that takes
// a full and clean trial, which then keeps its whole advance up to the cap.
pub spec fn Settlement.protects_low_output(
  self,
  scale: Scale,
  advance: Amount,
  year: Performance,
  trial: Trial,
) -> Bool {
  opaque
  year.pieces >= year.forecast_pieces
    or (year.pieces == 0 and not trial.is_full_and_clean())
    or ((year.pieces > 0 or @final_award >= min(advance, scale.cap else advance))
      and every at_forecast: Money {
        if year.is_no_worse_than(at_forecast) {
          @balance.units >= min(scale.award_in_cents(at_forecast.units) - advance.units, 0)
        }
      })
}

// The precise saving is no more than this many cents from the saving.
pub spec fn Performance.is_precise_within(self, cents: Int) -> Bool {
  (@precise_saving.units - @saving.units * 10_000).abs() <= cents * 10_000
}

pub spec fn Performance.is_precise_on_setups(self) -> Bool {
  (@precise_setup_saving.units - @setup_saving.units * 10_000).abs() <= 10_000
}

// Only the output fell short of a year that made the forecast and saved this much.
pub spec fn Performance.is_no_worse_than(self, at_forecast: Money) -> Bool {
  @is_no_worse_per_piece(at_forecast) or @is_no_worse_in_smaller_lots(at_forecast)
}

// Its average piece saved no less than each of the forecast's would, if they saved this in all.
spec fn Performance.is_no_worse_per_piece(self, at_forecast: Money) -> Bool {
  at_forecast.units * 10_000 * @pieces <= @precise_saving.units * @forecast_pieces
}

// The same, apart from the setups, if those saved or lost just as much at the forecast.
spec fn Performance.is_no_worse_in_smaller_lots(self, at_forecast: Money) -> Bool {
  on_setups = @precise_setup_saving.units
  (at_forecast.units * 10_000 - on_setups) * @pieces
    <= (@precise_saving.units - on_setups) * @forecast_pieces
}

// Output was low, and how the missing pieces are valued could change the award.
pub spec fn Performance.is_at_stake(self, scale: Scale, advance: Amount) -> Bool {
  0 < @pieces < @forecast_pieces
    and scale.award_in_cents(@saving.units) < advance.units
    and scale.award_in_cents(@cents_at_average()) < advance.units
}

// The real saving plus that of the missing pieces at the year's average, to the nearest cent. That
// average has the setups in it or leaves them out, whichever gives more. A loss earns nothing, so
// it counts as 0.
spec fn Performance.cents_at_average(self) -> Int {
  if @pieces == 0 { return 0 }
  real = @precise_saving.units
  missing = @forecast_pieces - @pieces
  with_setups = real * @pieces + real * missing
  without_setups = real * @pieces + (real - @precise_setup_saving.units) * missing
  (max(max(with_setups, without_setups), 0) + 5_000 * @pieces) / (10_000 * @pieces)
}

// Takes two years in which the plant has the same forecast. In one it makes that, and in the other
// it makes less, while the idea saves no less, either on the average piece, with or without its
// setups, or once the missing pieces are counted. No more is reclaimed in the second. If it has no
// piece at all, its trial has to be full and clean.
pub fn low_output_alone_reclaims_nothing(
  scale: Scale,
  advance: Amount,
  as_forecast: Performance,
  low: Performance,
  trial: Trial,
  with_missing_pieces: Money?,
) -> ProofOnly<Bool> {
  proved require low.pieces < as_forecast.pieces
  proved require low.pieces > 0 or trial.is_full_and_clean()
  proved require as_forecast.pieces == as_forecast.forecast_pieces == low.forecast_pieces
  proved require low.is_no_worse_than(as_forecast.saving)
    or (with_missing_pieces is some(saving) and as_forecast.saving <= saving)

  claim if succeeds { result }

  balance_as_forecast = settle(scale, advance, as_forecast, trial).balance
  balance_if_low = settle(scale, advance, low, trial, with_missing_pieces).balance
  proof saving_more_never_earns_less(scale)
  proof_only(balance_if_low >= min(balance_as_forecast, 0))
}

// No team loses because its missing pieces weren't valued, and none loses because they were.
pub fn missing_pieces_only_help(
  scale: Scale,
  advance: Amount,
  year: Performance,
  trial: Trial,
  with_missing_pieces: Money,
) -> ProofOnly<Bool> {
  claim if succeeds { result }

  at_average = settle(scale, advance, year, trial)
  by_record = settle(scale, advance, year, trial, with_missing_pieces)
  is_at_stake = may_keep_more(scale, advance, year)
  proof saving_more_never_earns_less(scale)
  proof_only(
    by_record.final_award >= at_average.final_award and (is_at_stake or by_record == at_average)
  )
}

// Settles one year twice, the second time with a minimum that's no lower. That never raises the
// award, and an idea that reaches it is settled just as before. The first scale may have no
// minimum.
pub fn a_higher_minimum_only_costs_those_below_it(
  scale: Scale,
  minimum_saving: Amount,
  advance: Amount,
  year: Performance,
  trial: Trial,
  with_missing_pieces: Money?,
) -> ProofOnly<Bool> {
  proved require minimum_saving >= scale.minimum_saving

  claim if succeeds { result }

  before = settle(scale, advance, year, trial, with_missing_pieces)
  after = settle(Scale { ..scale, minimum_saving }, advance, year, trial, with_missing_pieces)
  proof saving_more_never_earns_less(scale)
  proof_only(
    after.earned <= before.earned
      and after.final_award <= before.final_award
      and if year.saving >= minimum_saving { after == before }
  )
}

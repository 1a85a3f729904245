// Trues up one idea's advance against what it saved in its award year. The terms of its claims
// are in settlement_promises.stet.
part settlement_promises, proofs/low_output

import json { Json }
import ./money { Amount, Money, TooLarge }
import ./process { Count, Millionths }
import ./scale { Scale, saving_more_never_earns_less }

const millionths_in_a_cent = 10_000

// How an idea did on the days of its award year that it was in use.
pub data Performance {
  saving: Money,
  precise_saving: Millionths,            // the same, but not rounded to cents
  setup_saving: Money = 0,               // the part of it that's on setups
  precise_setup_saving: Millionths = 0,  // that part, but not rounded to cents
  pieces: Count,
  forecast_pieces: Count,
}

pub Performance is Json { skip precise_setup_saving }

// What an idea is judged by if no good piece was made on those days.
pub data Trial {
  days_in_use: Int,
  days_in_year: Int,
  ruined_a_lot: Bool,  // one of their records has no good piece, and scrap at a step that it names
} where 0 <= days_in_use <= days_in_year and days_in_year > 0

pub data Settlement is Json {
  short_of_minimum: Amount = 0,  // how far the saving is below the scale's minimum, if it has one
  earned: Amount,  // what the scale gives for the saving
  protected: Amount,  // what the team keeps of its advance beyond that, because output was low
  final_award: Amount,
  balance: Money,  // the final award less the advance, so it's negative if some is reclaimed
}

// `with_missing_pieces` is the year's saving plus that of the pieces that are missing from its
// forecast. It only has to be given where `may_keep_more`.
pub fn settle(
  scale: Scale,
  advance: Amount,
  year: Performance,
  trial: Trial,
  with_missing_pieces: Money? = none,
) -> Settlement {
  claim if succeeds {
    result.follows_the_rule(scale, advance, year, trial, with_missing_pieces)
  }

  claim if succeeds { result.protects_low_output(scale, advance, year, trial) } by {
    if succeeds {
      rule_protects_low_output(result, scale, advance, year, trial, with_missing_pieces)
    }
  }

  // Low output can let a team keep its advance, but never gets it more than that.
  claim if succeeds and result.protected > 0 {
    year.pieces < year.forecast_pieces and result.final_award <= advance
  }

  earned = scale.award(year.saving)
  final_award = if earned >= advance or year.pieces >= year.forecast_pieces {
    earned
  } else if year.pieces == 0 {
    max(earned, trial.kept_with_no_output(scale, advance))
  } else {
    max(earned, kept_at_low_output(scale, advance, year, with_missing_pieces))
  }

  Settlement {
    short_of_minimum: scale.short_of_minimum(year.saving),
    earned,
    protected: final_award - earned,
    final_award,
    balance: final_award - advance,
  }
}

// Returns true if some pieces were made, but too few, and the year's average alone doesn't keep the
// whole advance.
pub fn may_keep_more(scale: Scale, advance: Amount, year: Performance) -> Bool {
  claim if succeeds { result == year.is_at_stake(scale, advance) }

  0 < year.pieces < year.forecast_pieces
    and scale.award(year.saving) < advance
    and kept_at_low_output(scale, advance, year, none) < advance
}

// With no good piece, there's no saving to scale up, so what's kept goes by the days in use.
fn Trial.kept_with_no_output(self, scale: Scale, advance: Amount) -> Amount {
  claim result.units == @cents_kept(scale, advance) and result <= advance

  if @ruined_a_lot { return 0 }

  cents = advance.units.mul_div(@days_in_use, @days_in_year, :half_up)
    else panic("a share is no more than the advance")
  share = Money.units(cents)
  min(share, scale.cap else share)
}

// Returns how much of the advance the idea would have earned, had the plant made its forecast. The
// missing pieces count as their records' did, or at the year's average if that gives the team more.
fn kept_at_low_output(
  scale: Scale,
  advance: Amount,
  year: Performance,
  with_missing_pieces: Money?,
) -> Amount {
  require 0 < year.pieces < year.forecast_pieces

  claim if succeeds {
    result.units == min(
      advance.units,
      scale.award_in_cents(max(year.cents_at_average(), with_missing_pieces?.units else 0)),
    )
  }

  // Scaling up would magnify a lost fraction of a cent, so this starts from the precise saving.
  // The missing pieces may have needed no more setups, so a loss on those isn't scaled up.
  setup_loss = -i128(min(year.precise_setup_saving.units, 0))
  scaled_up = i128(year.precise_saving.units) * year.forecast_pieces
    + setup_loss * (year.forecast_pieces - year.pieces)
  cents = scaled_up.div_round(i128(year.pieces) * millionths_in_a_cent, :half_up)
    else panic("there are pieces")
  at_average = Money.units(Int.of(cents) else fail TooLarge {})
  min(advance, scale.award(max(at_average, with_missing_pieces else at_average)))
}

// Works out what ideas would have saved, had the plant made the pieces that are missing from their
// forecasts. An idea may do better in some months than in others, so it matters which were slow.
import ./award_year { is_due, performance }
import ./costing { Period }
import ./days { Days }
import ./fraction { Fraction }
import ./ledger { Ledger }
import ./money { Money }
import ./process { Idea, Process }
import ./saving { PreciseSaving }
import ./scale { Scale }
import ./settlement { Performance, may_keep_more }

// How far the records of one idea's award year fell short of their shares of its forecast.
type Shortfall {
  idea: Idea,
  year: Performance,
  pieces: Fraction = Fraction(0),
  saving: PreciseSaving = PreciseSaving {},  // on those pieces, at what each record's own saved
}

// Returns the savings of award years with their missing pieces, by the account's position. That
// means measuring records one by one, which is slow, so it's only done where it could change a
// settlement.
pub fn value_missing_pieces(process: Process, ledger: Ledger, scale: Scale) -> Map<Int, Money> {
  claim if succeeds {
    every position, account in ledger.accounts {
      if is_due(account.idea, process.recorded_days()) and performance(account) returns year {
        if year.is_at_stake(scale, account.idea.advance) { result.has(position) }
      }
    }
  }

  recorded = process.recorded_days()
  var years = Map<Int, Performance>()
  for position, account in ledger.accounts {
    invariant every earlier, other in ledger.accounts[..position] {
      if is_due(other.idea, recorded) and performance(other) returns its_year {
        if its_year.is_at_stake(scale, other.idea.advance) { years.has(earlier) }
      }
    }

    year = performance(account)
    if is_due(account.idea, recorded) and may_keep_more(scale, account.idea.advance, year) {
      years[position] = year
    }
  }

  savings_with_missing_pieces(process, ledger, years)
}

// Returns each of these years' real saving plus that of its missing pieces. Both Maps go by an
// account's position in the ledger. Each year has to have some pieces, but fewer than its forecast,
// and the records have to reach its end.
fn savings_with_missing_pieces(
  process: Process,
  ledger: Ledger,
  years: Map<Int, Performance>,
) -> Map<Int, Money> {
  claim if succeeds {
    every position, _ in years { result.has(position) }
  }

  var shortfalls = Map<Int, Shortfall>()
  for position, year in years {
    shortfalls[position] = Shortfall { idea: ledger.accounts[position].idea, year }
  }

  for stretch in ledger.stretches {
    covered = stretch.in_use.filter(position => {
      shortfalls.get(position) is some(shortfall)
        and stretch.days.last <= shortfall.idea.award_year().last
    })

    if covered.is_empty() { continue }

    for part in Period(process.output, stretch.days).by_record() {
      short = covered.filter(
        position => part.good_pieces().is_below(shortfalls[position].share(part.days))
      )
      if short.is_empty() { continue }

      // This is the slow part, so it's done once for all the ideas.
      per_piece = ledger.savings_per_piece(stretch, part)
      for position in short { shortfalls[position].add(part, per_piece?.get(position)) }
    }
  }

  var savings = Map<Int, Money>()
  for position, _ in years {
    savings[position] = shortfalls[position].saving_with_missing_pieces()
  }

  savings
}

// Returns how many of the forecast pieces were due on these days.
fn Shortfall.share(self, days: Days) -> Fraction {
  Fraction(@year.forecast_pieces).times(Fraction(days.count(), @idea.award_days_in_use()))
}

// Adds a record that made less than its share. It has no saving per piece if it has no good piece.
fn Shortfall.add(edit self, part: Period, saving_per_piece: PreciseSaving?) {
  pieces = @share(part.days).minus(part.good_pieces())
  @pieces = @pieces.plus(pieces)
  @saving.add((saving_per_piece else @average()).times(pieces))
}

fn Shortfall.average(self) -> PreciseSaving {
  in_all = Fraction.from_decimal(@year.precise_saving)
  on_setups = Fraction.from_decimal(@year.precise_setup_saving)
  PreciseSaving { in_all, on_setups }.over(Fraction(@year.pieces))
}

// Busy records make up for some of the shortfall, so there may be fewer pieces missing than that.
// They may have needed more setups or not, so the setups are left out if that gives the team more.
fn Shortfall.saving_with_missing_pieces(self) -> Money {
  missing = Fraction(@year.forecast_pieces - @year.pieces)
  saving = @saving.in_all.minus(@saving.on_setups.at_most(Fraction(0)))
  Fraction.from_decimal(@year.precise_saving).plus(missing.times(saving.over(@pieces))).to_money()
}

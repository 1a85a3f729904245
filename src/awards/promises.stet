// What `true_up` promises of a statement, in terms of the plant that it was given. The terms for
// one settlement are in settlement_promises.stet, and those for its year in award_year.stet.
part of statement

// The ideas' savings add up to the process's, and each is made of credits within the idea's dates.
pub spec fn ProcessStatement.is_sound(self) -> Bool {
  @ideas.sum(idea => idea.verified_saving) == @verified_saving
    and every idea in @ideas { idea.is_sound() }
}

spec fn IdeaStatement.is_sound(self) -> Bool {
  @credits.sum(line => line.saving) == @verified_saving
    and @is_credited_only_in_use()
    and @has_no_day_credited_twice()
    and @counts_just_its_award_year()
    and @award_year.is_precise_within(@credits.size)
    and @award_year.is_precise_on_setups()
}

spec fn IdeaStatement.is_credited_only_in_use(self) -> Bool {
  every line in @credits {
    @adopted.day_number() <= line.from.day_number() <= line.to.day_number()
      and if @withdrawn is some(withdrawn) { line.to.day_number() < withdrawn.day_number() }
  }
}

spec fn IdeaStatement.has_no_day_credited_twice(self) -> Bool {
  every at in 1..@credits.size {
    @credits[at - 1].to.day_number() < @credits[at].from.day_number()
  }
}

// The year's saving is that of the credits inside it, and no credit is only partly inside.
spec fn IdeaStatement.counts_just_its_award_year(self) -> Bool {
  last_day = @award_year_ends.day_number()
  @award_year.saving
      == @credits.sum(line => if line.to.day_number() <= last_day { line.saving } else { 0 })
    and every line in @credits {
      line.to.day_number() <= last_day or last_day < line.from.day_number()
    }
}

// An idea is settled if a record reaches the end of its award year, and not otherwise.
pub spec fn IdeaStatement.is_settled_when_due(self, process: Process) -> Bool {
  (@settlement is not none)
    == any record in process.output { @award_year_ends.day_number() <= record.to.day_number() }
}

// Each settlement is what the rule gives, for these values of the ideas' savings with their missing
// pieces. No value is left out where it could matter.
pub spec fn ProcessStatement.follows_the_rule(
  self,
  process: Process,
  scale: Scale,
  with_missing_pieces: Map<Int, Money>,
) -> Bool {
  every at, idea in @ideas {
    if idea.settlement is some(settlement) {
      trial = given_trial(process.ideas_by_adoption()[at], process)
      settlement.follows_the_rule(
        scale,
        idea.advance,
        idea.award_year,
        trial,
        with_missing_pieces.get(at),
      ) and if idea.award_year.is_at_stake(scale, idea.advance) { with_missing_pieces.has(at) }
    }
  }
}

pub spec fn IdeaStatement.loses_nothing_to_low_output(self, scale: Scale, trial: Trial) -> Bool {
  if @settlement is some(settlement) {
    settlement.protects_low_output(scale, @advance, @award_year, trial)
  }
}

// An award is above its advance only if the scale gives that much for the year's real saving.
pub spec fn IdeaStatement.is_not_overpaid(self, scale: Scale) -> Bool {
  if @settlement is some(settlement) and settlement.final_award > @advance {
    settlement.final_award.units == scale.award_in_cents(@award_year.saving.units)
  } else {
    true
  }
}

// No team gets more for one idea than any output could have earned it.
pub spec fn IdeaStatement.is_within_the_cap(self, scale: Scale) -> Bool {
  if scale.cap is some(cap) { @final_award() <= cap.units }
}

// An idea that's below the minimum earns nothing, and is paid no balance. Unless output was low,
// its whole advance is reclaimed.
pub spec fn IdeaStatement.gains_nothing_below_the_minimum(self, scale: Scale) -> Bool {
  if @settlement is some(settlement) and @award_year.saving < scale.minimum_saving {
    settlement.earned == 0
      and settlement.balance <= 0
      and if @award_year.pieces >= @award_year.forecast_pieces { settlement.balance == -@advance }
  } else {
    true
  }
}

// Its savings are the ledger's, which is drawn up without the scale.
pub spec fn ProcessStatement.has_savings_of(self, ledger: Ledger) -> Bool {
  @verified_saving == ledger.verified_saving
    and @ideas.size == ledger.accounts.size
    and every at, idea in @ideas { idea.has_savings_of(ledger.accounts[at]) }
}

spec fn IdeaStatement.has_savings_of(self, account: Account) -> Bool {
  @verified_saving == account.saving and performance(account) returns year and @award_year == year
}

// With no good piece, an idea keeps no more than it earned or its days' share of the advance, to
// the nearest cent. If it ruined a lot, it keeps only what it earned.
pub spec fn IdeaStatement.gains_nothing_by_no_output(self, trial: Trial) -> Bool {
  if @settlement is some(settlement) and @award_year.pieces == 0 and settlement.protected > 0 {
    (2 * settlement.final_award.units - 1) * trial.days_in_year
        <= 2 * @advance.units * trial.days_in_use
      and not trial.ruined_a_lot
  } else {
    true
  }
}

// It shows each of the process's ideas once, in order of adoption, just as it was given.
pub spec fn ProcessStatement.is_about(self, process: Process) -> Bool {
  given = process.ideas_by_adoption()
  @name == process.name
    and @ideas.size == given.size
    and every at, idea in @ideas { idea.is_about(given[at]) }
}

spec fn IdeaStatement.is_about(self, idea: Idea) -> Bool {
  @name == idea.name
    and @team == idea.team
    and @adopted == idea.adopted
    and @withdrawn == idea.withdrawn
    and @advance == idea.advance
    and @award_year_ends.day_number() == idea.anniversary() - 1
    and is_forecast_for(@award_year.forecast_pieces, idea)
}

pub spec fn TeamStatement.is_sound(self) -> Bool {
  @members.sum(portion => portion.final_award) == @final_award
    and @members.sum(portion => portion.balance) == @balance
}

// Its figures are those of the team's own ideas, and its members share them fairly.
pub spec fn TeamStatement.is_about(self, team: Team, processes: [ProcessStatement]) -> Bool {
  ideas = ideas_of(team, processes)
  @name == team.name
    and @verified_saving == ideas.sum(idea => idea.verified_saving)
    and @advance.units == ideas.sum(idea => idea.settled_advance())
    and @final_award.units == ideas.sum(idea => idea.final_award())
    and @balance == @final_award - @advance
    and @open_ideas == ideas.filter(idea => idea.settlement is none).map(idea => idea.name)
    and team.shares_fairly(@members, @final_award, @balance)
}

spec fn ideas_of(team: Team, processes: [ProcessStatement]) -> [IdeaStatement] {
  processes.flat_map(process => process.ideas.filter(idea => idea.team == team.name))
}

// These are in cents, and an idea that isn't settled counts for nothing.
spec fn IdeaStatement.settled_advance(self) -> Int {
  if @settlement is none { 0 } else { @advance.units }
}

spec fn IdeaStatement.final_award(self) -> Int { @settlement?.final_award.units else 0 }

// Between them, the teams get every saving and every award, and none of those twice.
pub spec fn Statement.is_all_handed_out(self) -> Bool {
  @teams.sum(team => team.verified_saving.units)
      == @processes.sum(process => process.verified_saving.units)
    and @teams.sum(team => team.final_award.units)
      == @processes.sum(process => process.ideas.sum(idea => idea.final_award()))
    and @teams.sum(team => team.advance.units)
      == @processes.sum(process => process.ideas.sum(idea => idea.settled_advance()))
}

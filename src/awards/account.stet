// What one idea has been credited with, and what's known of its effect.
import ./days { Days }
import ./evidence { Evidence }
import ./fraction { Fraction }
import ./money { Money }
import ./process { Idea }
import ./saving { PreciseSaving }
import ./yardstick { Measurement, Yardstick }

// What an idea saved in one stretch. It's negative for a loss.
pub data Credit { days: Days, good_pieces: Fraction, saving: Money, precise: PreciseSaving }

pub type Account {
  pub readonly idea: Idea,
  pub readonly evidence: Evidence,
  pub readonly credits: List<Credit> = [],
  pub readonly saving: Money = 0,
}
  // An idea has no saving but its credits, and no credit before adoption or after withdrawal.
  claim @saving == @credits.sum(credit => credit.saving)
  claim every credit in @credits { @idea.adopted.day_number() <= credit.days.first }
  claim if @idea.withdrawn is some(withdrawn) {
    every credit in @credits { credit.days.last < withdrawn.day_number() }
  }
  claim every credit in @credits { credit.precise.in_all.is_within_a_cent_of(credit.saving) }
  // No day is credited twice, and each credit is either in the award year or after it.
  claim every at in 1..@credits.size { @credits[at - 1].days.last < @credits[at].days.first }
  claim every credit in @credits { not spans_anniversary(credit.days, @idea) }

// The idea is in use on these days, and only some of them are in its award year.
pub spec fn spans_anniversary(days: Days, idea: Idea) -> Bool {
  idea.is_in_use(days) and days.first < idea.anniversary() <= days.last
}

// Returns true if all of the account's credits are for days before this one.
pub spec fn Account.ends_before(self, day: Int) -> Bool {
  every credit in @credits { credit.days.last < day }
}

pub fn Account.new(idea: Idea, yardstick: Yardstick) -> Account {
  claim identical(result.idea, idea) and result.credits.is_empty() and result.saving == 0

  Account { idea, evidence: Evidence(idea, yardstick) }
}

pub fn Account.add(edit self, take credit: Credit) {
  proved require @idea.is_in_use(credit.days) and not spans_anniversary(credit.days, @idea)
  proved require @ends_before(credit.days.first)
  proved require credit.precise.in_all.is_within_a_cent_of(credit.saving)

  @saving = money.add(@saving, credit.saving)
  @credits.push(credit)
}

pub fn Account.learn(edit self, measurement: Measurement) { @evidence.observe(measurement) }

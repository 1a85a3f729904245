// What the caller tells us about one process: its steps, its records and the ideas that changed it.
import json { Json }
import time { Date }
import ./days { Days }
import ./money { Amount }

pub type Name = Text where not it.is_blank(), "can't be blank"
pub type Count = Int where it >= 0
pub type Hours = Millionths where it >= 0
pub type Price = Millionths where it >= 0
pub type Percent = Hundredths where 0 <= it <= 100

pub type Millionths = Decimal(6)
pub type Hundredths = Decimal(2)

pub data Process {
  name: Name,
  steps: List<Step>,  // in the order in which a piece goes through them
  baseline: Record,
  output: List<Record> = [],
  ideas: List<Idea> = [],
}

pub Process is Json

// These are the baseline's prices. Every saving is valued at them.
pub data Step {
  name: Name,
  material_price: Price = 0,  // of the material that this step adds to one piece
  machine_hour_price: Price = 0,
}

// The lots that were finished from one date to another, including both. So the pieces that entered
// a step are the good ones, plus those scrapped at that step or a later one.
pub data Record {
  from: Date,
  to: Date,
  good_pieces: Count,
  steps: Map<Text, Usage> = Map(),  // for every step, or for none if the process stood still
  material_prices: Map<Text, Price> = Map(),  // for the steps where it differed from the baseline's
} where from.day_number() <= to.day_number(), "`to` is before `from`"

// It gives both of the figures for setups, or neither if there were none.
pub data Usage {
  scrapped: Count,
  machine_hours: Hours,
  setups: Count? = none,
  setup_hours: Hours? = none,  // their total time, which isn't part of machine_hours
}

pub data Idea {
  name: Name,
  team: Name,
  changes: Map<Text, Forecast>,  // for each step that the idea changes
  adopted: Date,                 // its first day in use
  withdrawn: Date? = none,       // its first day out of use
  forecast_pieces: Count,        // the good pieces that the advance assumed for the award year
  advance: Amount,
}

// How much of a step's baseline scrap, machine time and setup time an idea was expected to cut.
pub data Forecast {
  scrap_cut_percent: Percent = 0,
  time_cut_percent: Percent = 0,
  setup_cut_percent: Percent = 0,
}

pub fn Usage.has_setups(self) -> Bool { @setups is some(count) and count > 0 }

pub fn Record.days(self) -> Days { Days { first: @from.day_number(), last: @to.day_number() } }

pub fn Record.stood_still(self) -> Bool { @good_pieces == 0 and @steps.is_empty() }

pub fn Record.has_setups(self) -> Bool { @steps.any((_, usage) => usage.has_setups()) }

// Returns true if it has no good piece, and has scrap at a step that the idea names.
pub fn Record.is_ruined_at_steps_of(self, idea: Idea) -> Bool {
  @good_pieces == 0 and @steps.any((step, usage) => usage.scrapped > 0 and idea.changes.has(step))
}

// Returns the output records, earliest first.
pub fn Process.output_by_date(self) -> List<Record> { @output.sorted_by(record => record.from) }

// Returns the ideas in the order in which they take their turns.
pub fn Process.ideas_by_adoption(self) -> List<Idea> {
  claim is_permutation(result, @ideas)
  claim every at in 1..result.size { result[at - 1].adopted <= result[at].adopted }

  // Those that were adopted on one day stay in the order given.
  claim keeps_ties(result, @ideas, (a, b) => a.adopted < b.adopted)

  @ideas.sorted_by(idea => idea.adopted)
}

// Returns the days from the first output record to the last, or none if there are no records.
pub fn Process.recorded_days(self) -> Days? {
  claim (result is none) == @output.is_empty()
  claim if result is some(days) {
    (every record in @output { record.to.day_number() <= days.last })
      and any record in @output { record.to.day_number() == days.last }
  }

  first = try @output.map(record => record.days().first).min()
  last = try @output.map(record => record.days().last).max()
  Days { first, last }
}

// Returns the days on which an idea came into use at this step, or went out of use.
pub fn Process.change_days(self, step: Step) -> List<Int> {
  @ideas.filter(idea => idea.changes.has(step.name)).flat_map(idea => idea.change_days())
}

pub fn Idea.forecasts_a_cut(self) -> Bool { @changes.any((_, forecast) => forecast != Forecast {}) }

pub fn Idea.is_in_use(self, days: Days) -> Bool {
  @adopted.day_number() <= days.first and not @is_withdrawn_by(days.last)
}

pub fn Idea.is_withdrawn_by(self, day: Int) -> Bool {
  @withdrawn is some(withdrawn) and withdrawn.day_number() <= day
}

// Returns the days on which it came into use and went out of use. One that was withdrawn on the day
// of its adoption did neither.
pub fn Idea.change_days(self) -> List<Int> {
  if @withdrawn == @adopted { return [] }

  var days: List<Int> = [@adopted.day_number()]
  if @withdrawn is some(withdrawn) { days.push(withdrawn.day_number()) }
  days
}

// Returns the days from adoption to the eve of its first anniversary.
pub fn Idea.award_year(self) -> Days {
  claim result.first == @adopted.day_number() and result.last == @anniversary() - 1

  anniversary = @adopted.plus_months(12) else panic("a checked idea has an anniversary")
  Days { first: @adopted.day_number(), last: anniversary.day_number() - 1 }
}

// The number of the day a year after adoption. An idea that has no such day is refused.
pub spec fn Idea.anniversary(self) -> Int {
  date = @adopted.plus_months(12) else return Int.max_value()
  date.day_number()
}

// Returns how many days of its award year the idea was in use.
pub fn Idea.award_days_in_use(self) -> Int {
  year = @award_year()
  match @withdrawn {
    some(withdrawn) => min(withdrawn.day_number() - year.first, year.count())
    none => year.count()
  }
}

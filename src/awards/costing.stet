// Turns records into rates for each piece and each setup, and rates into costs at the baseline's
// prices. Comparing two sets of rates for the same pieces and setups at the same prices is what
// removes volume, lot sizes and price.
import ./days { Days }
import ./fraction { Fraction }
import ./process { Record, Step, Usage }

// How well one step runs.
pub data Rates {
  scrap: Fraction,        // pieces scrapped for each one that leaves the step good
  hours: Fraction,        // machine hours for each piece that enters it
  setup_hours: Fraction,  // for each setup, or 0 if there were none
}

// Returns a step's rates if this part of its good pieces and of its setups are made at the other
// rates. The cost then goes just that part of the way.
pub fn Rates.blended(self, other: Rates, part: Fraction) -> Rates {
  scrap = @scrap.moved_toward(other.scrap, part)
  hours_part = part.times(other.scrap.plus(Fraction(1))).over(scrap.plus(Fraction(1)))

  // Setups that take the same time at both rates aren't rounded, so their number can't tip a tie.
  setup_hours = if @setup_hours.compare(other.setup_hours) == 0 {
    @setup_hours
  } else {
    @setup_hours.moved_toward(other.setup_hours, part)
  }

  Rates { scrap, hours: @hours.moved_toward(other.hours, hours_part), setup_hours }
}

// What a process did on some days. A record that's partly outside them counts by its share of days.
pub type Period { pub readonly days: Days, records: List<Record> }

pub fn Period.new(records: [Record], days: Days) -> Period {
  Period { days, records: records.filter(record => record.days().shared_with(days) > 0) }
}

// Leaves out each record that has figures from both before and after one of these days.
pub fn Period.without_records_split_by(self, days: [Int]) -> Period {
  records = @records.filter(record => not days.any(day => record.days().is_split_by(day)))
  Period { days: @days, records }
}

// Returns a period for each record, on the days that it shares with this one.
pub fn Period.by_record(self) -> List<Period> {
  @records.map(record => {
    Days { first, last } = record.days()
    Period([record], Days { first: max(first, @days.first), last: min(last, @days.last) })
  })
}

pub fn Period.record_count(self) -> Int { @records.size }

pub fn Period.good_pieces(self) -> Fraction { @total(record => Fraction(record.good_pieces)) }

pub fn Period.setups(self, step: Step) -> Fraction {
  @total(record => Fraction(usage(record, step).setups else 0))
}

// Returns the rates of one step, or none if no good piece was finished.
pub fn Period.rates_at(self, steps: [Step], at: Int) -> Rates? {
  if @good_pieces().is_zero() { return none }

  leaving = @total(record => pieces_entering(record, steps[at + 1..]))
  scrapped = @total(record => Fraction(usage(record, steps[at]).scrapped))
  hours = @total(record => Fraction.from_decimal(usage(record, steps[at]).machine_hours))
  Rates {
    scrap: scrapped.over(leaving),
    hours: hours.over(leaving.plus(scrapped)),
    setup_hours: @hours_per_setup(steps[at]),
  }
}

fn Period.hours_per_setup(self, step: Step) -> Fraction {
  setups = @setups(step)
  if setups.is_zero() { return Fraction(0) }
  @total(record => Fraction.from_decimal(usage(record, step).setup_hours else 0)).over(setups)
}

pub fn Period.rates(self, steps: [Step]) -> List<Rates>? {
  var rates = List<Rates>()
  for at in 0..steps.size { rates.push(try @rates_at(steps, at)) }
  rates
}

pub type Prices = baseline | actual

// Returns what was spent on material, machine time and setups.
pub fn Period.spending(self, steps: [Step], prices: Prices) -> Fraction {
  @total(record => {
    var spent = Fraction(0)
    for at, step in steps {
      material_price = match prices {
        :baseline => step.material_price
        :actual => record.material_prices.get(step.name) else step.material_price
      }

      material = pieces_entering(record, steps[at..]).times(Fraction.from_decimal(material_price))
      Usage { machine_hours, setup_hours, .. } = usage(record, step)
      hours = Fraction.from_decimal(machine_hours).plus(Fraction.from_decimal(setup_hours else 0))
      spent = spent.plus(material.plus(hours.times(Fraction.from_decimal(step.machine_hour_price))))
    }

    spent
  })
}

fn Period.total(self, figure: fn(Record) -> Fraction) -> Fraction {
  // Whole records are added apart from the others, because they share a denominator.
  var whole = Fraction(0), partial = Fraction(0)
  for record in @records {
    length = record.days().count()
    inside = record.days().shared_with(@days)
    if inside == length {
      whole = whole.plus(figure(record))
    } else {
      partial = partial.plus(figure(record).times(Fraction(inside, length)))
    }
  }

  whole.plus(partial)
}

fn usage(record: Record, step: Step) -> Usage {
  if record.stood_still() { return Usage { scrapped: 0, machine_hours: 0 } }
  record.steps.get(step.name) else panic("a checked record has figures for every step")
}

// Returns how many pieces entered these steps, which are the last ones of the process.
fn pieces_entering(record: Record, last_steps: [Step]) -> Fraction {
  var pieces = Fraction(record.good_pieces)
  for step in last_steps { pieces = pieces.plus(Fraction(usage(record, step).scrapped)) }
  pieces
}

// Returns what it costs to finish this many good pieces, if each step runs at the given rates. A
// scrapped piece takes with it all that the earlier steps spent on it, which is why ideas at
// different steps overlap too.
pub fn cost(steps: [Step], rates: [Rates], good_pieces: Fraction) -> Fraction {
  require rates.size == steps.size

  var piece_cost = Fraction(0)
  for at, step in steps { piece_cost = rates[at].piece_cost(step, piece_cost) }
  piece_cost.times(good_pieces)
}

// Returns what a piece has cost when it leaves this step good, given what it had cost on entering.
pub fn Rates.piece_cost(self, step: Step, so_far: Fraction) -> Fraction {
  material = Fraction.from_decimal(step.material_price)
  machine = @hours.times(Fraction.from_decimal(step.machine_hour_price))
  so_far.plus(material.plus(machine)).times(@scrap.plus(Fraction(1)))
}

// Returns what this many setups at each step cost at the given rates. Scrap has no part in it.
pub fn setup_cost(steps: [Step], rates: [Rates], setups: [Fraction]) -> Fraction {
  require rates.size == steps.size and setups.size == steps.size

  var total = Fraction(0)
  for at, step in steps {
    if setups[at].is_zero() { continue }
    hours = setups[at].times(rates[at].setup_hours)
    total = total.plus(hours.times(Fraction.from_decimal(step.machine_hour_price)))
  }

  total
}

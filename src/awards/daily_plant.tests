// A second imaginary plant, which is run a day at a time for any_day.tests. Unlike the one in
// quarterly_plant.tests, its ideas come and go on any day, do better and worse from month to month,
// and may do harm. Nothing here calls the library's arithmetic.
import ./line { Line, steps }
import ./money { Money }
import ./plain_credits { without_refused_advances }
import ./process { Forecast, Idea, Percent, Process, Record }
import ./samples { day }

// A month is one record. The 14 of them take in 29 February 2028.
pub const month_days = 40
pub const all_days = 14 * month_days

pub type StepNumber = Int where 0 <= it <= 2
pub type Day = Int where 0 <= it <= 400
pub type ScrapCut = Int where -1 <= it <= 2
pub type TimeCut = Int where -4 <= it <= 9
pub type Millions = Int where 0 <= it <= 6
pub type Batches = Int where 0 <= it <= 6

// What an idea takes off a Line's figures at one step.
pub data Cut { scrap: ScrapCut, time: TimeCut, setup: TimeCut }

// An idea as it really works.
pub data Truth {
  step: StepNumber,
  monthly: [Cut; 14],
  at_next_step: Cut?,
  adopted: Day,
  withdrawn_after: Day?,
  forecast: Percent,
  advance: Millions,
}

pub type Truths = List<Truth> where it.size <= 5

// The output is in pieces a day. Each idea's forecast is about four million. The batches are for a
// day too, and are none in a plant that records no setups.
pub data World { ideas: Truths, output: [Millions; 14], batches: [Batches; 14]? }

fn World.batches_on(self, today: Int) -> Int {
  if @batches is some(monthly) { monthly[today / month_days] } else { 0 }
}

const start = "2027-09-01"

pub fn Truth.is_in_use(self, today: Int) -> Bool {
  @adopted <= today < @adopted + (@withdrawn_after else all_days)
}

fn Truth.improve(self, edit line: Line, today: Int) {
  if not @is_in_use(today) { return }

  line.scrap[@step] -= @monthly[today / month_days].scrap
  line.time[@step] -= @monthly[today / month_days].time
  line.setup[@step] -= @monthly[today / month_days].setup
  if @at_next_step is some(cut) {
    line.scrap[(@step + 1) % 3] -= cut.scrap
    line.time[(@step + 1) % 3] -= cut.time
    line.setup[(@step + 1) % 3] -= cut.setup
  }
}

// Returns what the idea at this position took off each day's cost, given only the ideas before it.
pub fn World.true_savings(self, position: Int) -> List<F64> {
  idea = @ideas[position]
  List.filled_by(all_days, today => {
    var line = Line {}
    for at, other in @ideas {
      if (other.adopted, at) < (idea.adopted, position) { other.improve(edit line, today) }
    }

    before = line.cost(@output[today / month_days], @batches_on(today))
    idea.improve(edit line, today)
    before - line.cost(@output[today / month_days], @batches_on(today))
  })
}

// Returns the process as the plant would report it, with no advance that would have it refused.
pub fn World.process(self, splits_records: Bool = false) -> Process {
  without_refused_advances(@as_reported(splits_records))
}

// An idea is named for its position.
pub fn World.as_reported(self, splits_records: Bool = false) -> Process {
  var output = List<Record>(), first = 0, line = Line {}
  for today in 0..=all_days {
    is_change = today == all_days
      or today % month_days == 0
      or @ideas.any(idea => idea.is_in_use(today) != idea.is_in_use(today - 1))
    if not is_change { continue }

    if today > 0 {
      days = today - first
      batches = @batches.map(_ => @batches_on(first) * days)
      spell = record(line, first, today - 1, @output[first / month_days] * days, batches)
      if splits_records or first % month_days == 0 {
        output.push(spell)
      } else {
        add_to(edit output[output.size - 1], spell)
      }
    }

    (first, line) = (today, Line {})
    if today < all_days {
      for idea in @ideas { idea.improve(edit line, today) }
    }
  }

  ideas = List.filled_by(@ideas.size, at => @ideas[at].as_reported("{at}"))
  baseline = record(Line {}, -90, -1, 1, @batches.map(_ => 1))
  Process { name: "rings", steps: steps(), baseline, output, ideas }
}

fn record(line: Line, first: Int, last: Int, millions: Int, batches: Int?) -> Record {
  Record {
    from: day(start, first),
    to: day(start, last),
    good_pieces: millions * 1_000_000,
    steps: line.usage(millions, batches),
  }
}

fn add_to(edit total: Record, more: Record) {
  total.to = more.to
  total.good_pieces += more.good_pieces
  for step, usage in more.steps {
    edit sum = total.steps[step]
    sum.scrapped += usage.scrapped
    sum.machine_hours += usage.machine_hours
    if usage.setups is some(setups) { sum.setups = (sum.setups else 0) + setups }
    if usage.setup_hours is some(hours) { sum.setup_hours = (sum.setup_hours else 0) + hours }
  }
}

fn Truth.as_reported(self, name: Str) -> Idea {
  forecast = Forecast {
    scrap_cut_percent: @forecast,
    time_cut_percent: @forecast,
    setup_cut_percent: @forecast,
  }

  var changes = Map.of_pairs([("{@step}", forecast)])
  if @at_next_step is not none {
    changes["{(@step + 1) % 3}"] = Forecast { time_cut_percent: 1 }
  }

  Idea {
    name,
    team: "days",
    changes,
    adopted: day(start, @adopted),
    withdrawn: @withdrawn_after.map(days => day(start, @adopted + days)),
    forecast_pieces: 1_460_000_000,
    advance: Money(2_000_000 * @advance),
  }
}

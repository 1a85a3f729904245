// Runs of consecutive days.
import time { Date, DayNumber }

// The days from `first` to `last`, including both.
pub data Days { first: DayNumber, last: DayNumber } where first <= last

pub fn Days.count(self) -> Int { @last - @first + 1 }

// Returns how many days are in both runs.
pub fn Days.shared_with(self, other: Days) -> Int {
  max(min(@last, other.last) - max(@first, other.first) + 1, 0)
}

// Returns true if some of these days come before `day`, and some don't.
pub fn Days.is_split_by(self, day: Int) -> Bool { @first < day <= @last }

// Splits the run so that each of these days, if it's inside, begins a new one.
pub fn Days.split(self, starts: [Int]) -> List<Days> {
  // Each day is in just one of the runs, and none of them goes on past a start.
  claim result.size > 0 and result[0].first == @first and result[result.size - 1].last == @last
  claim every at in 1..result.size { result[at].first == result[at - 1].last + 1 }
  claim every run in result {
    every start in starts { not run.is_split_by(start) }
  }

  var runs = List<Days>(), rest = self
  for start in starts.sorted() {
    if not rest.is_split_by(start) { continue }
    runs.push(Days { first: rest.first, last: start - 1 })
    rest = Days { first: start, last: rest.last }
  }

  runs + [rest]
}

pub fn Days.first_date(self) -> Date { Date.from_day_number(@first) }

pub fn Days.last_date(self) -> Date { Date.from_day_number(@last) }

expect Days { first: 3, last: 3 }.count() == 1
expect Days { first: 1, last: 5 }.shared_with(Days { first: 5, last: 9 }) == 1
expect Days { first: 1, last: 5 }.shared_with(Days { first: 8, last: 9 }) == 0

expect Days { first: 1, last: 5 }.split([5, 1, 9, 5])
  == [Days { first: 1, last: 4 }, Days { first: 5, last: 5 }]

// The months that a search asks for, and the years that they fall into.
import time

pub type Month = Int where 1 <= it <= 12

pub const all_months: List<Month> = [1, 2, 3, 4, 5, 6, 7, 8, 9, 10, 11, 12]

pub fn month_before(month: Month) -> Month {
  if month == 1 { 12 } else { month - 1 }
}

pub fn month_after(month: Month) -> Month {
  if month == 12 { 1 } else { month + 1 }
}

// A season is any set of months. It has no first or last, so there's nothing to go wrong at New
// Year.
pub type Season { chosen: [Bool; 12] }

pub fn Season.new(months: [Month]) -> Season {
  claim every month: Month { result.has(month) == months.has(month) }

  var chosen = [false; 12]
  for month in months { chosen[month - 1] = true }
  Season { chosen }
}

pub fn Season.has(self, month: Month) -> Bool { @chosen[month - 1] }

pub fn Season.months(self) -> List<Month> { all_months.filter(month => @has(month)) }

pub fn Season.toggle(edit self, month: Month) {
  claim every other: Month { (@has(other) != (old self).has(other)) == (other == month) }

  @chosen[month - 1] = not @chosen[month - 1]
}

pub fn Season.including(self, month: Month) -> Season {
  claim every other: Month { result.has(other) == (other == month or @has(other)) }

  var chosen = copy @chosen
  chosen[month - 1] = true
  Season { chosen }
}

// If a run of months crosses New Year, the season's year goes from the `first` of its months in one
// calendar year to the `last` of them in the next. For Dec–Feb, those are December and February.
pub data Crossing { first: Month, last: Month }

// Returns none if the season's year is a calendar year, as it is with all twelve months.
pub fn Season.crossing(self) -> Crossing? {
  spec is_all_year = every month: Month { @has(month) }
  claim (result is not none) == (@has(12) and @has(1) and not is_all_year)
  claim if result is some(months) {
    months.last + 1 < months.first and every month: Month {
      month > months.first or @has(month) == (month <= months.last or month == months.first)
    }
  }

  last = try @crossing_last()
  first =
    all_months.first_where(month => month > last and @has(month)) else panic("December is chosen")
  Crossing { first, last }
}

// This is all that a date's year needs, and a search works that out for thousands of casts.
fn Season.crossing_last(self) -> Month? {
  if not (@has(12) and @has(1)) { return none }
  for month in 1..12 {
    if not @has(month + 1) { return month }
  }

  none
}

pub fn Season.crosses_new_year(self) -> Bool { @crossing() is not none }

// Each run of months is all in the year in which it begins.
pub fn Season.year_of(self, date: time.Date) -> Int {
  claim result == @year_begun(date.year, date.month)

  if @crossing_last() is some(last) and date.month <= last { date.year - 1 } else { date.year }
}

// A date is counted with the year before if its run of months began then, and all twelve have no
// beginning. This makes no use of `crossing`, so that it can judge `year_of`.
pub spec fn Season.year_begun(self, year: Int, month: Month) -> Int {
  runs_from_december = @has(12) and every earlier: Month { earlier > month or @has(earlier) }
  is_all_year = every other: Month { @has(other) }
  if runs_from_december and not is_all_year { year - 1 } else { year }
}

// Whichever way you go round from the one month to the other, you pass one that isn't chosen.
pub spec fn Season.are_apart(self, one: Month, other: Month) -> Bool {
  @has_break(one, other) and @has_break(other, one)
}

spec fn Season.has_break(self, from: Month, to: Month) -> Bool {
  any between: Month {
    0 < (between - from).floor_mod(12) < (to - from).floor_mod(12) and not @has(between)
  }
}

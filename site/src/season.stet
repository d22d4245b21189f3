// The months that a search asks for, and the years that they fall into.

pub type Month = Int where 1 <= it <= 12

pub const all_months: List<Month> = [1, 2, 3, 4, 5, 6, 7, 8, 9, 10, 11, 12]

pub fn month_before(month: Month) -> Month {
  if month == 1 { 12 } else { month - 1 }
}

pub fn month_after(month: Month) -> Month {
  if month == 12 { 1 } else { month + 1 }
}

// A season is any set of months. It has no first or last, so there's nothing to go wrong at New
// Year.
pub type Season { chosen: [Bool; 12] }

pub fn Season.new(months: [Month]) -> Season {
  claim every month: Month { result.has(month) == months.has(month) }

  var chosen = [false; 12]
  for month in months { chosen[month - 1] = true }
  Season { chosen }
}

pub fn Season.has(self, month: Month) -> Bool { @chosen[month - 1] }

pub fn Season.months(self) -> List<Month> { all_months.filter(month => @has(month)) }

pub fn Season.toggle(edit self, month: Month) {
  claim every other: Month { (@has(other) != (old self).has(other)) == (other == month) }

  @chosen[month - 1] = not @chosen[month - 1]
}

pub fn Season.including(self, month: Month) -> Season {
  claim every other: Month { result.has(other) == (other == month or @has(other)) }

  var chosen = copy @chosen
  chosen[month - 1] = true
  Season { chosen }
}

// Returns the month in which this season's year begins. That's January, unless a run of its months
// crosses New Year. Only that run's end is counted with the year before, so the year begins next.
pub fn Season.year_start(self) -> Month {
  claim if result > 1 { @has(12) and not @has(result) }
  claim every month: Month { month >= result or @has(month) }
  claim if result == 1 and @has(1) and @has(12) {
    every month: Month { @has(month) }
  }

  if not @has(12) { return 1 }
  for month in 1..13 {
    if not @has(month) { return month }
  }

  1
}

// Returns the first chosen month of a year that crosses New Year, or none if it doesn't cross.
pub fn Season.first_month(self) -> Month? {
  start = @year_start()
  if start == 1 { none } else { @months().first_where(month => month >= start) }
}

// A date is counted with the year before if its run of months began then, and all twelve have no
// beginning. This makes no use of `year_start` or `year_from`, so that it can judge them.
pub spec fn Season.year_of(self, year: Int, month: Month) -> Int {
  runs_from_december = @has(12) and every earlier: Month { earlier > month or @has(earlier) }
  is_all_year = every other: Month { @has(other) }
  if runs_from_december and not is_all_year { year - 1 } else { year }
}

// Whichever way you go round from the one month to the other, you pass one that isn't chosen.
pub spec fn Season.are_apart(self, one: Month, other: Month) -> Bool {
  @has_break(one, other) and @has_break(other, one)
}

spec fn Season.has_break(self, from: Month, to: Month) -> Bool {
  any between: Month {
    0 < (between - from).floor_mod(12) < (to - from).floor_mod(12) and not @has(between)
  }
}

// A year that begins in `start` is known by the calendar year in which it begins.
pub fn year_from(start: Month, year: Int, month: Month) -> Int {
  if month >= start { year } else { year - 1 }
}

// Two chosen months in a row are in the same year, even if they're December and January. All twelve
// months have to be cut somewhere, so they're left out.
pub proof fn season_is_never_split(season: Season, year: u16, month: Month, left_out: Month) {
  require season.has(month) and season.has(month_after(month)) and not season.has(left_out)

  spec start = season.year_start()
  spec next_year = if month == 12 { year + 1 } else { year }
  claim year_from(start, year, month) == year_from(start, next_year, month_after(month))
}

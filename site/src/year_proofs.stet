// What the search promises about her years.
import ./cast { Cast, months_between }
import ./period { Period, Year }
import ./search { Search }
import ./season { Month, month_before }

// Each end of the wider years is empty, or at least as far out as it was.
pub proof fn widening_the_years_loses_no_cast(search: Search, wider: Period, cast: Cast) {
  require if wider.first is some(first) { search.years.first is some(was) and first <= was }
  require if wider.last is some(last) { search.years.last is some(was) and last >= was }
  require search.judge(cast) is :qualifies(_)
  claim Search { ..search, years: wider }.judge(cast) is :qualifies(_)
}

pub proof fn with_no_years_only_the_month_counts(search: Search, cast: Cast) {
  require search.years.first is none and search.years.last is none
  claim search.is_in_months_and_years(cast) == search.season.has(cast.date.month)
}

pub proof fn other_seasons_go_by_the_calendar(search: Search, cast: Cast) {
  require not (search.season.has(12) and search.season.has(1))
    or every month: Month { search.season.has(month) }
  claim search.is_in_months_and_years(cast)
    == (search.season.has(cast.date.month) and search.years.has(cast.date.year))
}

// One harm is that she gets half a winter. So her years take both of two casts or neither, if every
// month from the one to the other is chosen. All twelve have to be cut somewhere.
pub proof fn years_never_cut_a_run_of_months(
  search: Search,
  earlier: Cast,
  later: Cast,
  left_out: Month,
) {
  require not search.season.has(left_out) and months_between(earlier, later) >= 0
  require every month: Month {
    if (month - earlier.date.month).floor_mod(12) <= months_between(earlier, later) {
      search.season.has(month)
    }
  }

  claim search.is_in_months_and_years(earlier) == search.is_in_months_and_years(later)
}

// The other is that she asks for one year, and gets casts from two winters, or from long before.
pub proof fn one_year_is_one_season(search: Search, year: Year, one: Cast, other: Cast) {
  require search.years.first == year and search.years.last == year
  require search.judge(one) is :qualifies(_) and search.judge(other) is :qualifies(_)
  claim -12 < months_between(one, other) < 12
  claim year <= one.date.year <= year + 1
}

// A run's first month is in its own calendar year. No run is cut, so the rest go with it.
pub proof fn a_run_is_in_the_year_in_which_it_begins(search: Search, cast: Cast) {
  require search.season.has(cast.date.month)
    and not search.season.has(month_before(cast.date.month))
  claim search.is_in_months_and_years(cast) == search.years.has(cast.date.year)
}

// Another harm is that she adds a month, and casts that it has nothing to do with change their
// year.
pub proof fn choosing_a_month_moves_no_other_run(search: Search, added: Month, cast: Cast) {
  require search.season.has(cast.date.month) and search.season.are_apart(added, cast.date.month)

  spec wider = Search { ..search, season: search.season.including(added) }
  claim wider.season.year_of(cast.date) == search.season.year_of(cast.date)
    and wider.judge(cast) == search.judge(cast)
}

// The page's state: the search, and all that follows from it.
import ./cast { Variable }
import ./cruises
import ./examples
import ./findings { find }
import ./outcomes { Funnel, indexes_from, outcomes_of }
import ./profile { Span }
import ./region { Region }
import ./search { Gap, Search }
import ./season { Month }
import ./thinning { Thinning }
import ./what_if

pub live casts = cruises.catalog()

pub var asked: Search = examples.all[0].search
pub var thinned_by = Thinning {}

pub live found = find(@casts, @asked, @thinned_by)
pub live cast_outcomes = outcomes_of(@found)
pub live funnel = Funnel(@cast_outcomes)
pub live listed = indexes_from(@cast_outcomes, :falls_short)
pub live kept = @found.kept.map(it => it.index)
pub live limits_needed = what_if.limits_needed(@found.verdicts)

pub fn ask(next: Search) { @asked = next }

pub fn toggle_month(month: Month) {
  var next = copy @asked
  next.season.toggle(month)
  ask(next)
}

// The last variable can't be turned off, since with none every cast would qualify.
pub fn toggle_variable(variable: Variable) {
  variables = Variable.all.filter(it => @asked.variables.has(it) != (it == variable))
  if not variables.is_empty() { ask(Search { ..@asked, variables }) }
}

pub fn set_range(range: Span) { ask(Search { ..@asked, range }) }

pub fn set_max_gap(max_gap: Gap) { ask(Search { ..@asked, max_gap }) }

pub fn set_region(region: Region) { ask(Search { ..@asked, region }) }

pub fn set_thinning(next: Thinning) { @thinned_by = next }

// Returns the cast that stands for this one's area and year.
pub fn kept_in_place_of(index: Size) -> Size? {
  area_year = @thinned_by.area_year(@casts[index], @asked.season)
  @found.kept.first_where(it => it.area_year == area_year)?.index
}

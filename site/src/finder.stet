// The page's state: the search in its address, and all that follows from that.
import router
import ./bands { Limit, Split }
import ./cast { Variable }
import ./cruises
import ./examples
import ./findings { find }
import ./link { Link, Slots, mentions_a_search }
import ./outcomes { Funnel, indexes_from, outcomes_of }
import ./period { Period }
import ./profile { Span }
import ./region { Region }
import ./search { Search }
import ./season { Month }
import ./thinning { Thinning }

pub live casts = cruises.catalog()

live linked = Link.read(name => router.query(name))
pub live is_link_damaged = @linked is none and mentions_a_search(name => router.query(name))
pub live shown = @linked else Link { asked: examples.all[0].search }
pub live asked = @shown.asked
pub live thinned_by = @shown.thinned_by

pub live splits_in_range =
  @asked.bands.splits.filter(it => @asked.range.top < it < @asked.range.bottom)

pub live found = find(@casts, @asked, @thinned_by)
pub live cast_outcomes = outcomes_of(@found)
pub live funnel = Funnel(@cast_outcomes)

// These are indexes into `casts`. The listed casts are those that a catalog's summary would offer.
pub live listed = indexes_from(@cast_outcomes, :falls_short)
pub live kept = @found.kept.map(it => it.index)

// Returns the cast that stands for this one's area and year.
pub fn kept_in_place_of(index: Size) -> Size? {
  area_year = @thinned_by.area_year(@casts[index], @asked.season)
  @found.kept.first_where(it => it.area_year == area_year)?.index
}

// Back undoes a run of changes together if they name the same `gesture`, as a slider's do. Any
// other change is a step of its own.
fn step_to(next: Link, gesture: Str = "") {
  if next != @shown or @is_link_damaged { router.step(next.address(), name: gesture) }
}

pub fn ask(next: Search, gesture: Str = "") {
  step_to(Link { ..@shown, asked: next }, gesture: gesture)
}

pub fn set_thinning(next: Thinning) { step_to(Link { ..@shown, thinned_by: next }) }

pub fn set_slots(slots: Slots) { step_to(Link { ..@shown, slots }) }

pub fn set_region(region: Region) { ask(Search { ..@asked, region }) }

pub fn set_years(years: Period) { ask(Search { ..@asked, years }) }

pub fn set_range(range: Span, gesture: Str = "") {
  ask(Search { ..@asked, range }, gesture: gesture)
}

pub fn set_limit(band: Int, limit: Limit, gesture: Str = "") {
  var next = copy @asked
  next.bands.set_limit(band, limit)
  ask(next, gesture: gesture)
}

pub fn add_split(depth: Split) {
  var next = copy @asked
  next.bands.add_split(depth)
  ask(next)
}

pub fn move_split(split: Int, depth: Split) {
  var next = copy @asked
  next.bands.move_split(split, depth)
  ask(next)
}

pub fn remove_split(split: Int) {
  var next = copy @asked
  next.bands.remove_split(split)
  ask(next)
}

pub fn toggle_month(month: Month) {
  var next = copy @asked
  next.season.toggle(month)
  ask(next)
}

// The last variable can't be turned off, since with none every cast would qualify.
pub fn toggle_variable(variable: Variable) {
  variables = Variable.all.filter(it => @asked.variables.has(it) != (it == variable))
  if not variables.is_empty() { ask(Search { ..@asked, variables }) }
}

// The page's state: the search, and all that follows from it.
import ./cruises
import ./examples
import ./findings { find }
import ./outcomes { Funnel, outcomes_of }
import ./search { Search }
import ./thinning { Thinning }

pub live casts = cruises.catalog()

pub var asked: Search = examples.all[0].search
pub var thinned_by = Thinning {}

pub live found = find(@casts, @asked, @thinned_by)
pub live cast_outcomes = outcomes_of(@found)
pub live funnel = Funnel(@cast_outcomes)

pub fn ask(next: Search) { @asked = next }

// What the search promises about holes in a qualifying cast.
import ./cast { Cast, Variable }
import ./profile { Profile, Span }
import ./search { Search }

// The harm to rule out is that she downloads a cast and finds a hole in it. Wherever she looks in
// her range, a stretch as long as the limit where it begins has a reading that passed its checks.
pub proof fn no_hole_in_a_qualifying_cast(
  search: Search,
  cast: Cast,
  variable: Variable,
  stretch: Span,
) {
  require search.judge(cast) is :qualifies(_) and search.variables.has(variable)
  require search.range.top <= stretch.top and stretch.bottom <= search.range.bottom
  require stretch.bottom - stretch.top >= search.bands.limit_at(stretch.top)
  claim cast.profiles.get(variable) is some(profile) and any reading in profile.good {
    reading.flag == :good and stretch.top <= reading.depth <= stretch.bottom
  }
}

// A range that's narrower than her limit has no such stretch. Even so, what she downloads of a
// qualifying cast has a good reading of each variable between her depths.
pub proof fn a_qualifying_cast_has_what_she_came_for(
  search: Search,
  cast: Cast,
  variable: Variable,
) {
  require search.judge(cast) is :qualifies(_) and search.variables.has(variable)
  claim cast.profiles.get(variable) is some(profile)
    and any reading in profile.excerpt(search.range).good {
      reading.flag == :good and search.range.top <= reading.depth <= search.range.bottom
    }
}

// Take any stretch of water with no good reading inside it. If some meter of it is in a band and
// between her depths, then all of it is within that band's limit.
pub proof fn no_gap_over_the_limit_of_a_band_that_it_reaches(
  search: Search,
  cast: Cast,
  variable: Variable,
  profile: Profile,
  gap: Span,
  band: Int,
  depth: Int,
) {
  require search.accepts(cast) and search.variables.has(variable)
  require cast.profiles.get(variable) is some(measured) and identical(measured, profile)
  require every reading in profile.good { not (gap.top < reading.depth < gap.bottom) }
  require 0 <= band < search.bands.limits.size
  require search.bands.top(band) <= depth < search.bands.bottom(band)
  require gap.top <= depth < gap.bottom and search.range.top <= depth < search.range.bottom
  claim gap.bottom - gap.top <= search.bands.limits[band]
}

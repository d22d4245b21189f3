// What an oceanographer asks for, and the verdict on each cast.
import ./bands { Bands }
import ./cast { Cast, Variable }
import ./profile { Depth, Span }
import ./region { Region }
import ./season { Season }
import ./share { Share }

pub data Search {
  region: Region,
  season: Season,
  variables: List<Variable>,
  range: Span,
  bands: Bands,
} where not variables.is_empty()

// A verdict names the first test that a cast fails. `unlisted` is all that a catalog would have
// told you: a variable wasn't measured, or the cast didn't go deep enough. The last two hold the
// worst gap in any requested variable.
pub type Verdict =
  | elsewhere
  | out_of_season
  | unlisted
  | falls_short
  | gappy(Share)
  | qualifies(Share)

// The brief's rule.
pub spec fn Search.accepts(self, cast: Cast) -> Bool {
  @region.encloses(cast.position) and @season.has(cast.date.month) and @is_covered(cast, @bands)
}

pub spec fn Search.is_covered(self, cast: Cast, bands: Bands) -> Bool {
  every variable in @variables {
    cast.profiles.get(variable) is some(profile) and profile.covers(@range, bands)
  }
}

pub fn Search.judge(self, cast: Cast) -> Verdict {
  claim (result is :qualifies(_)) == @accepts(cast)
  claim if result is :qualifies(gap) { @worst_gap(cast) == gap }

  // The reason that's given for turning a cast away is true.
  spec is_in_season = @region.encloses(cast.position) and @season.has(cast.date.month)
  spec is_offered = cast.lowered_to >= @range.bottom
    and every variable in @variables { cast.profiles.has(variable) }
  claim match result {
    :elsewhere => not @region.encloses(cast.position)
    :out_of_season => @region.encloses(cast.position) and not is_in_season
    :unlisted => is_in_season and not is_offered
    :falls_short => is_in_season
      and is_offered
      and every bands: Bands { not @is_covered(cast, bands) }
    :gappy(gap) => is_in_season and gap.width > gap.limit and @worst_gap(cast) == gap
    :qualifies(gap) => gap.width <= gap.limit
  }

  if not @region.has(cast.position) { return :elsewhere }
  if not @season.has(cast.date.month) { return :out_of_season }
  match @worst_gap(cast) {
    some(gap) => if gap.breaks_limit() { :gappy(gap) } else { :qualifies(gap) }
    none => if @is_listed(cast) { :falls_short } else { :unlisted }
  }
}

// A band is only used if it has some thickness between her depths.
pub fn Search.uses(self, band: Int) -> Bool { @bands.part_of(@range, band) is not none }

// Returns the smallest limit that the cast would meet in this band, or none if it would meet no
// limit there. An unused band asks nothing of it.
pub fn Search.widest_gap(self, cast: Cast, band: Int) -> Depth? {
  part = @bands.part_of(@range, band) else return 0
  var widest: Depth = 0
  for variable in @variables {
    profile = try cast.profiles.get(variable)
    if not profile.spans(@range) { return none }
    widest = max(widest, try profile.widest_gap(part))
  }

  widest
}

// Returns the gap that's the largest share of its limit, or none if the cast would meet no limits.
// A gap that reaches into several bands is tried in each, so it's held to the smallest limit.
pub fn Search.worst_gap(self, cast: Cast) -> Share? {
  claim @is_covered(cast, @bands) == (result is some(gap) and gap.width <= gap.limit)

  var worst = Share { width: 0, limit: 1 }
  for band, limit in @bands.limits {
    gap = Share { width: try @widest_gap(cast, band), limit }
    if gap.is_worse_than(worst) { worst = gap }
  }

  worst
}

fn Search.is_listed(self, cast: Cast) -> Bool {
  cast.lowered_to >= @range.bottom and @variables.all(variable => cast.profiles.has(variable))
}

// Counts the good readings of the requested variables in the depth range.
pub fn Search.count_good(self, cast: Cast) -> Int {
  claim result == @variables.sum(variable => match cast.profiles.get(variable) {
    some(profile) => profile.good.count(reading => @range.top <= reading.depth <= @range.bottom)
    none => 0
  })

  @variables.sum(variable => cast.profiles.get(variable)?.count_good(@range) else 0)
}

// The harm to rule out is that she downloads a cast and finds a hole in it. Wherever she looks in
// her range, a stretch as long as the limit where it begins has a reading that passed its checks.
pub proof fn no_hole_in_a_qualifying_cast(
  search: Search,
  cast: Cast,
  variable: Variable,
  stretch: Span,
) {
  require search.judge(cast) is :qualifies(_) and search.variables.has(variable)
  require search.range.top <= stretch.top and stretch.bottom <= search.range.bottom
  require stretch.bottom - stretch.top >= search.bands.limit_at(stretch.top)
  claim cast.profiles.get(variable) is some(profile) and any reading in profile.good {
    reading.flag == :good and stretch.top <= reading.depth <= stretch.bottom
  }
}

// A range that's narrower than her limit has no such stretch. Even so, what she downloads of a
// qualifying cast has a good reading of each variable between her depths.
pub proof fn a_qualifying_cast_has_what_she_came_for(
  search: Search,
  cast: Cast,
  variable: Variable,
) {
  require search.judge(cast) is :qualifies(_) and search.variables.has(variable)
  claim cast.profiles.get(variable) is some(profile)
    and any reading in profile.excerpt(search.range).good {
      reading.flag == :good and search.range.top <= reading.depth <= search.range.bottom
    }
}

// What an oceanographer asks for, and the verdict on each cast.
import ./cast { Cast, Variable }
import ./profile { Span }
import ./region { Region }
import ./season { Season }

pub const largest_gap = 11_000

pub type Gap = Int where 1 <= it <= largest_gap

pub data Search {
  region: Region,
  season: Season,
  variables: List<Variable>,
  range: Span,
  max_gap: Gap,
} where not variables.is_empty()

// A verdict names the first test that a cast fails. `unlisted` is all that a catalog would have
// told you: a variable wasn't measured, or the cast didn't go deep enough. The last two hold the
// widest gap in any requested variable.
pub type Verdict = elsewhere | out_of_season | unlisted | falls_short | gappy(Int) | qualifies(Int)

// The brief's rule.
pub spec fn Search.accepts(self, cast: Cast) -> Bool {
  @region.encloses(cast.position) and @season.has(cast.date.month) and @is_covered(cast, @max_gap)
}

pub spec fn Search.is_covered(self, cast: Cast, max_gap: Int) -> Bool {
  every variable in @variables {
    cast.profiles.get(variable) is some(profile) and profile.covers(@range, max_gap)
  }
}

pub fn Search.judge(self, cast: Cast) -> Verdict {
  claim (result is :qualifies(_)) == @accepts(cast)
  claim if result is :qualifies(gap) { @widest_gap(cast) == gap }

  // The reason that's given for turning a cast away is true.
  spec is_in_season = @region.encloses(cast.position) and @season.has(cast.date.month)
  spec is_offered = cast.lowered_to >= @range.bottom
    and every variable in @variables { cast.profiles.has(variable) }
  claim match result {
    :elsewhere => not @region.encloses(cast.position)
    :out_of_season => @region.encloses(cast.position) and not is_in_season
    :unlisted => is_in_season and not is_offered
    :falls_short => is_in_season and is_offered and not @is_covered(cast, largest_gap)
    :gappy(gap) => is_in_season and gap > @max_gap and @widest_gap(cast) == gap
    :qualifies(gap) => gap <= @max_gap
  }

  if not @region.has(cast.position) { return :elsewhere }
  if not @season.has(cast.date.month) { return :out_of_season }
  match @widest_gap(cast) {
    some(gap) => if gap <= @max_gap { :qualifies(gap) } else { :gappy(gap) }
    none => if @is_listed(cast) { :falls_short } else { :unlisted }
  }
}

// Returns the smallest limit on gaps that the cast would meet, or none if it would meet no limit.
pub fn Search.widest_gap(self, cast: Cast) -> Int? {
  claim every max_gap: Size {
    @is_covered(cast, max_gap) == (result is some(gap) and gap <= max_gap)
  }

  var widest = 0
  for variable in @variables {
    profile = try cast.profiles.get(variable)
    widest = max(widest, try profile.widest_gap(@range))
  }

  widest
}

fn Search.is_listed(self, cast: Cast) -> Bool {
  cast.lowered_to >= @range.bottom and @variables.all(variable => cast.profiles.has(variable))
}

// Counts the good readings of the requested variables in the depth range.
pub fn Search.count_good(self, cast: Cast) -> Int {
  claim result == @variables.sum(variable => match cast.profiles.get(variable) {
    some(profile) => profile.good.count(reading => @range.top <= reading.depth <= @range.bottom)
    none => 0
  })

  @variables.sum(variable => cast.profiles.get(variable)?.count_good(@range) else 0)
}

// The harm to rule out is that she downloads a cast and finds a hole in it. Wherever she looks in
// her range, a stretch as long as her limit has a reading that passed its checks.
pub proof fn no_hole_in_a_qualifying_cast(
  search: Search,
  cast: Cast,
  variable: Variable,
  stretch: Span,
) {
  require search.judge(cast) is :qualifies(_) and search.variables.has(variable)
  require search.range.top <= stretch.top and stretch.bottom <= search.range.bottom
  require stretch.bottom - stretch.top >= search.max_gap
  claim cast.profiles.get(variable) is some(profile) and any reading in profile.good {
    reading.flag == :good and stretch.top <= reading.depth <= stretch.bottom
  }
}

// A range that's narrower than her limit has no such stretch. Even so, what she downloads of a
// qualifying cast has a good reading of each variable between her depths.
pub proof fn a_qualifying_cast_has_what_she_came_for(
  search: Search,
  cast: Cast,
  variable: Variable,
) {
  require search.judge(cast) is :qualifies(_) and search.variables.has(variable)
  claim cast.profiles.get(variable) is some(profile)
    and any reading in profile.excerpt(search.range).good {
      reading.flag == :good and search.range.top <= reading.depth <= search.range.bottom
    }
}

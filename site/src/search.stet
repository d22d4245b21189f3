// What an oceanographer asks for, and the verdict on each cast. What follows from those
// verdicts is proved in hole_proofs.stet, band_proofs.stet and year_proofs.stet.
import ./bands { Bands }
import ./cast { Cast, Variable }
import ./period { Period, all_years }
import ./profile { Depth, Span }
import ./region { Region }
import ./season { Season }
import ./share { Share }

pub data Search {
  region: Region,
  season: Season,
  years: Period = all_years,
  variables: List<Variable>,
  range: Span,
  bands: Bands,
} where not variables.is_empty()

// A verdict names the first test that a cast fails. `unlisted` is all that a catalog would have
// told you: a variable wasn't measured, or the cast didn't go deep enough. The last two hold the
// worst gap in any requested variable.
pub type Verdict =
  | elsewhere
  | other_months
  | other_years
  | unlisted
  | falls_short
  | gappy(Share)
  | qualifies(Share)

// The brief's rule.
pub spec fn Search.accepts(self, cast: Cast) -> Bool {
  @region.encloses(cast.position) and @accepts_date(cast) and @is_covered(cast, @bands)
}

pub spec fn Search.accepts_date(self, cast: Cast) -> Bool {
  @season.has(cast.date.month) and @years.has(@season.year_begun(cast.date.year, cast.date.month))
}

pub spec fn Search.is_covered(self, cast: Cast, bands: Bands) -> Bool {
  every variable in @variables {
    cast.profiles.get(variable) is some(profile) and profile.covers(@range, bands)
  }
}

// Each requested variable is good at the ends and between, so wide enough limits would let it in.
pub spec fn Search.is_spanned(self, cast: Cast) -> Bool {
  every variable in @variables {
    cast.profiles.get(variable) is some(profile) and profile.spans(@range)
  }
}

// In every requested variable, the meter below this depth is in a gap that's no wider than this.
pub spec fn Search.bridges(self, cast: Cast, depth: Int, width: Int) -> Bool {
  every variable in @variables {
    cast.profiles.get(variable) is some(profile) and profile.bridges(depth, width)
  }
}

// The widest gap at this meter, in any requested variable, has just this width.
spec fn Search.has_gap(self, cast: Cast, depth: Int, width: Int) -> Bool {
  @bridges(cast, depth, width) and not @bridges(cast, depth, width - 1)
}

// Some meter of the range has this gap and limit. None has a larger share, or an equal one that's
// wider.
pub spec fn Search.is_worst(self, cast: Cast, gap: Share) -> Bool {
  is_there = any depth in @range.top..@range.bottom {
    @has_gap(cast, depth, gap.width) and @bands.limit_at(depth) == gap.limit
  }

  is_there and every depth in @range.top..@range.bottom {
    every width: Depth {
      (share, worst) = (width * gap.limit, gap.width * @bands.limit_at(depth))
      if @has_gap(cast, depth, width) { share < worst or (share == worst and width <= gap.width) }
    }
  }
}

pub fn Search.judge(self, cast: Cast) -> Verdict {
  claim (result is :qualifies(_)) == @accepts(cast)
  claim if result is :qualifies(gap) { @worst_gap(cast) == gap }

  // The reason that's given for turning a cast away is true.
  spec is_in_region = @region.encloses(cast.position)
  spec is_in_place_and_time = is_in_region and @accepts_date(cast)
  spec is_offered = cast.lowered_to >= @range.bottom
    and every variable in @variables { cast.profiles.has(variable) }
  claim match result {
    :elsewhere => not is_in_region
    :other_months => is_in_region and not @season.has(cast.date.month)
    :other_years => is_in_region and @season.has(cast.date.month) and not @accepts_date(cast)
    :unlisted => is_in_place_and_time and not is_offered
    :falls_short => is_in_place_and_time
      and is_offered
      and every bands: Bands { not @is_covered(cast, bands) }
    :gappy(gap) => is_in_place_and_time
      and @is_spanned(cast)
      and gap.width > gap.limit
      and @worst_gap(cast) == gap
    :qualifies(gap) => gap.width <= gap.limit
  }

  if not @region.has(cast.position) { return :elsewhere }
  if not @season.has(cast.date.month) { return :other_months }
  if not @is_in_months_and_years(cast) { return :other_years }
  match @worst_gap(cast) {
    some(gap) => if gap.breaks_limit() { :gappy(gap) } else { :qualifies(gap) }
    none => if @is_listed(cast) { :falls_short } else { :unlisted }
  }
}

pub fn Search.is_in_months_and_years(self, cast: Cast) -> Bool {
  claim result == @accepts_date(cast)

  @season.has(cast.date.month) and @years.has(@season.year_of(cast.date))
}

// A band is only used if it has some thickness between her depths.
pub fn Search.uses(self, band: Int) -> Bool { @bands.part_of(@range, band) is not none }

// Returns the smallest limit that the cast would meet in this band, or none if it would meet no
// limit there. An unused band asks nothing of it.
pub fn Search.widest_gap(self, cast: Cast, band: Int) -> Depth? {
  require 0 <= band < @bands.limits.size
  claim if @uses(band) { (result is not none) == @is_spanned(cast) } else { result == 0 }
  claim if result is some(gap) and @bands.part_of(@range, band) is some(part) {
    every depth in part.top..part.bottom { @bridges(cast, depth, gap) }
  }

  claim if result is some(gap) and @bands.part_of(@range, band) is some(part) {
    any depth in part.top..part.bottom { not @bridges(cast, depth, gap - 1) }
  }

  part = @bands.part_of(@range, band) else return 0
  var widest: Depth = 0
  for at, variable in @variables {
    invariant every seen in @variables[..at] {
      cast.profiles.get(seen) is some(profile)
        and profile.spans(@range)
        and every depth in part.top..part.bottom { profile.bridges(depth, widest) }
    }

    invariant widest == 0
      or any depth in part.top..part.bottom { not @bridges(cast, depth, widest - 1) }

    profile = try cast.profiles.get(variable)
    if not profile.spans(@range) { return none }
    widest = max(widest, try profile.widest_gap(part))
  }

  widest
}

// Returns the gap that's the largest share of its limit, or none if the cast would meet no limits.
// A gap that reaches into several bands is tried in each, so it's held to the smallest limit.
pub fn Search.worst_gap(self, cast: Cast) -> Share? {
  claim @is_covered(cast, @bands) == (result is some(gap) and gap.width <= gap.limit)
  claim if result is some(gap) { @is_worst(cast, gap) }
  claim (result is not none) == @is_spanned(cast)

  var worst = Share { width: 0, limit: 1 }
  for band, limit in @bands.limits {
    invariant if @bands.band_at(@range.top) < band { @is_spanned(cast) }
    invariant worst.width == 0 or any depth in @range.top..@range.bottom {
      @has_gap(cast, depth, worst.width) and @bands.limit_at(depth) == worst.limit
    }

    invariant every seen in 0..band {
      @widest_gap(cast, seen) is some(width)
        and not Share { width, limit: @bands.limits[seen] }.is_worse_than(worst)
    }

    gap = Share { width: try @widest_gap(cast, band), limit }
    if gap.is_worse_than(worst) { worst = gap }
  }

  worst
}

fn Search.is_listed(self, cast: Cast) -> Bool {
  cast.lowered_to >= @range.bottom and @variables.all(variable => cast.profiles.has(variable))
}

// Counts the good readings of the requested variables in the depth range.
pub fn Search.count_good(self, cast: Cast) -> Int {
  claim result == @variables.sum(variable => match cast.profiles.get(variable) {
    some(profile) => profile.good.count(reading => @range.top <= reading.depth <= @range.bottom)
    none => 0
  })

  @variables.sum(variable => cast.profiles.get(variable)?.count_good(@range) else 0)
}

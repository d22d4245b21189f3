// What a search would find if one of its settings were different.
import ./bands { Bands, Limit }
import ./cast { Cast }
import ./findings { is_better, merit_of }
import ./search { Search }
import ./season { all_months }
import ./thinning { Merit }

spec fn would_qualify(cast: Cast, asked: Search, month: Int) -> Bool {
  season = asked.season.including(cast.date.month)
  cast.date.month == month
    and asked.region.encloses(cast.position)
    and asked.years.has(season.year_begun(cast.date.year, cast.date.month))
    and asked.is_covered(cast, asked.bands)
}

// Returns how many casts would qualify in each month, from January on.
pub fn count_by_month(casts: [Cast], asked: Search) -> List<Int> {
  claim result.size == 12
  claim every month in 1..13 {
    result[month - 1] == casts.count(cast => would_qualify(cast, asked, month))
  }

  // Choosing a month can change the year that a run is in, so each has its own search.
  searches = all_months.map(month => Search { ..asked, season: asked.season.including(month) })
  var counts = List.filled(12, 0)
  for at, cast in casts {
    invariant every counted in 1..13 {
      counts[counted - 1] == casts[..at].count(seen => would_qualify(seen, asked, counted))
    }

    month = cast.date.month
    is_brought = searches[month - 1].judge(cast) is :qualifies(_)
    prove is_brought == would_qualify(cast, asked, month)
    if is_brought { counts[month - 1] += 1 }
  }

  counts
}

// Returns the years in which her region has a cast in her months, from the earliest on.
pub fn years_with_casts(casts: [Cast], asked: Search) -> List<Int> {
  claim every year: Int {
    result.has(year) == any cast in casts {
      asked.region.encloses(cast.position)
        and asked.season.has(cast.date.month)
        and asked.season.year_begun(cast.date.year, cast.date.month) == year
    }
  }

  var years = List<Int>()
  for cast in casts {
    if asked.region.has(cast.position) and asked.season.has(cast.date.month) {
      year = asked.season.year_of(cast.date)
      if not years.has(year) { years.push(year) }
    }
  }

  years.sorted()
}

// The cast would qualify if this band had this limit, and the others kept theirs.
spec fn would_qualify_at(cast: Cast, asked: Search, band: Int, limit: Int) -> Bool {
  (range, bands) = (asked.range, asked.bands)
  asked.region.encloses(cast.position)
    and asked.accepts_date(cast)
    and asked.is_spanned(cast)
    and every depth in range.top..range.bottom {
      is_in_band = bands.top(band) <= depth < bands.bottom(band)
      asked.bridges(cast, depth, if is_in_band { limit } else { bands.limit_at(depth) })
    }
}

// Returns how many casts would qualify with each of these limits in the band.
pub fn count_by_limit(casts: [Cast], asked: Search, band: Int, limits: [Limit]) -> List<Int> {
  require 0 <= band < asked.bands.limits.size
  claim result.size == limits.size
  claim every i, limit in limits {
    result[i] == casts.count(cast => would_qualify_at(cast, asked, band, limit))
  }

  var needs = List<Int>()
  for at, cast in casts {
    invariant every limit in limits {
      needs.count(needed => needed <= limit)
        == casts[..at].count(seen => would_qualify_at(seen, asked, band, limit))
    }

    if limit_needed(cast, asked, band) is some(needed) { needs.push(needed) }
  }

  limits.map(limit => needs.count(needed => needed <= limit))
}

// Returns the smallest limit in this band with which the cast would qualify, if any would do.
fn limit_needed(cast: Cast, asked: Search, band: Int) -> Int? {
  require 0 <= band < asked.bands.limits.size
  claim every limit: Limit {
    would_qualify_at(cast, asked, band, limit) == (result is some(needed) and needed <= limit)
  }

  if not asked.region.has(cast.position) or not asked.is_in_months_and_years(cast) { return none }
  for other, limit in asked.bands.limits {
    invariant every seen in 0..other {
      seen == band
        or (asked.widest_gap(cast, seen) is some(gap) and gap <= asked.bands.limits[seen])
    }

    if other != band and (try asked.widest_gap(cast, other)) > limit { return none }
  }

  prove asked.uses(asked.bands.band_at(asked.range.top))
  try asked.widest_gap(cast, band)
}

// The bands that would let one cast qualify. Its merit is as it stands under the present ones.
pub data Offer { index: Size, merit: Merit, bands: Bands }

// The splits stay. A limit only changes by going up, and then a meter less wouldn't do for the
// cast.
spec fn is_just_enough(raised: Bands, cast: Cast, asked: Search) -> Bool {
  raised.splits == asked.bands.splits and every band, limit in raised.limits {
    is_needed = asked.bands.part_of(asked.range, band) is some(part)
      and any depth in part.top..part.bottom { not asked.bridges(cast, depth, limit - 1) }
    limit == asked.bands.limits[band] or (limit > asked.bands.limits[band] and is_needed)
  }
}

// Takes the best of the casts that fail only for their gaps, and raises the limits that it breaks.
pub fn offer(casts: [Cast], asked: Search) -> Offer? {
  claim (result is none) == every cast in casts { asked.judge(cast) is not :gappy(_) }
  claim if result is some(found) {
    asked.judge(casts[found.index]) == :gappy(found.merit.worst_gap)
      and found.merit.good_readings == asked.count_good(casts[found.index])
      and found.merit.date == casts[found.index].date
      and every cast in casts {
        if asked.judge(cast) is :gappy(_) { not is_better(cast, found.merit, asked) }
      }
  }

  // Taking the offer does find something.
  claim if result is some(found) {
    Search { ..asked, bands: found.bands }.accepts(casts[found.index])
  }

  claim if result is some(found) { is_just_enough(found.bands, casts[found.index], asked) }

  (index, merit) = try best_gappy(casts, asked)
  Offer { index, merit, bands: raised_for(casts[index], asked) }
}

fn best_gappy(casts: [Cast], asked: Search) -> (Size, Merit)? {
  var best: (Size, Merit)? = none
  for index, cast in casts {
    :gappy(worst_gap) = asked.judge(cast) else continue
    merit = merit_of(cast, asked, worst_gap)
    if best is some((_, holder)) and not merit.beats(holder) { continue }
    best = (index, merit)
  }

  best
}

fn raised_for(cast: Cast, asked: Search) -> Bands {
  proved require asked.is_spanned(cast)
  claim asked.is_covered(cast, result) and is_just_enough(result, cast, asked)

  var bands = copy asked.bands
  for band, limit in asked.bands.limits {
    invariant every other in 0..bands.limits.size {
      asked.widest_gap(cast, other) is some(gap)
        and bands.limits[other]
          == if other < band {
            max(gap, asked.bands.limits[other])
          } else {
            asked.bands.limits[other]
          }
    }

    needed = asked.widest_gap(cast, band) else panic("it fails only for its gaps")
    if needed > limit { bands.set_limit(band, needed) }
  }

  prove every depth in asked.range.top..asked.range.bottom {
    bands.band_at(depth) == asked.bands.band_at(depth)
      and asked.bridges(cast, depth, bands.limit_at(depth))
  }

  bands
}

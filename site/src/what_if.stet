// What a search would find if one of its settings were different.
import ./bands { Bands }
import ./cast { Cast }
import ./search { Search }
import ./season { Season, all_months }
import ./thinning { Merit }

spec fn would_qualify(cast: Cast, asked: Search, month: Int) -> Bool {
  cast.date.month == month
    and asked.region.encloses(cast.position)
    and asked.is_covered(cast, asked.bands)
}

// Returns how many casts would qualify in each month, from January on.
pub fn count_by_month(casts: [Cast], asked: Search) -> List<Int> {
  claim result.size == 12
  claim every month in 1..13 {
    result[month - 1] == casts.count(cast => would_qualify(cast, asked, month))
  }

  all_year = Search { ..asked, season: Season(all_months) }
  var counts = List.filled(12, 0)
  for cast in casts {
    if all_year.judge(cast) is :qualifies(_) { counts[cast.date.month - 1] += 1 }
  }

  counts
}

// Returns how many casts would qualify with each of these limits in the band.
pub fn count_by_limit(casts: [Cast], asked: Search, band: Int, limits: [Int]) -> List<Int> {
  needs = casts.filter_map(cast => limit_needed(cast, asked, band))
  limits.map(limit => needs.count(needed => needed <= limit))
}

// Returns the smallest limit in this band with which the cast would qualify, if any would do.
fn limit_needed(cast: Cast, asked: Search, band: Int) -> Int? {
  if not asked.region.has(cast.position) or not asked.season.has(cast.date.month) { return none }
  for other, limit in asked.bands.limits {
    if other != band and (try asked.widest_gap(cast, other)) > limit { return none }
  }

  try asked.widest_gap(cast, band)
}

// The bands that would let one cast qualify. Its merit is as it stands under the present ones.
pub data Offer { index: Size, merit: Merit, bands: Bands }

// Takes the best of the casts that fail only for their gaps, and raises the limits that it breaks.
pub fn offer(casts: [Cast], asked: Search) -> Offer? {
  (index, merit) = try best_gappy(casts, asked)
  Offer { index, merit, bands: raised_for(casts[index], asked) }
}

fn best_gappy(casts: [Cast], asked: Search) -> (Size, Merit)? {
  var best: (Size, Merit)? = none
  for index, cast in casts {
    :gappy(worst_gap) = asked.judge(cast) else continue
    merit = Merit { worst_gap, good_readings: asked.count_good(cast), date: cast.date }
    if best is some((_, holder)) and not merit.beats(holder) { continue }
    best = (index, merit)
  }

  best
}

fn raised_for(cast: Cast, asked: Search) -> Bands {
  var bands = copy asked.bands
  for band, limit in asked.bands.limits {
    needed = asked.widest_gap(cast, band) else panic("it fails only for its gaps")
    if needed > limit { bands.set_limit(band, needed) }
  }

  bands
}

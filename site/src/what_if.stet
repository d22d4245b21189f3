// What a search would find if one of its settings were different.
import ./cast { Cast }
import ./search { Search, Verdict }
import ./season { Season, all_months }

spec fn would_qualify(cast: Cast, asked: Search, month: Int) -> Bool {
  cast.date.month == month
    and asked.region.encloses(cast.position)
    and asked.is_covered(cast, asked.bands)
}

// Returns how many casts would qualify in each month, from January on.
pub fn count_by_month(casts: [Cast], asked: Search) -> List<Int> {
  claim result.size == 12
  claim every month in 1..13 {
    result[month - 1] == casts.count(cast => would_qualify(cast, asked, month))
  }

  all_year = Search { ..asked, season: Season(all_months) }
  var counts = List.filled(12, 0)
  for cast in casts {
    if all_year.judge(cast) is :qualifies(_) { counts[cast.date.month - 1] += 1 }
  }

  counts
}

// Returns how many casts would qualify with each of these limits in the band.
pub fn count_by_limit(casts: [Cast], asked: Search, band: Int, limits: [Int]) -> List<Int> {
  needs = casts.filter_map(cast => limit_needed(cast, asked, band))
  limits.map(limit => needs.count(needed => needed <= limit))
}

// Returns the smallest limit in this band with which the cast would qualify, if any would do.
fn limit_needed(cast: Cast, asked: Search, band: Int) -> Int? {
  if not asked.region.has(cast.position) or not asked.season.has(cast.date.month) { return none }
  for other, limit in asked.bands.limits {
    if other != band and (try asked.widest_gap(cast, other)) > limit { return none }
  }

  try asked.widest_gap(cast, band)
}

// Returns the limit on gaps that each cast needs, leaving out those that no limit would save.
pub fn limits_needed(verdicts: [Verdict]) -> List<Int> {
  verdicts.filter_map(verdict => match verdict {
    :gappy(gap) | :qualifies(gap) => some(Int(gap.width))
    else => none
  })
}

// Runs a search over a whole catalog.
import ./band_proofs { ask_as_much, same_limits_give_the_same_verdict }
import ./cast { Cast }
import ./search { Search, Verdict }
import ./share { Share }
import ./thinning { Match, Merit, Thinning, thin }

// There's a verdict for each cast of the catalog. `kept` is what's listed, plotted and downloaded.
pub data Findings { verdicts: List<Verdict>, kept: List<Match> }

// The match is that of a qualifying cast, and has that cast's own figures.
spec fn describes(found: Match, casts: [Cast], search: Search, thinning: Thinning) -> Bool {
  cast = casts.get(found.index) else return false
  search.accepts(cast)
    and found.area_year == thinning.area_year(cast, search.season)
    and search.worst_gap(cast) == found.merit.worst_gap
    and found.merit.good_readings == search.count_good(cast)
    and found.merit.date == cast.date
}

// The cast's worst gap is a smaller share of its limit than the kept one's, or it ties and has more
// good readings, or ties on both and is earlier.
pub spec fn is_better(cast: Cast, kept: Merit, search: Search) -> Bool {
  gap = search.worst_gap(cast) else return false
  (share, kept_share) = (gap.width * kept.worst_gap.limit, kept.worst_gap.width * gap.limit)
  count = search.count_good(cast)
  share < kept_share
    or (share == kept_share and count > kept.good_readings)
    or (share == kept_share and count == kept.good_readings and cast.date < kept.date)
}

spec fn match_at(index: Size, casts: [Cast], search: Search, thinning: Thinning) -> Match? {
  cast = try casts.get(index)
  :qualifies(worst_gap) = search.judge(cast) else return none
  merit = Merit { worst_gap, good_readings: search.count_good(cast), date: cast.date }
  Match { index, area_year: thinning.area_year(cast, search.season), merit }
}

// The matches among the first `count` casts, in the catalog's order.
spec fn matches_among(count: Size, casts: [Cast], search: Search, thinning: Thinning) -> [Match] {
  if count == 0 { return [] }
  earlier = matches_among(count - 1, casts, search, thinning)
  if match_at(count - 1, casts, search, thinning) is some(found) {
    earlier + [found]
  } else {
    earlier
  }
}

// The worst gap comes from the cast's verdict, so that it isn't worked out twice.
pub fn merit_of(cast: Cast, search: Search, worst_gap: Share) -> Merit {
  Merit { worst_gap, good_readings: search.count_good(cast), date: cast.date }
}

pub fn find(casts: [Cast], search: Search, thinning: Thinning) -> Findings {
  claim result.verdicts == casts.map(cast => search.judge(cast))

  // Nothing is kept that doesn't qualify.
  claim every kept in result.kept { describes(kept, casts, search, thinning) }

  // No cast is kept twice, which would double its lines in the file and its weight in the median.
  claim every later in 0..result.kept.size {
    every earlier in 0..later { result.kept[earlier].index != result.kept[later].index }
  }

  // Without thinning, nothing that qualifies is lost.
  claim if not thinning.is_on {
    every index in 0..casts.size {
      if search.accepts(casts[index]) {
        any kept in result.kept { kept.index == index }
      }
    }
  }

  // With it, an area and year that had a qualifying cast still has one.
  claim every cast in casts {
    if search.accepts(cast) {
      any kept in result.kept {
        thinning.area_year(casts[kept.index], search.season)
          == thinning.area_year(cast, search.season)
      }
    }
  }

  // It has only one, and no qualifying cast there is better.
  claim if thinning.is_on {
    every later in 0..result.kept.size {
      every earlier in 0..later {
        result.kept[earlier].area_year != result.kept[later].area_year
      }
    }
  }

  claim every cast in casts {
    if thinning.is_on and search.accepts(cast) {
      any kept in result.kept {
        kept.area_year == thinning.area_year(cast, search.season)
          and not is_better(cast, kept.merit, search)
      }
    }
  }

  // Nothing but the matches decides what's kept, not even between two casts that tie.
  spec all_matches = matches_among(casts.size, casts, search, thinning)
  claim result.kept == if thinning.is_on { thin(all_matches) } else { all_matches }

  verdicts = casts.map(cast => search.judge(cast))
  var matches = List<Match>()
  for index, cast in casts {
    invariant matches == matches_among(index, casts, search, thinning)
    invariant every found in matches { describes(found, casts, search, thinning) }
    invariant every seen in 0..index {
      if search.accepts(casts[seen]) {
        any found in matches { found.index == seen }
      }
    }

    :qualifies(worst_gap) = verdicts[index] else continue
    area_year = thinning.area_year(cast, search.season)
    matches.push(Match { index, area_year, merit: merit_of(cast, search, worst_gap) })
  }

  Findings { verdicts, kept: if thinning.is_on { thin(matches) } else { matches } }
}

// Splitting a band leaves every meter's limit as it was, so it keeps the same casts, thinned or
// not.
pub proof fn same_limits_keep_the_same_casts(
  casts: [Cast],
  search: Search,
  other: Search,
  thinning: Thinning,
) {
  require ask_as_much(search, other)
  claim find(casts, search, thinning).kept == find(casts, other, thinning).kept

  same_limits_give_the_same_matches(casts.size, casts, search, other, thinning)
}

proof fn same_limits_give_the_same_matches(
  count: Size,
  casts: [Cast],
  search: Search,
  other: Search,
  thinning: Thinning,
) {
  require ask_as_much(search, other) and count <= casts.size
  claim matches_among(count, casts, search, thinning)
    == matches_among(count, casts, other, thinning)

  if count > 0 {
    same_limits_give_the_same_matches(count - 1, casts, search, other, thinning)
    same_limits_give_the_same_verdict(search, other, casts[count - 1])
  }
}

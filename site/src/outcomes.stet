// What became of each cast, and the totals that the page shows.
import ./cast { Cast }
import ./findings { Findings, find }
import ./search { Search, Verdict }
import ./thinning { Thinning }

// These are in order of how far the cast got. The map and the funnel show other months and other
// years alike, as `out_of_season`.
pub type Outcome = elsewhere | out_of_season | unlisted | falls_short | gappy | thinned | kept

pub fn Outcome.got_as_far_as(self, other: Outcome) -> Bool { Int(self) >= Int(other) }

// There's one for each cast of the catalog.
pub fn outcomes_of(found: Findings) -> List<Outcome> {
  claim result.size == found.verdicts.size
  claim every index in 0..result.size {
    (result[index] == :kept) == any kept in found.kept { kept.index == index }
  }

  claim every index in 0..result.size {
    result[index] == :kept or result[index] == unless_kept(found.verdicts[index])
  }

  var outcomes = found.verdicts.map(unless_kept)
  for kept in found.kept { outcomes[kept.index] = :kept }
  outcomes
}

fn unless_kept(verdict: Verdict) -> Outcome {
  match verdict {
    :elsewhere => :elsewhere
    :other_months | :other_years => :out_of_season
    :unlisted => :unlisted
    :falls_short => :falls_short
    :gappy(_) => :gappy
    :qualifies(_) => :thinned
  }
}

// How many casts are left after each test.
pub data Funnel {
  in_region: Int,
  in_season: Int,
  listed: Int,
  spanning: Int,
  qualifying: Int,
  kept: Int,
}

pub fn Funnel.new(outcomes: [Outcome]) -> Funnel {
  Funnel {
    in_region: count_from(outcomes, :out_of_season),
    in_season: count_from(outcomes, :unlisted),
    listed: count_from(outcomes, :falls_short),
    spanning: count_from(outcomes, :gappy),
    qualifying: count_from(outcomes, :thinned),
    kept: count_from(outcomes, :kept),
  }
}

// The headline's figure is the number of casts that qualify, however they're thinned.
pub proof fn total_is_of_the_qualifying_casts(
  casts: [Cast],
  search: Search,
  thinning: Thinning,
  outcomes: [Outcome],
) {
  require outcomes == outcomes_of(find(casts, search, thinning))
  claim Funnel(outcomes).qualifying == casts.count(cast => search.accepts(cast))

  prove every index in 0..casts.size {
    outcomes[index].got_as_far_as(:thinned) == search.accepts(casts[index])
  }
}

fn count_from(outcomes: [Outcome], least: Outcome) -> Int {
  outcomes.count(outcome => outcome.got_as_far_as(least))
}

// Returns the indexes of the casts that got at least this far.
pub fn indexes_from(outcomes: [Outcome], least: Outcome) -> List<Size> {
  var indexes = List<Size>()
  for index, outcome in outcomes {
    if outcome.got_as_far_as(least) { indexes.push(index) }
  }

  indexes
}

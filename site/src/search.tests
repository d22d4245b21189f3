import ./samples { banded, years_of, profile_at, sample_cast, share, span, winter_search }
import ./season { all_months }

test "a verdict names the first test that the cast fails" {
  search = winter_search()
  expect search.judge(sample_cast(longitude: 0, date: "2020-07-01")) == :elsewhere
  expect search.judge(sample_cast(date: "2020-03-01", oxygen: [])) == :other_months
  from_2020 = Search { ..search, years: years_of(2020, none) }
  expect from_2020.judge(sample_cast(date: "2019-03-01", oxygen: [])) == :other_months
  expect from_2020.judge(sample_cast(date: "2019-12-01", oxygen: [])) == :other_years
  expect search.judge(sample_cast(oxygen: [100, 150], lowered_to: 150)) == :unlisted
  expect search.judge(sample_cast(oxygen: [100, 150], bad: [200], lowered_to: 200)) == :falls_short
  expect search.judge(sample_cast(oxygen: [100, 200], bad: [150])) == :gappy(share(100, 50))
}

test "a gap may be as wide as the limit, and no wider" {
  expect winter_search().judge(sample_cast(oxygen: [100, 150, 200])) == :qualifies(share(50, 50))
  expect winter_search().judge(sample_cast(oxygen: [100, 151, 200])) == :gappy(share(51, 50))
}

test "both sides of the date line qualify, on both sides of New Year" {
  cast = sample_cast(longitude: each(17_900, -17_900), date: each("2019-12-31", "2020-01-01"))
  expect winter_search().judge(cast) == :qualifies(share(50, 50))
}

test "every requested variable has to cover the range by itself, and no other has to" {
  both = Search { ..winter_search(), variables: [:nitrate, :oxygen] }
  var cast = sample_cast()
  expect both.judge(cast) == :unlisted
  cast.profiles[:nitrate] = profile_at([100, 120, 200])
  expect both.judge(cast) == :gappy(share(80, 50))
  expect both.count_good(cast) == 6
  expect winter_search().judge(cast) == :qualifies(share(50, 50))
}

test "a cast with no good reading between her depths doesn't qualify, however small the gap" {
  narrow = Search { ..winter_search(), range: Span { top: 110, bottom: 140 } }
  expect narrow.judge(sample_cast(oxygen: [100, 150])) == :falls_short
  expect narrow.judge(sample_cast(oxygen: [100, 150], bad: [125])) == :falls_short
  expect narrow.judge(sample_cast(oxygen: [100, each(110, 125, 140), 150])) is :qualifies(_)
}

// The range is from 100 to 200 m.
fn verdict(oxygen: List<Depth>, bands: Bands) -> Verdict {
  Search { ..winter_search(), bands }.judge(sample_cast(oxygen: oxygen))
}

test "a gap that crosses a split has to meet the smaller limit in full, on either side" {
  expect verdict([100, 139, 200], banded([140], [50, 70])) == :gappy(share(61, 50))
  expect verdict([100, 161, 200], banded([160], [70, 50])) == :gappy(share(61, 50))
}

test "a gap that only touches a band doesn't have to meet its limit" {
  expect verdict([100, 139, 200], banded([139], [50, 70])) == :qualifies(share(61, 70))
  expect verdict([100, 161, 200], banded([161], [70, 50])) == :qualifies(share(61, 70))
}

test "a band needs no reading of its own, but the range does" {
  bands = banded([120, 130], [100, 50, 100])
  expect verdict([100, 150, 200], bands) == :qualifies(share(50, 50))
  expect verdict([100, 151, 200], bands) == :gappy(share(51, 50))
  narrow = Search { ..winter_search(), range: span(110, 140), bands }
  expect narrow.judge(sample_cast(oxygen: [100, 150])) == :falls_short
}

test "an unused band affects nothing, even where a gap runs on into it" {
  expect verdict([90, 150, 210], banded([100, 200], [1, 60, 1])) == :qualifies(share(60, 60))
  expect verdict([90, 150, 210], banded([101], [1, 60])) == :gappy(share(60, 1))
  expect verdict([90, 150, 210], banded([199], [60, 1])) == :gappy(share(60, 1))
}

test "the worst gap is the largest share of its limit, and of two equal shares, the wider" {
  expect verdict([100, 120, 200], banded([120], [20, 81])) == :qualifies(share(20, 20))
  expect verdict([100, 120, 200], banded([120], [40, 160])) == :qualifies(share(80, 160))
  expect verdict([100, 180, 200], banded([180], [160, 40])) == :qualifies(share(80, 160))
}

fn dates_taken(search: Search, dates: [Str]) -> List<Text> {
  dates.filter(date => search.judge(sample_cast(date: date)) is :qualifies(_)).map(it => Text(it))
}

test "one year is one winter, and not the end of one and the start of the next" {
  search = Search { ..winter_search(), years: years_of(2021, 2021) }
  dates = ["2020-12-31", "2021-01-01", "2021-02-28", "2021-12-01", "2022-02-28", "2022-12-01"]
  expect dates_taken(search, dates) == ["2021-12-01", "2022-02-28"]
}

test "a season that doesn't cross New Year goes by the calendar, and so do all twelve months" {
  dates = ["2020-12-31", "2021-01-01", "2021-12-31", "2022-01-01"]
  search = Search { ..winter_search(), season: Season(all_months), years: years_of(2021, 2021) }
  expect dates_taken(search, dates) == ["2021-01-01", "2021-12-31"]
  expect dates_taken(Search { ..search, season: Season([1, 2]) }, dates) == ["2021-01-01"]
  expect dates_taken(Search { ..search, season: Season([11, 12]) }, dates) == ["2021-12-31"]
}

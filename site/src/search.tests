import ./samples { profile_at, sample_cast, winter_search }

test "a verdict names the first test that the cast fails" {
  search = winter_search()
  expect search.judge(sample_cast(longitude: 0, date: "2020-07-01")) == :elsewhere
  expect search.judge(sample_cast(date: "2020-03-01", oxygen: [])) == :out_of_season
  expect search.judge(sample_cast(oxygen: [100, 150], lowered_to: 150)) == :unlisted
  expect search.judge(sample_cast(oxygen: [100, 150], bad: [200], lowered_to: 200)) == :falls_short
  expect search.judge(sample_cast(oxygen: [100, 200], bad: [150])) == :gappy(100)
}

test "a gap may be as wide as the limit, and no wider" {
  expect winter_search().judge(sample_cast(oxygen: [100, 150, 200])) == :qualifies(50)
  expect winter_search().judge(sample_cast(oxygen: [100, 151, 200])) == :gappy(51)
}

test "both sides of the date line qualify, on both sides of New Year" {
  cast = sample_cast(longitude: each(17_900, -17_900), date: each("2019-12-31", "2020-01-01"))
  expect winter_search().judge(cast) == :qualifies(50)
}

test "every requested variable has to cover the range by itself, and no other has to" {
  both = Search { ..winter_search(), variables: [:nitrate, :oxygen] }
  var cast = sample_cast()
  expect both.judge(cast) == :unlisted
  cast.profiles[:nitrate] = profile_at([100, 120, 200])
  expect both.judge(cast) == :gappy(80)
  expect both.count_good(cast) == 6
  expect winter_search().judge(cast) == :qualifies(50)
}

test "a cast with no good reading between her depths doesn't qualify, however small the gap" {
  narrow = Search { ..winter_search(), range: Span { top: 110, bottom: 140 } }
  expect narrow.judge(sample_cast(oxygen: [100, 150])) == :falls_short
  expect narrow.judge(sample_cast(oxygen: [100, 150], bad: [125])) == :falls_short
  expect narrow.judge(sample_cast(oxygen: [100, each(110, 125, 140), 150])) is :qualifies(_)
}

import ./profile { Depth }
import ./samples { banded, years_of, sample_cast, winter_search }

// Gives the name of the cast that's offered, and the limits. The range is from 100 to 200 m.
fn offered(bands: Bands, casts: [Cast]) -> Text {
  found = offer(casts, Search { ..winter_search(), bands }) else return "none"
  "{casts[found.index].name} {found.bands.limits.map(limit => "{limit}").join(" ")}"
}

test "a gap raises each limit that it breaks, and never that of an unused band" {
  casts = [sample_cast(oxygen: [90, 120, 180, 205])]
  expect offered(banded([100, 150, 180], [1, 10, 20, 24]), casts) == "A 1 60 60 25"
  expect offered(banded([150], [10, 70]), casts) == "A 60 70"
}

test "the offer is for the smallest share, then the most good readings, and then the earliest" {
  bands = banded([150], [10, 40])
  near = sample_cast(name: "near", oxygen: [100, 110, 120, 130, 140, 150, 200])
  fine: List<Depth> = [100, 120, 130, 140, 150, 170, 200]
  late = sample_cast(name: "late", date: "2020-01-16", oxygen: fine)
  early = sample_cast(name: "early", oxygen: fine)
  more = sample_cast(name: "more", date: "2020-01-17", oxygen: fine + [199])
  expect offered(bands, [late, near, more]) == "near 10 50"
  expect offered(bands, [early, more, late]) == "more 20 40"
  expect offered(bands, [late, early]) == "early 20 40"
}

test "nothing is offered for a cast that no limit would save" {
  casts = [sample_cast(oxygen: [100, 199]), sample_cast(date: "2020-07-01")]
  expect offered(banded([150], [10, 10]), casts) == "none"
}

test "the dial counts a month in the year that it would be in once it's chosen" {
  asked = Search { ..winter_search(), years: years_of(2021, 2021) }
  months = ["2021-01", "2021-03", "2021-09", "2021-11", "2021-12", "2022-02", "2022-10"]
  casts = months.map(month => sample_cast(date: "{month}-15"))
  expect count_by_month(casts, asked) == [0, 1, 0, 0, 0, 0, 0, 0, 1, 0, 1, 1]
}

test "neither the bars nor the offer count a cast from other years" {
  asked = Search { ..winter_search(), years: years_of(2021, none) }
  casts = [
    sample_cast(date: "2021-01-15", oxygen: [100, 160, 200]),
    sample_cast(date: "2021-12-15", oxygen: [100, 170, 200]),
  ]
  expect count_by_limit(casts, asked, 0, [60, 70]) == [0, 1]
  expect offer(casts, asked)?.index == 1
}

test "the years that are suggested are those of her region's seasons, once each and in order" {
  casts = [
    sample_cast(date: "2022-12-15"),
    sample_cast(date: "2020-01-15", oxygen: []),
    sample_cast(date: "2023-02-15"),
    sample_cast(date: "2016-07-15"),
    sample_cast(longitude: 0, date: "2017-12-15"),
  ]
  asked = Search { ..winter_search(), years: years_of(2020, 2020) }
  expect years_with_casts(casts, asked) == [2019, 2022]
}

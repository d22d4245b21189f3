import random { Rng }
import ./bands { Bands, Limit, Split }
import ./cast { Variable }
import ./period { Year }
import ./plain { Wish }
import ./profile { Depth }
import ./samples { banded, box, years_of, profile_at, sample_cast, winter_search }
import ./season { Month, Season, all_months }

fn names_kept(casts: [Cast], thinning: Thinning = Thinning { is_on: true }) -> List<Text> {
  find(casts, winter_search(), thinning).kept.map(kept => casts[kept.index].name)
}

test "the narrowest gap wins, even against more readings" {
  casts = [
    sample_cast(name: "many", oxygen: [100, 101, 102, 103, 150, 200]),
    sample_cast(name: "even", oxygen: [100, 130, 165, 200]),
  ]
  expect names_kept(casts) == ["even"]
  expect names_kept(casts, thinning: Thinning {}) == ["many", "even"]
}

test "a tie goes to more good readings in the range, and then to the first" {
  padded = sample_cast(name: "padded", oxygen: [0, 10, 100, 150, 200], bad: [110, 120])
  expect names_kept([padded, sample_cast(name: "more", oxygen: [100, 110, 150, 200])]) == ["more"]
  expect names_kept([sample_cast(name: "first"), padded]) == ["first"]
}

test "a full tie goes to the earlier date, wherever it is in the catalog" {
  late = sample_cast(name: "late", date: "2020-01-01")
  early = sample_cast(name: "early", date: "2019-12-31")
  expect names_kept([late, early]) == ["early"]
  expect names_kept([early, late]) == ["early"]
}

test "a finer cast that doesn't qualify can't push out one that does" {
  summer = sample_cast(name: "summer", date: "2020-07-01", oxygen: [100, 125, 150, 175, 200])
  expect names_kept([summer, sample_cast(name: "winter")]) == ["winter"]
}

test "a winter is one year, unless years go by the calendar" {
  casts = [
    sample_cast(name: "Dec 2019", date: "2019-12-31"),
    sample_cast(name: "Jan 2020", date: "2020-01-01"),
    sample_cast(name: "Dec 2020", date: "2020-12-01"),
  ]
  expect names_kept(casts) == ["Dec 2019", "Dec 2020"]
  by_calendar = Thinning { is_on: true, year_kind: :calendar }
  expect names_kept(casts, thinning: by_calendar) == ["Dec 2019", "Jan 2020"]
}

test "a winter that begins before December is one year too" {
  asked = Search { ..winter_search(), season: Season([11, 12, 1, 2]) }
  casts = ["2019-02-28", "2019-11-01", "2019-12-01", "2020-02-29", "2020-11-01"].map(
    date => sample_cast(name: date, date: date)
  )
  expect find(casts, asked, Thinning { is_on: true }).kept.map(kept => casts[kept.index].name)
    == ["2019-02-28", "2019-11-01", "2020-11-01"]
}

test "the date line divides areas as any other grid line does" {
  casts = [17_499, 17_500, 17_999, -18_000, -17_501, -17_500].map(
    longitude => sample_cast(name: "{longitude}", longitude: longitude)
  )
  expect names_kept(casts) == ["17499", "17500", "-18000", "-17500"]
  expect names_kept(casts, thinning: Thinning { is_on: true, area_size: 10 }) == ["17499", "-18000"]
}

expect names_kept([]) == []

fn best_with(bands: Bands, casts: [Cast]) -> List<Text> {
  found = find(casts, Search { ..winter_search(), bands }, Thinning { is_on: true })
  found.kept.map(kept => casts[kept.index].name)
}

test "the smaller share wins, however wide its gap, and however little smaller it is" {
  upper = sample_cast(name: "upper", oxygen: [100, 101, 121, 150, 175, 200])
  lower = sample_cast(name: "lower", oxygen: [100, 125, 150, 200])
  expect best_with(banded([150], [30, 100]), [upper, lower]) == ["lower"]

  // 29 of 6,351 and 50 of 10,950 are equal, so a meter on either limit decides it.
  expect best_with(banded([150], [6351, 10_951]), [upper, lower]) == ["lower"]
  expect best_with(banded([150], [6351, 10_949]), [lower, upper]) == ["upper"]
}

test "equal shares go to more good readings, whichever gap is wider" {
  narrow = sample_cast(name: "narrow", oxygen: [100, 125, 150, 175, 200])
  wide = sample_cast(name: "wide", oxygen: [100, 110, 120, 130, 150, 200])
  bands = banded([150], [50, 100])
  expect best_with(bands, [narrow, wide]) == ["wide"]
  fine = sample_cast(name: "fine", oxygen: [100, 125, 150, 160, 170, 180, 200])
  expect best_with(bands, [wide, fine]) == ["fine"]
}

// Depths, places and dates come from so few that casts often tie, and often lie on an edge.
fn crowded_cast(edit rng: Rng, name: Str) -> Cast {
  offsets = [-501, -500, -100, -1, 0, 99, 500, 501]
  var cast = sample_cast(
    name: name,
    latitude: offsets[rng.below(offsets.size)],
    longitude: offsets[rng.below(offsets.size)].floor_mod(36_000) - 18_000,
    date: "{rng.between(2019, 2020)}-{rng.between(1, 12).zero_pad(2)}-0{rng.between(1, 2)}",
  )
  for variable in [Variable.oxygen, Variable.nitrate] {
    var good = List<Depth>(), bad = List<Depth>()
    for depth in 80..=220 by 20 {
      if rng.chance(0.85) { good.push(depth) } else { bad.push(depth) }
    }

    cast.profiles[variable] = profile_at(good, bad: bad)
  }

  cast
}

// Splits are often on a reading or an end of the range, and shares are often equal.
fn crowded_bands(edit rng: Rng) -> (List<Split>, List<Limit>) {
  depths: List<Split> = [90, 100, 101, 120, 139, 140, 150, 160, 199, 200, 210]
  limits: List<Limit> = [19, 20, 40, 40, 60, 80, 80, 120]
  splits = rng.sample(depths, rng.between(1, 3)).sorted()
  (splits, List.filled_by(splits.size + 1, _ => limits[rng.below(limits.size)]))
}

test "where the equator meets the date line, any season and bands keep what the plain finder does" (
  seed: Int,
  thinning: Thinning,
) {
  var rng = random.new(seed), casts = List<Cast>(), months = List<Month>()
  for number in 0..40 { casts.push(crowded_cast(edit rng, "{number}")) }
  for month in all_months {
    if rng.chance(0.75) { months.push(month) }
  }

  (splits, limits) = if each(true, false) { crowded_bands(edit rng) } else { ([], [50]) }
  ends: List<(Year?, Year?)> = [(2019, 2019), (2020, none), (none, 2018), (2018, 2019)]
  (first, last) = if each(true, false) { ends[rng.below(ends.size)] } else { (none, none) }
  variables: List<Variable> = [:oxygen, :nitrate]
  asked = Search {
    ..winter_search(),
    region: box(175, -175, -5, 5),
    season: Season(months),
    years: years_of(first, last),
    variables,
    bands: banded(splits, limits),
  }

  wish = Wish {
    west: 175,
    east: -175,
    south: -5,
    north: 5,
    months: months.map(month => Int(month)),
    first_year: first.map(year => Int(year)),
    last_year: last.map(year => Int(year)),
    variables,
    bottom: 200,
    max_gap: limits[0],
    splits: List.filled_by(splits.size, i => (Int(splits[i]), Int(limits[i + 1]))),
  }

  expected = if thinning.is_on {
    wish.thinned_by(
      casts.sorted_by(cast => cast.date),
      thinning.area_size,
      cast => if thinning.year_kind == :season { wish.year_of(cast) } else { cast.date.year },
    )
  } else {
    wish.qualifying(casts)
  }

  expect find(casts, asked, thinning).kept.map(kept => casts[kept.index].name).sorted()
    == expected.map(cast => cast.name).sorted()
}

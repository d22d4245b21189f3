import test_tabs { css, open_tab }
import ./cruises { catalog }
import ./plain { Wish, southern_summer, two_bands }
import ./views/addresses { opening_link }
import ./views/readouts { expect_kept }
import ./views/steps { enter }

with test_tabs

test "the page opens on a winter search across the date line" {
  tab = open_tab("/")
  counts = Wish {}.funnel(catalog())
  expect tab.texts(css(".funnel b")) == counts
  expect tab.texts(css(".headline h2"))
    == ["The catalog lists {counts[2]} casts. {counts[4]} hold up."]
  expect tab.is_visible("Oxygen + Temperature · 100–900 m · Dec–Feb · 28°N to 53°N, 155°E to 155°W")
}

test "README.md's example gives the counts and the file that it shows" {
  set_time_limit(2m)
  tab = open_tab("/")
  expect tab.texts(css(".headline h2")) == ["The catalog lists 204 casts. 67 hold up."]
  enter(tab, "First year", "2021")
  expect tab.texts(css(".headline h2")) == ["The catalog lists 68 casts. 18 hold up."]
  expect tab.texts(css(".funnel b")) == ["1,194", "127", "68", "52", "18"]
  tab.click("Keep the best per area and year")
  tab.click("Download 13 casts")
  file = tab.downloads()[0]
  expect file.name == "made-up-ocean-profiles.csv" and file.text().lines().size == 1 + 503
  expect file.text().lines()[..4] == [
    "cast,date,latitude,longitude,variable,depth_m,value,unit",
    "TER451-06,2021-12-29,36.94,176.88,oxygen,75,269.3,umol/kg",
    "TER451-06,2021-12-29,36.94,176.88,oxygen,104,269.3,umol/kg",
    "TER451-06,2021-12-29,36.94,176.88,oxygen,136,251.1,umol/kg",
  ]
}

test "the funnel accounts for each of the 6,000 casts" {
  tab = open_tab("/")
  var left = 6000
  for i, loss in tab.texts(css(".funnel small")) {
    left -= loss.cut(' ').0.replace(",", "").to_int() else panic("a loss begins with its count")
    expect tab.texts(css(".funnel b"))[i] == left.with_commas()
  }

  expect left == Wish {}.qualifying(catalog()).size
}

test "a range that's narrower than the limit keeps only casts with a reading in it" {
  tab = open_tab(opening_link(vars: "oxygen", depths: "800_830"))
  expect tab.texts(css(".funnel b"))
    == Wish { variables: [:oxygen], top: 800, bottom: 830 }.funnel(catalog())
  tab.click("Download 79 casts")
  rows = tab.downloads()[0].text().lines()[1..].map(line => line.split(',').list())
  inside = rows.filter(row => row[5].to_int() is some(depth) and 800 <= depth <= 830)
  expect Set.of(inside.map(row => Text(row[0]))).size == 79
  expect tab.count(css(".stripe:has(.hole)")) == 204 - 79
}

test "the funnel, dial, map, profiles and download all follow the bands" {
  set_time_limit(2m)
  (tab, casts) = (open_tab(opening_link(gap: "50_300_150")), two_bands.qualifying(catalog()))
  expect tab.texts(css(".funnel b")) == ["1,194", "311", "204", "150", "83"]
  expect tab.texts(css(".dial [aria-pressed=true] small")) == ["15", "24", "44"]
  expect_kept(tab, casts)
  expect tab.texts(css(".readout li")) == ["Median at 300 m 165.1", "Median at 300 m 8.29"]
  tab.click("Download 83 casts")
  lines = tab.downloads()[0].text().lines().map(line => Text(line))
  expect lines.size == 1 + 3209 and lines == two_bands.file_lines(casts)
}

test "once there's a split, no caption speaks of a single limit" {
  set_time_limit(2m)
  tab = open_tab("/")
  tab.click("Keep the best per area and year")
  single = [
    "No gap over 100 m",
    "Gap over 100 m",
    "no gap that's over your limit. Suspect",
    "Widest gap",
    "whose widest gap is smallest, and then",
    "The bars show how many qualify at each limit.",
  ]
  for words in single { expect tab.has_text(css("body"), words) }
  enter(tab, "New split", "300")
  for words in single { expect not tab.has_text(css("body"), words) }
  expect tab.is_visible("No gap over its limit") and tab.is_visible("Gap over its limit")
  enter(tab, "Largest gap above 300 m", "50")
  expect tab.texts(css(".headline p"))[0]
    .ends_with("155°W · Gaps up to 50 m above 300 m and 100 m below 300 m")
}

test "an example replaces the whole search" {
  tab = open_tab("/")
  tab.click("Southern Ocean summer")
  expect tab.texts(css(".funnel b")) == southern_summer.funnel(catalog())
}

test "the download has the thinned casts, and each one's readings span the range with no wide gap" {
  tab = open_tab("/")
  tab.click("Keep the best per area and year")
  names = Wish {}.thinned(catalog(), 5, 12).map(cast => cast.name)
  tab.click("Download {names.size} casts")
  file = tab.downloads()[0].text()
  rows = file.lines()[1..].map(line => line.split(',').list())
  expect rows.all(row => names.has(row[0]))
  for name in names {
    for variable in ["oxygen", "temperature"] {
      depths =
        rows.filter(row => row[0] == name and row[4] == variable).filter_map(row => row[5].to_int())
      expect depths[0] <= 100 < depths[1]
      expect depths[depths.size - 2] < 900 <= depths[depths.size - 1]
      for i in 1..depths.size { expect depths[i] - depths[i - 1] <= 100 }
    }
  }
}

test "the widest search, which keeps thousands of casts, is still right" {
  set_time_limit(2m)
  tab = open_tab(
    opening_link(
      region: "-180_180_-90_90",
      months: "1_2_3_4_5_6_7_8_9_10_11_12",
      vars: "temperature_salinity",
      depths: "0_500",
      gap: "300",
    )
  )
  expect tab.is_visible("6,000")
  tab.type("Largest gap slider", "200")
  wish = Wish {
    west: -180,
    east: 180,
    south: -90,
    north: 90,
    months: List.filled_by(12, i => i + 1),
    variables: [:temperature, :salinity],
    top: 0,
    bottom: 500,
    max_gap: 200,
  }

  expect tab.texts(css(".funnel b")) == wish.funnel(catalog())
  tab.visit(tab.address().replace("gap=200", "gap=40_100_60_200_100_300_200"))
  banded = Wish { ..wish, max_gap: 40, splits: [(100, 60), (200, 100), (300, 200)] }
  expect tab.texts(css(".funnel b")) == banded.funnel(catalog())
  enter(tab, "First year", "2015")
  expect tab.texts(css(".funnel b")) == Wish { ..banded, first_year: 2015 }.funnel(catalog())
}

test "on a phone the page fits, and the search is changed in a sheet" {
  set_time_limit(2m)
  tab = open_tab("/")
  tab.resize(360, 740)
  expect not tab.overflows_horizontally(css("html"))
  tab.click("Change the search")
  tab.click("Nov")
  count = Wish { months: [11, 12, 1, 2] }.qualifying(catalog()).size
  tab.click("Show {count} casts")
  expect tab.is_visible("{count} hold up.") and tab.count(css("dialog")) == 0
}

test "clicking and typing at random breaks nothing" {
  set_time_limit(3m)
  open_tab(each("/", opening_link(gap: "50_300_100_600_200"), "{opening_link()}&years=2020_2022"))
    .run_random_steps(60)
}

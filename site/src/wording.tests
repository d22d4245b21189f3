import ./bands { Split }
import ./period { Year }
import ./samples { banded, box, place, share, winter_search, years_of }
import ./season { all_months }

test "a run of months reads straight through New Year" {
  expect months(Season([1, 2, 11, 12])) == "Nov–Feb"
  expect months(Season([1, 6, 12])) == "Jun, Dec–Jan"
  expect months(Season(all_months)) == "All year"
  expect months(Season([])) == "No months"
}

test "a date has its day, its month's name and its year" {
  expect all_months.map(month).join(" ") == "Jan Feb Mar Apr May Jun Jul Aug Sep Oct Nov Dec"
  expect date(time.Date { year: 2019, month: 12, day: 3 }) == "3 Dec 2019"
}

expect year(1999, true) == "1999–00" and year(1999, false) == "1999"
expect bounds(box(170, -170, -5, 0)) == "5°S to 0°, 170°E to 170°W"
expect bounds(box(0, 180, 5, 10)) == "5°N to 10°N, 0° to 180°"
expect position(place(-5, -17_950)) == "0.05°S 179.50°W"
expect gap(share(1200, 1500), banded([300], [50, 1500])) == "1,200 of 1,500 m"

test "the question names both calendar years of a season that crosses New Year" {
  (first, last, expected) = each<(Year?, Year?, Text)>(
    (2021, 2021, "2021–22"),
    (2021, 2024, "2021–22 to 2024–25"),
    (2021, none, "from 2021–22"),
    (none, 2024, "up to 2024–25"),
  )
  asked = Search { ..winter_search(), years: years_of(first, last) }
  expect question(asked).contains(" · Dec–Feb · {expected} · ")
}

test "the question gives the limits of just the bands that are in use" {
  (splits, ending) = each(
    ([1, 100, 200], "30 m at 100–200 m"),
    ([100, 150, 1500], "20 m at 100–150 m and 30 m at 150–1,500 m"),
    (
      [101, 150, 199],
      "10 m above 101 m, 20 m at 101–150 m, 30 m at 150–199 m and 40 m below 199 m",
    ),
  )
  asked = Search { ..winter_search(), bands: banded(splits.map(it => Split(it)), [10, 20, 30, 40]) }
  expect question(asked) == "{question(winter_search())} · Gaps up to {ending}"
}

test verdict {
  :elsewhere, false                => "Outside the region"
  :other_months, false             => "Out of season"
  :other_years, false              => "Outside your years"
  :unlisted, false                 => "Not measured, or too shallow"
  :falls_short, false              => "Falls short"
  :gappy(share(51, 50)), false     => "Gap too wide"
  :qualifies(share(50, 50)), false => "Thinned out"
  :qualifies(share(50, 50)), true  => "Qualifies"
}

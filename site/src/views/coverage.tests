import random
import test_tabs { BoundingBox, BrowserTab, css, open_tab }
import ../cruises { catalog }
import ../plain { Wish, good_readings, two_bands }
import ./addresses { opening_link }
import ./steps { click_at, click_here, enter }

with test_tabs

test "there's a stripe for each listed cast, and only those that qualify have no holes" {
  tab = open_tab("/")
  listed = Wish {}.listed(catalog())
  expect tab.count(css(".stripe")) == listed.size
  expect tab.count(css(".stripe.is-kept")) == Wish {}.qualifying(listed).size
  expect tab.count(css(".stripe.is-kept .hole")) == 0
  expect tab.count(css(".stripe:has(.hole)")) == listed.size - Wish {}.qualifying(listed).size
}

test "a gap is drawn between the good readings round it, and pointing at it gives their depths" {
  set_time_limit(2m)
  wish = Wish { variables: [:oxygen], top: 0, bottom: 500, max_gap: 150 }
  tab = open_tab("/")
  tab.click("Temperature")
  for (field, text) in [("From depth", "0"), ("To depth", "500"), ("Largest gap", "150")] {
    enter(tab, field, text)
  }

  listed = wish.listed(catalog())
  column = listed.find_where(it => wish.can_climb(it, 500) and not wish.can_climb(it, 150))
    else panic("one is gappy")
  depths = good_readings(listed[column], :oxygen).map(it => Int(it.depth))
  at = List.filled_by(depths.size - 1, i => depths[i + 1] - depths[i]).find_where(gap => gap > 150)
    else panic("it has a gap")
  (top, bottom) = (depths[at], depths[at + 1])
  hole = css(".stripe:nth-of-type({column + 1}) .hole.is-gappy")
  expect tab.attribute(hole, "y") == "{top}"
    and tab.attribute(hole, "height") == "{min(bottom, 500) - top}"
  tab.point_at(css(".coverage .plot svg"), F64(column) + 0.5, 250.0)
  expect tab.has_text(css(".coverage .caption"), listed[column].name)
  expect tab.has_text(css(".coverage .caption"), "a gap of {bottom - top} m, at {top}–{bottom} m.")
}

test "a stripe and its sheet mark just the gaps that break their own limit" {
  set_time_limit(2m)
  (tab, listed) = (open_tab(opening_link(gap: "50_300_150")), two_bands.listed(catalog()))
  expect tab.count(css(".stripe .hole.is-gappy"))
    == listed.sum(cast => two_bands.gaps(cast).count(gap => gap.width() > gap.limit))
  expect tab.count(css(".stripe.is-kept .hole")) == 0

  column = listed.find_where(cast => cast.name == "KIT243-09") else panic("it's listed")
  expect two_bands.gaps(listed[column]).any(gap => gap.top >= 326 and gap.width() > 74)
  tab.point_at(css(".coverage .plot svg"), F64(column) + 0.5, 500.0)
  sentence = "Temperature has a gap of 74 m, at 252–326 m, against a limit of 50 m."
  expect tab.has_text(css(".coverage .caption"), sentence)
  click_here(tab)
  expect tab.texts(css(".verdict p")) == ["Gap too wide. {sentence}"]
  for place in [".stripe:nth-of-type({column + 1})", "dialog"] {
    expect tab.count(css("{place} .hole")) == 1
    expect tab.count(css("{place} .hole.is-gappy[y='252'][height='74']")) == 1
  }
}

test "a narrower search doesn't leave her on a page that has gone" {
  tab = open_tab("/")
  tab.click("Mar")
  tab.click("Apr")
  expect tab.count(css(".stripe")) == 240
  tab.click(css(".coverage button", text: "2"))
  expect tab.count(css(".stripe")) == Wish { months: [12, 1, 2, 3, 4] }.listed(catalog()).size - 240
  tab.click("North Pacific winter")
  expect tab.count(css(".stripe")) == Wish {}.listed(catalog()).size
}

test "a stripe on a later page has its own year, and opens its own cast" {
  set_time_limit(2m)
  tab = open_tab("/")
  tab.click("Mar")
  tab.click("Apr")
  tab.click(css(".coverage button", text: "2"))
  cast = Wish { months: [12, 1, 2, 3, 4] }.listed(catalog())[240]
  expect tab.texts(css(".coverage .mark"))[0] == "{cast.date.year}"
  click_at(tab, css(".coverage .plot svg"), (0.5, 500.0))
  expect tab.texts(css("dialog h2")) == ["Cast {cast.name}"]
}

// A year's mark as it's drawn, at the left edge of a stripe. Stripes are counted from 1.
data Mark { stripe: Int, label: Text, box: BoundingBox }

fn drawn_marks(tab: BrowserTab) -> List<Mark> {
  stripes = tab.bounding_boxes(css(".stripe > rect:first-child"))
  labels = tab.texts(css(".coverage .mark"))
  var marks = List<Mark>()
  for i, box in tab.bounding_boxes(css(".coverage .mark")) {
    column = stripes.find_where(stripe => (box.x + box.width / 2.0 - stripe.x).abs() < 0.25)
      else panic("a mark is where a stripe begins")
    marks.push(Mark { stripe: column + 1, label: labels[i], box })
  }

  marks
}

fn expect_marks(tab: BrowserTab, expected: [(Int, Int)]) {
  marks = drawn_marks(tab)
  expect marks.map(mark => mark.stripe) == expected.map(it => it.0)
  for i, mark in marks { expect mark.label == "" or mark.label == "{expected[i].1}" }
}

test "each year of the opening search is marked at its first stripe, on a phone too" {
  set_time_limit(2m)
  tab = open_tab("/")
  for (width, labels) in [(1280, "2014 2018 2020 2022 2025"), (390, "2014 2018 2020 2022 2023")] {
    tab.resize(width, 800)
    expect_marks(tab, [
      (1, 2014), (41, 2016), (47, 2017), (53, 2018), (118, 2020), (136, 2021), (145, 2022),
      (179, 2023), (193, 2025),
    ])
    for label in labels.words() { expect tab.is_visible(css(".coverage .mark", text: label)) }
  }
}

test "a later page marks its own years, and the one that runs on from the page before" {
  set_time_limit(2m)
  tab = open_tab("/")
  tab.resize(1280, 800)
  tab.click("Mar")
  tab.click("Apr")
  tab.click(css(".coverage button", text: "2"))
  expect_marks(tab, [(1, 2021), (9, 2022), (52, 2023), (66, 2024), (92, 2025)])
}

// `years` has the year of each stripe on the page.
fn expect_years_marked(tab: BrowserTab, years: [Int], screen_width: Int) {
  starts = Set.of(years).keys().map(year => (1 + years.count(it => it < year), year))
  expect_marks(tab, starts)
  marks = drawn_marks(tab)
  labeled = marks.filter(mark => mark.label != "")
  for mark in labeled {
    expect 0.0 <= mark.box.x and mark.box.x + mark.box.width <= F64(screen_width)
    expect labeled.all(other => other == mark or not other.box.overlaps(mark.box))
  }

  // A label is only given up if it would crowd that of a year with at least as many stripes.
  for mark in marks.filter(it => it.label == "") {
    expect labeled.any(other => {
      distance = (other.box.x + other.box.width / 2.0 - mark.box.x).abs()
      distance < 1.35 * other.box.width
        and years.count(it => it == years[other.stripe - 1])
          >= years.count(it => it == years[mark.stripe - 1])
    })
  }
}

test "whatever the search, page and screen, every year has its mark, and a label if there's room" {
  set_time_limit(3m)
  degrees = each(4, 12, 30, 70, 140)
  var rng = random.new(degrees)
  wish = Wish {
    west: rng.between(170, 178),
    east: -180 + degrees,
    months: rng.sample(List.filled_by(12, i => i + 1), rng.between(3, 9)),
  }

  months = wish.months.map(it => "{it}").join("_")
  tab = open_tab(opening_link(region: "{wish.west}_{wish.east}_28_53", months: months))
  for page, years in wish.listed(catalog()).map(cast => Int(cast.date.year)).chunks(240) {
    if page > 0 { tab.click(css(".coverage button", text: "{page + 1}")) }
    for width in [320, rng.between(321, 799), rng.between(800, 1100), 1600] {
      tab.resize(width, 800)
      expect_years_marked(tab, years, width)
    }
  }
}

test "the years' labels are fitted again when a split's label narrows the plot" {
  set_time_limit(2m)
  tab = open_tab(opening_link(gap: "100_50_100"))
  years = Wish {}.listed(catalog()).map(cast => Int(cast.date.year))
  tab.resize(390, 800)
  expect_years_marked(tab, years, 390)
  tab.click("Change the search")
  enter(tab, "Split 1", "300")
  tab.click("Show 67 casts")
  expect_years_marked(tab, years, 390)
}

test "a year that begins at a page's last stripe has its label on the screen" {
  set_time_limit(2m)
  tab = open_tab("/")
  for month in ["Jan", "Feb", "Mar", "Aug"] { tab.click(month) }
  years = Wish { months: [3, 8, 12] }.listed(catalog())[..240].map(cast => Int(cast.date.year))
  expect years[238] < years[239]
  tab.resize(320, 800)
  expect tab.is_visible(css(".coverage .mark", text: "{years[239]}"))
  expect_years_marked(tab, years, 320)
}

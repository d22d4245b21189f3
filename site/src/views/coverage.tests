import test_tabs { BoundingBox, BrowserTab, css, open_tab }
import ../cruises { catalog }
import ../plain { Wish, good_readings }
import ./steps { enter }

with test_tabs

test "there's a stripe for each listed cast, and only those that qualify have no holes" {
  tab = open_tab("/")
  listed = Wish {}.listed(catalog())
  expect tab.count(css(".stripe")) == listed.size
  expect tab.count(css(".stripe.is-kept")) == Wish {}.qualifying(listed).size
  expect tab.count(css(".stripe.is-kept .hole")) == 0
  expect tab.count(css(".stripe:has(.hole)")) == listed.size - Wish {}.qualifying(listed).size
}

test "a gap is drawn between the good readings round it, and pointing at it gives their depths" {
  set_time_limit(2m)
  wish = Wish { variables: [:oxygen], top: 0, bottom: 500, max_gap: 150 }
  tab = open_tab("/")
  tab.click("Temperature")
  for (field, text) in [("From depth", "0"), ("To depth", "500"), ("Largest gap", "150")] {
    enter(tab, field, text)
  }

  listed = wish.listed(catalog())
  column = listed.find_where(it => wish.can_climb(it, 500) and not wish.can_climb(it, 150))
    else panic("one is gappy")
  depths = good_readings(listed[column], :oxygen).map(it => Int(it.depth))
  at = List.filled_by(depths.size - 1, i => depths[i + 1] - depths[i]).find_where(gap => gap > 150)
    else panic("it has a gap")
  (top, bottom) = (depths[at], depths[at + 1])
  hole = css(".stripe:nth-of-type({column + 1}) .hole.is-gappy")
  expect tab.attribute(hole, "y") == "{top}"
    and tab.attribute(hole, "height") == "{min(bottom, 500) - top}"
  tab.point_at(css(".coverage .plot svg"), F64(column) + 0.5, 250.0)
  expect tab.has_text(css(".coverage .caption"), listed[column].name)
  expect tab.has_text(css(".coverage .caption"), "a gap of {bottom - top} m, at {top}–{bottom} m.")
}

test "a narrower search doesn't leave her on a page that has gone" {
  tab = open_tab("/")
  tab.click("Mar")
  tab.click("Apr")
  expect tab.count(css(".stripe")) == 240
  tab.click(css(".coverage button", text: "2"))
  expect tab.count(css(".stripe")) == Wish { months: [12, 1, 2, 3, 4] }.listed(catalog()).size - 240
  tab.click("North Pacific winter")
  expect tab.count(css(".stripe")) == Wish {}.listed(catalog()).size
}

test "a stripe on a later page has its own year, and opens its own cast" {
  set_time_limit(2m)
  tab = open_tab("/")
  tab.click("Mar")
  tab.click("Apr")
  tab.click(css(".coverage button", text: "2"))
  cast = Wish { months: [12, 1, 2, 3, 4] }.listed(catalog())[240]
  expect tab.texts(css(".coverage .mark"))[0] == "{cast.date.year}"
  tab.point_at(css(".coverage .plot svg"), 0.5, 500.0)
  tab.pointer_down()
  tab.pointer_up()
  expect tab.texts(css("dialog h2")) == ["Cast {cast.name}"]
}

// A year's mark as it's drawn, at the left edge of a stripe. Stripes are counted from 1.
data Mark { stripe: Int, label: Text, box: BoundingBox }

fn drawn_marks(tab: BrowserTab) -> List<Mark> {
  stripes = tab.bounding_boxes(css(".stripe > rect:first-child"))
  labels = tab.texts(css(".coverage .mark"))
  var marks = List<Mark>()
  for i, box in tab.bounding_boxes(css(".coverage .mark")) {
    column = stripes.find_where(stripe => (box.x + box.width / 2.0 - stripe.x).abs() < 0.25)
      else panic("a mark is where a stripe begins")
    marks.push(Mark { stripe: column + 1, label: labels[i], box })
  }

  marks
}

fn expect_marks(tab: BrowserTab, expected: [(Int, Int)]) {
  marks = drawn_marks(tab)
  expect marks.map(mark => mark.stripe) == expected.map(it => it.0)
  for i, mark in marks { expect mark.label == "" or mark.label == "{expected[i].1}" }
}

test "each year of the opening search is marked at its first stripe, on a phone too" {
  set_time_limit(2m)
  tab = open_tab("/")
  for (width, labels) in [(1280, "2014 2018 2020 2022 2025"), (390, "2014 2018 2020 2022 2023")] {
    tab.resize(width, 800)
    expect_marks(tab, [
      (1, 2014), (41, 2016), (47, 2017), (53, 2018), (118, 2020), (136, 2021), (145, 2022),
      (179, 2023), (193, 2025),
    ])
    for label in labels.words() { expect tab.is_visible(css(".coverage .mark", text: label)) }
  }
}

test "a later page marks its own years, and the one that runs on from the page before" {
  set_time_limit(2m)
  tab = open_tab("/")
  tab.resize(1280, 800)
  tab.click("Mar")
  tab.click("Apr")
  tab.click(css(".coverage button", text: "2"))
  expect_marks(tab, [(1, 2021), (9, 2022), (52, 2023), (66, 2024), (92, 2025)])
}

import test_tabs { css, open_tab }
import ../cruises { catalog }
import ../plain { Wish, good_readings }
import ./steps { enter }

with test_tabs

test "there's a stripe for each listed cast, and only those that qualify have no holes" {
  tab = open_tab("/")
  listed = Wish {}.listed(catalog())
  expect tab.count(css(".stripe")) == listed.size
  expect tab.count(css(".stripe.is-kept")) == Wish {}.qualifying(listed).size
  expect tab.count(css(".stripe.is-kept .hole")) == 0
  expect tab.count(css(".stripe:has(.hole)")) == listed.size - Wish {}.qualifying(listed).size
}

test "a gap is drawn between the good readings round it, and pointing at it gives their depths" {
  set_time_limit(2m)
  wish = Wish { variables: [:oxygen], top: 0, bottom: 500, max_gap: 150 }
  tab = open_tab("/")
  tab.click("Temperature")
  for (field, text) in [("From depth", "0"), ("To depth", "500"), ("Largest gap", "150")] {
    enter(tab, field, text)
  }

  listed = wish.listed(catalog())
  column = listed.find_where(it => wish.can_climb(it, 500) and not wish.can_climb(it, 150))
    else panic("one is gappy")
  depths = good_readings(listed[column], :oxygen).map(it => Int(it.depth))
  at = List.filled_by(depths.size - 1, i => depths[i + 1] - depths[i]).find_where(gap => gap > 150)
    else panic("it has a gap")
  (top, bottom) = (depths[at], depths[at + 1])
  hole = css(".stripe:nth-of-type({column + 1}) .hole.is-gappy")
  expect tab.attribute(hole, "y") == "{top}"
    and tab.attribute(hole, "height") == "{min(bottom, 500) - top}"
  tab.point_at(css(".coverage .plot svg"), F64(column) + 0.5, 250.0)
  expect tab.has_text(css(".coverage .caption"), listed[column].name)
  expect tab.has_text(css(".coverage .caption"), "a gap of {bottom - top} m, at {top}–{bottom} m.")
}

test "a narrower search doesn't leave her on a page that has gone" {
  tab = open_tab("/")
  tab.click("Mar")
  tab.click("Apr")
  expect tab.count(css(".stripe")) == 240
  tab.click(css(".coverage button", text: "2"))
  expect tab.count(css(".stripe")) == Wish { months: [12, 1, 2, 3, 4] }.listed(catalog()).size - 240
  tab.click("North Pacific winter")
  expect tab.count(css(".stripe")) == Wish {}.listed(catalog()).size
}

test "a stripe on a later page has its own year, and opens its own cast" {
  set_time_limit(2m)
  tab = open_tab("/")
  tab.click("Mar")
  tab.click("Apr")
  tab.click(css(".coverage button", text: "2"))
  cast = Wish { months: [12, 1, 2, 3, 4] }.listed(catalog())[240]
  expect tab.texts(css(".coverage .mark"))[0] == "{cast.date.year}"
  tab.point_at(css(".coverage .plot svg"), 0.5, 500.0)
  tab.pointer_down()
  tab.pointer_up()
  expect tab.texts(css("dialog h2")) == ["Cast {cast.name}"]
}

import test_tabs { css, open_tab }
import ./cruises { catalog }
import ./plain { Wish }

with test_tabs

test "the page opens on a winter search across the date line" {
  tab = open_tab("/")
  counts = Wish {}.funnel(catalog())
  expect tab.texts(css(".funnel b")) == counts
  expect tab.texts(css(".headline h2"))
    == ["The catalog lists {counts[2]} casts. {counts[4]} hold up."]
  expect tab.is_visible("Oxygen + Temperature · 100–900 m · Dec–Feb · 28°N to 53°N, 155°E to 155°W")
}

test "the funnel accounts for each of the 6,000 casts" {
  tab = open_tab("/")
  var left = 6000
  for i, loss in tab.texts(css(".funnel small")) {
    left -= loss.cut(' ').0.replace(",", "").to_int() else panic("a loss begins with its count")
    expect tab.texts(css(".funnel b"))[i] == left.with_commas()
  }

  expect left == Wish {}.qualifying(catalog()).size
}

test "an example replaces the whole search" {
  tab = open_tab("/")
  tab.click("Southern Ocean summer")
  wish = Wish {
    west: -180,
    east: 180,
    south: -72,
    north: -50,
    months: [11, 12, 1, 2],
    variables: [:oxygen, :temperature, :salinity],
    top: 0,
    bottom: 1000,
    max_gap: 120,
  }

  expect tab.texts(css(".funnel b")) == wish.funnel(catalog())
}

import test_tabs { css, open_tab }
import ./cruises { catalog }
import ./plain { Wish }

with test_tabs

test "the page opens on a winter search across the date line" {
  tab = open_tab("/")
  counts = Wish {}.funnel(catalog())
  expect tab.texts(css(".funnel h3")) == ["Of 6,000 casts"]
  expect tab.texts(css(".funnel b")) == counts
  expect tab.texts(css(".headline h2"))
    == ["The catalog lists {counts[2]} casts. {counts[4]} hold up."]
  expect tab.is_visible("Oxygen + Temperature · 100–900 m · Dec–Feb · 28°N to 53°N, 155°E to 155°W")
}

test "an example replaces the whole search" {
  tab = open_tab("/")
  tab.click("Southern Ocean summer")
  wish = Wish {
    west: -180,
    east: 180,
    south: -72,
    north: -50,
    months: [11, 12, 1, 2],
    variables: [:oxygen, :temperature, :salinity],
    top: 0,
    bottom: 1000,
    max_gap: 120,
  }

  expect tab.texts(css(".funnel b")) == wish.funnel(catalog())
}

import test_tabs { css, open_tab }
import ../cruises { catalog }
import ../plain { Wish, dots, southern_summer }
import ./readouts { expect_kept }

with test_tabs

test "thinning keeps the best casts, by the area and the kind of year that are chosen" {
  tab = open_tab("/")
  qualifying = Wish {}.qualifying(catalog())
  tab.click("Keep the best per area and year")
  expect_kept(tab, Wish {}.thinned(qualifying, 5, 12))
  tab.click("10°")
  expect_kept(tab, Wish {}.thinned(qualifying, 10, 12))
  tab.click("Calendar years")
  expect_kept(tab, Wish {}.thinned(qualifying, 10, 1))
  expect dots(Wish {}.thinned(qualifying, 10, 1)) != dots(Wish {}.thinned(qualifying, 10, 12))
  tab.click("Keep the best per area and year")
  expect_kept(tab, qualifying)
}

test "a southern summer is thinned in years from November" {
  tab = open_tab("/")
  tab.click("Southern Ocean summer")
  tab.click("Keep the best per area and year")
  tab.click("10°")
  qualifying = southern_summer.qualifying(catalog())
  kept = southern_summer.thinned(qualifying, 10, 11)
  expect_kept(tab, kept)
  expect dots(kept) != dots(southern_summer.thinned(qualifying, 10, 12))
  expect tab.texts(css("aside .segmented [aria-pressed=true]")) == ["10°", "Years from Nov"]
}

test "thinning outlasts a change of search, and what it drops still counts as holding up" {
  tab = open_tab("/")
  tab.click("Keep the best per area and year")
  tab.click("Mar")
  wish = Wish { months: [12, 1, 2, 3] }
  qualifying = wish.qualifying(catalog())
  kept = wish.thinned(qualifying, 5, 12)
  expect_kept(tab, kept)
  expect tab.texts(css(".headline strong")) == ["{qualifying.size} hold up."]
  expect tab.texts(css(".funnel li:last-child small"))
    == ["{qualifying.size - kept.size} thinned out"]
}

test "the kind of year is only asked for while the season crosses New Year" {
  tab = open_tab("/")
  tab.click("Keep the best per area and year")
  expect tab.is_visible("Years from Dec") and tab.is_visible("Calendar years")
  tab.click("Dec")
  expect not tab.is_visible("Calendar years")
}

test "the map outlines just the areas that had a qualifying cast" {
  tab = open_tab("/")
  tab.click("Keep the best per area and year")
  tab.click("2°")
  squares = Set.of(
    Wish {}.qualifying(catalog()).map(
      it => "M{it.position.longitude.floor_div(200) * 2} {it.position.latitude / 200 * 2}h2v2h-2Z"
    )
  )
  drawn = tab.attribute(css(".turn0 .areas"), "d") else ""
  expect drawn.bytes.count(byte => byte == 'M') == squares.size
  for square in squares { expect drawn.contains(square) }
}

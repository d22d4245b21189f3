import test_tabs { BrowserTab, css, open_tab }
import ../cruises { catalog }
import ../plain { Wish, good_readings, two_bands }
import ./addresses { opening_link }
import ./readouts { band_fields, expect_kept, expect_refused, has_dot }
import ./steps { enter }

with test_tabs

fn expect_bands(tab: BrowserTab, shown: Str, holding_up: Int) {
  expect band_fields(tab) == shown
  expect tab.texts(css(".headline strong")) == ["{holding_up} hold up."]
}

fn has_bar(tab: BrowserTab, band: Int, limit: Int, count: Int) -> Bool {
  tab.count(css(".band:nth-of-type({2 * band + 1}) [title='{limit} m: {count}']")) == 1
}

test "a split keeps the same casts, thinned or not, until a limit is changed" {
  set_time_limit(2m)
  tab = open_tab("/")
  enter(tab, "New split", "300")
  expect_bands(tab, "100 300 100", 67)
  expect tab.value("New split") == ""
  expect_kept(tab, Wish {}.qualifying(catalog()))
  tab.click("Keep the best per area and year")
  expect tab.is_visible("Kept (41)")
  expect_kept(tab, Wish {}.thinned(catalog(), 5, 12))
  enter(tab, "Largest gap above 300 m", "50")
  tab.type("Largest gap below 300 m slider", "150")
  expect_bands(tab, "50 300 150", 83)
  expect tab.is_visible("Kept (48)")
  expect_kept(tab, two_bands.thinned(catalog(), 5, 12))
}

test "a band's bars count the casts that would qualify if only its limit changed" {
  set_time_limit(2m)
  (tab, listed) = (open_tab(opening_link(gap: "50_300_150")), Wish {}.listed(catalog()))
  expect has_bar(tab, 0, 40, 46) and has_bar(tab, 0, 100, 99)
  expect has_bar(tab, 1, 100, 60) and has_bar(tab, 1, 200, 91)
  for limit in [10, 50, 150, 300] {
    expect has_bar(tab, 0, limit, Wish { ..two_bands, max_gap: limit }.qualifying(listed).size)
    expect has_bar(
      tab,
      1,
      limit,
      Wish { ..two_bands, splits: [(300, limit)] }.qualifying(listed).size,
    )
  }

  expect tab.count(css(".band:nth-of-type(1) .allowed")) == 5
  expect tab.count(css(".band:nth-of-type(3) .allowed")) == 15
}

test "a gap that begins at a split doesn't reach into the band above" {
  set_time_limit(2m)
  tab = open_tab(opening_link(gap: "50_300_150"))
  enter(tab, "Split 1", "252")
  expect_bands(tab, "50 252 150", 87)
  expect has_dot(tab, :kept, "KIT243-09") and tab.is_focused("Split 1")
  enter(tab, "Split 1", "253")
  expect_bands(tab, "50 253 150", 86)
  expect not has_dot(tab, :kept, "KIT243-09")
}

test "a band outside her depths is marked as unused, and can be edited to no effect" {
  set_time_limit(2m)
  tab = open_tab(opening_link(gap: "50_300_150"))
  enter(tab, "From depth", "300")
  expect_bands(tab, "50 300 150", 108)
  expect tab.texts(css(".band:has(.badge) b")) == ["Above 300 m"]
    and has_dot(tab, :kept, "KIT243-09")
  expect tab.has_text(css(".band .badge"), "Unused")
  enter(tab, "Largest gap above 300 m", "1")
  expect_bands(tab, "1 300 150", 108)
  expect has_bar(tab, 0, 10, 108) and has_bar(tab, 0, 300, 108)
  enter(tab, "Largest gap above 300 m", "50")
  enter(tab, "From depth", "299")
  expect_bands(tab, "50 300 150", 95)
  expect tab.count(css(".band .badge")) == 0 and not has_dot(tab, :kept, "KIT243-09")
  tab.type("Deep end", "300")
  expect band_fields(tab) == "50 300 150"
    and tab.texts(css(".band:has(.badge) b")) == ["Below 300 m"]
}

test "a thin band needs no reading, and splits can't meet, cross or number four" {
  set_time_limit(3m)
  tab = open_tab(opening_link(gap: "150"))
  for depth in ["400", "410"] { enter(tab, "New split", depth) }
  expect_bands(tab, "150 400 150 410 150", 104)
  enter(tab, "Largest gap at 400–410 m", "60")
  expect_bands(tab, "150 400 60 410 150", 93)
  casts = Wish { max_gap: 150, splits: [(400, 60), (410, 150)] }.qualifying(catalog())
  expect_kept(tab, casts)
  expect casts.count(cast => not good_readings(cast, :oxygen).any(it => 400 <= it.depth <= 410))
    == 72

  expect_refused(tab, "New split", "400", "There's already a split at 400 m.")
  why = "A split can't reach or pass another."
  for depth in ["410", "500"] {
    expect_refused(tab, "Split 1", depth, "Enter whole meters from 1 to 409. {why}")
  }

  expect_refused(tab, "Split 2", "400", "Enter whole meters from 401 to 1999. {why}")
  enter(tab, "New split", "1,500")
  expect_bands(tab, "150 400 60 410 150 1500 150", 93)
  expect_refused(tab, "New split", "700", "There can be at most 3 splits. Remove one first.")
}

test "a split is a whole number of meters from 1 to 1,999, and a band's limit is as the one was" {
  set_time_limit(3m)
  tab = open_tab(opening_link(gap: "50_300_150"))
  for field in ["New split", "Split 1"] {
    for text in ["0", "2000", "28.5", "deep", ""] {
      expect_refused(tab, field, text, "Enter whole meters from 1 to 1999.")
    }
  }

  expect_refused(tab, "Largest gap below 300 m", "0", "Enter whole meters from 1 to 11000.")
  for depth in ["1999", "1"] { enter(tab, "New split", depth) }
  for depth in ["2", "1998"] { enter(tab, "Split 2", depth) }
  expect band_fields(tab) == "50 1 50 1998 150 1999 150"
}

test "removing a split joins its bands under the smaller limit, and Back parts them again" {
  set_time_limit(2m)
  tab = open_tab(opening_link(gap: "50_300_100_600_200"))
  expect_bands(tab, "50 300 100 600 200", 80)
  tab.press_in("Remove the split at 600 m", "enter")
  expect_bands(tab, "50 300 100", 60)
  expect tab.is_focused(css(".bands"))
  tab.back()
  expect_bands(tab, "50 300 100 600 200", 80)
  tab.press_in("Remove the split at 300 m", "enter")
  expect_bands(tab, "50 600 200", 9)
  expect tab.is_focused("Remove the split at 600 m")
}

test "on a phone, bands are made, changed and removed in the sheet, which they fit" {
  set_time_limit(2m)
  tab = open_tab("/")
  tab.resize(320, 700)
  tab.click("Change the search")
  for depth in ["300", "1000", "1999"] {
    tab.type("New split", depth)
    tab.click("Add the split")
  }

  enter(tab, "Largest gap above 300 m", "50")
  tab.type("Largest gap at 300–1,000 m slider", "150")
  expect not tab.overflows_horizontally(css("dialog"))
  tab.click("Remove the split at 1,999 m")
  expect tab.count(css("dialog :focus")) == 1
  tab.click("Show 83 casts")
  expect not tab.overflows_horizontally(css("html"))
}

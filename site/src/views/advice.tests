import test_tabs { css, open_tab }
import ../cruises { catalog }
import ../plain { Wish }
import ./steps { enter }

with test_tabs

test "when the limit is too tight, she's offered the smallest that finds something" {
  tab = open_tab("/")
  casts = Wish {}.qualifying(catalog())
  least = casts.map(it => Wish {}.widest_gap(it)).min() else panic("some qualify")
  enter(tab, "Largest gap", "5")
  expect tab.is_visible("None holds up.") and tab.is_disabled("Download 0 casts")
  tab.click("Allow {least} m")
  expect tab.is_visible("Kept ({Wish { max_gap: least }.qualifying(casts).size})")
  expect tab.count(css(".advice")) == 0
}

test "no months, and a region on land, each get their own advice" {
  tab = open_tab("/")
  for month in ["Dec", "Jan", "Feb"] { tab.click(month) }
  expect tab.has_text(css(".advice"), "Pick some more on the dial.")
  enter(tab, "West edge", "80")
  enter(tab, "East edge", "100")
  expect tab.has_text(css(".advice"), "No ship has worked here.")
  expect tab.is_visible("The catalog lists no such casts.")
}

import test_tabs { css, open_tab }
import ../cruises { catalog }
import ../plain { Wish }
import ./steps { enter }

with test_tabs

test "when the limit is too tight, she's offered the smallest that finds something" {
  tab = open_tab("/")
  casts = Wish {}.qualifying(catalog())
  least = casts.map(it => Wish {}.widest_gap(it)).min() else panic("some qualify")
  enter(tab, "Largest gap", "5")
  expect tab.is_visible("None holds up.") and tab.is_disabled("Download 0 casts")
  tab.click("Allow {least} m")
  expect tab.is_visible("Kept ({Wish { max_gap: least }.qualifying(casts).size})")
  expect tab.count(css(".advice")) == 0
}

test "no months, and a region on land, each get their own advice" {
  tab = open_tab("/")
  for month in ["Dec", "Jan", "Feb"] { tab.click(month) }
  expect tab.has_text(css(".advice"), "Pick some more on the dial.")
  enter(tab, "West edge", "80")
  enter(tab, "East edge", "100")
  expect tab.has_text(css(".advice"), "No ship has worked here.")
  expect tab.is_visible("The catalog lists no such casts.")
}

test "when no cast reaches both ends, she isn't offered a wider gap" {
  wish = Wish { months: [1], variables: [:nitrate], bottom: 2000 }
  counts = wish.funnel(catalog())
  expect counts[1] != "0" and counts[3] == "0"
  tab = open_tab(
    "/?region=155_-155_28_53&months=1&vars=nitrate&depths=100_2000&gap=100&thin=off_5_season"
  )
  expect tab.texts(css(".advice"))
    == ["No cast is good at the ends and between. Ask for fewer variables, or other depths."]
}

test "taking the offer leaves the focus on the headline" {
  tab = open_tab("/")
  enter(tab, "Largest gap", "5")
  tab.press_in("Allow 46 m", "enter")
  expect tab.texts(css("h2:focus")) == ["The catalog lists 204 casts. 1 holds up."]
}

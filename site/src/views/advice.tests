import test_tabs { css, open_tab }
import ../cruises { catalog }
import ../plain { Wish, monsoon }
import ./addresses { opening_link }
import ./steps { enter, enter_years }

with test_tabs

test "when the limit is too tight, she's offered the smallest that finds something" {
  tab = open_tab("/")
  casts = Wish {}.qualifying(catalog())
  least = casts.map(it => Wish {}.widest_gap(it)).min() else panic("some qualify")
  enter(tab, "Largest gap", "5")
  expect tab.is_visible("None holds up.") and tab.is_disabled("Download 0 casts")
  tab.click("Allow {least} m")
  expect tab.is_visible("Kept ({Wish { max_gap: least }.qualifying(casts).size})")
  expect tab.count(css(".advice")) == 0
}

test "no months, and a region on land, each get their own advice" {
  tab = open_tab("/")
  for month in ["Dec", "Jan", "Feb"] { tab.click(month) }
  expect tab.has_text(css(".advice"), "Pick some more on the dial.")
  enter(tab, "West edge", "80")
  enter(tab, "East edge", "100")
  expect tab.has_text(css(".advice"), "No ship has worked here.")
  expect tab.is_visible("The catalog lists no such casts.")
}

test "when the casts in her months are all from other years, she's told which years have some" {
  set_time_limit(2m)
  (tab, casts) = (open_tab("/"), catalog())
  tab.click("Arabian Sea monsoon")
  enter_years(tab, "2015", "2016")
  expect tab.texts(css(".funnel b")) == ["398", "0", "0", "0", "0"]
  expect tab.texts(css(".dial button small")).join(" ") == "0 1 2 0 0 0 0 0 0 0 0 0"
  years = List
    .filled_by(30, i => 2000 + i)
    .filter(year => Wish { ..monsoon, first_year: year, last_year: year }.funnel(casts)[1] != "0")
  expect years == [2014, 2017, 2019, 2020, 2021, 2022, 2023, 2024, 2025]
  expect tab.texts(css(".advice")) == [
    "The casts here in your months are from other years. Try 2014, 2017, 2019, 2020, 2021, 2022, 2023, 2024 or 2025.",
  ]

  // With no months, no years would help.
  for month in ["Jun", "Jul", "Aug", "Sep"] { tab.click(month) }
  expect tab.texts(css(".advice"))
    == ["No cast here was made in your months. Pick some more on the dial."]
}

test "when no cast reaches both ends, she isn't offered a wider gap" {
  wish = Wish { months: [1], variables: [:nitrate], bottom: 2000 }
  counts = wish.funnel(catalog())
  expect counts[1] != "0" and counts[3] == "0"
  tab = open_tab(opening_link(months: "1", vars: "nitrate", depths: "100_2000"))
  expect tab.texts(css(".advice"))
    == ["No cast is good at the ends and between. Ask for fewer variables, or other depths."]
}

test "taking the offer leaves the focus on the headline" {
  tab = open_tab("/")
  enter(tab, "Largest gap", "5")
  tab.press_in("Allow 46 m", "enter")
  expect tab.texts(css("h2:focus")) == ["The catalog lists 204 casts. 1 holds up."]
}

test "with bands, the button names the limits that the best cast needs, and is one step" {
  set_time_limit(2m)
  tab = open_tab(opening_link(gap: "20_300_40"))
  expect tab.is_visible("None holds up.")
  expect tab.has_text(
    css(".advice p"),
    "SHE300-18, whose worst gap is 46 m, against a limit of 40 m.",
  )
  tab.press_in("Allow 22 m above 300 m and 46 m below 300 m", "enter")
  expect tab.address() == opening_link(gap: "22_300_46")
    and tab.texts(css("tbody button")) == ["SHE300-18"]
  expect tab.texts(css("h2:focus")) == ["The catalog lists 204 casts. 1 holds up."]
  tab.back()
  expect tab.address() == opening_link(gap: "20_300_40")
  enter(tab, "Largest gap below 300 m", "150")
  tab.click("Allow 22 m above 300 m")
  expect tab.address() == opening_link(gap: "22_300_150")
}

test "a button that names four limits fits a phone" {
  set_time_limit(2m)
  tab = open_tab(opening_link(gap: "1_200_1_400_1_600_1"))
  tab.resize(320, 700)
  expect tab.texts(css(".advice button"))[0].ends_with(" m below 600 m")
  expect not tab.overflows_horizontally(css("html"))
  expect not tab.overflows_horizontally(css(".advice button"))
}

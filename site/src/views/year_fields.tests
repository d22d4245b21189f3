import test_tabs { BrowserTab, css, open_tab }
import ../cruises { catalog }
import ../plain { Wish, monsoon }
import ./readouts { expect_kept, expect_refused, has_dot }
import ./steps { enter, enter_years, open_at }

with test_tabs

fn open_monsoon() -> BrowserTab {
  tab = open_tab("/")
  tab.click("Arabian Sea monsoon")
  tab
}

fn expect_years(tab: BrowserTab, first: Str, last: Str, holding_up: Int) {
  expect tab.value("First year") == first and tab.value("Last year") == last
  expect tab.texts(css(".headline strong")) == ["{holding_up} hold up."]
}

fn expect_line(tab: BrowserTab, when: Str) {
  expect tab.texts(css(".headline p"))
    == ["Oxygen + Nitrate · 0–500 m · {when} · 4°N to 26°N, 50°E to 77°E"]
}

test "the funnel, map, dial, bars, stripes, profiles, download and thinning follow the years" {
  set_time_limit(2m)
  (tab, all) = (open_monsoon(), catalog())
  expect tab.texts(css(".funnel b")) == ["398", "136", "60", "50", "35"]
  expect tab.is_visible("262 in other months")
  expect has_dot(tab, :kept, "TER203-01")

  enter(tab, "First year", "2021")
  expect_line(tab, "Jun–Sep · from 2021")
  expect_years(tab, "2021", "", 34)
  expect not has_dot(tab, :kept, "TER203-01") and has_dot(tab, :out_of_season, "TER203-01")

  enter(tab, "Last year", "2024")
  wish = Wish { ..monsoon, first_year: 2021, last_year: 2024 }
  expect_line(tab, "Jun–Sep · 2021 to 2024")
  expect tab.texts(css(".funnel b")) == ["398", "61", "43", "35", "23"]
  expect tab.is_visible("337 in other months or years")
  expect_kept(tab, wish.qualifying(all))
  expect tab.texts(css(".dial [aria-pressed=true] small")) == ["8", "0", "2", "13"]
  for bar in ["100 m: 14", "200 m: 28"] { expect tab.count(css(".yields [title='{bar}']")) == 1 }
  expect tab.count(css(".stripe")) == 43 and tab.is_visible("Left out (20)")
  expect tab.texts(css(".readout li")) == ["Median at 300 m 59.9", "Median at 300 m 32.9"]

  tab.click("Download 23 casts")
  lines = tab.downloads()[0].text().lines().map(line => Text(line))
  expect lines.size == 1 + 628 and lines == wish.file_lines(wish.qualifying(all))
  tab.click("Keep the best per area and year")
  expect tab.is_visible("Kept (10)")
  expect_kept(tab, wish.thinned(all, 5, 1))
}

test "emptying a field removes its limit, and with both empty the page is as it was" {
  set_time_limit(2m)
  tab = open_monsoon()
  (address, screen) = (tab.address(), tab.screen())
  expect_years(tab, "", "", 35)
  enter_years(tab, "2021", "2024")
  enter(tab, "First year", "")
  expect_line(tab, "Jun–Sep · up to 2024")
  expect_years(tab, "", "2024", 24)
  enter(tab, "Last year", " ")
  expect_years(tab, "", "", 35)
  expect_line(tab, "Jun–Sep")
  expect tab.address() == address and tab.screen() == screen
  tab.back()
  expect_line(tab, "Jun–Sep · up to 2024")
  expect_years(tab, "", "2024", 24)
}

test "the same year in both fields is one monsoon" {
  set_time_limit(2m)
  tab = open_monsoon()
  enter_years(tab, "2021", "2021")
  expect_line(tab, "Jun–Sep · 2021")
  expect tab.texts(css(".funnel b")) == ["398", "17", "17", "16", "12"]
  expect tab.texts(css("tbody tr:first-child > :nth-child(-n+2)")) == ["PET525-05", "1 Jun 2021"]
  tab.click("Next page")
  expect tab.texts(css("tbody tr:last-child > :nth-child(-n+2)")) == ["SKU598-09", "26 Sep 2021"]
  expect tab.count(css(".years small")) == 0
}

test "the same year in both fields is one winter, whichever years thinning counts" {
  set_time_limit(2m)
  (tab, all) = (open_tab("/"), catalog())
  expect tab.count(css(".years small")) == 0
  enter_years(tab, "2021", "2021")
  expect tab.texts(css(".years small")) == ["2021 is Dec 2021 to Feb 2022"]
  winter = Wish {}.qualifying(all).filter(cast => "2021-12-01" <= "{cast.date}" <= "2022-02-28")
  expect Set.of(winter.map(cast => cast.date.year)).size == 2
  expect_kept(tab, winter)

  wish = Wish { first_year: 2021, last_year: 2021 }
  counts = List.filled_by(12, i => {
    brought = Wish { ..wish, months: wish.months + [i + 1] }.qualifying(all)
    "{brought.count(cast => cast.date.month == i + 1)}"
  })

  expect tab.texts(css(".dial button small")) == counts
  tab.click("Keep the best per area and year")
  tab.click("Calendar years")
  expect tab.texts(css(".funnel b"))[..5] == wish.funnel(all)
}

fn expect_wording(tab: BrowserTab, when: Str, notes: [Text]) {
  expect tab.has_text(css(".headline p"), " m · {when} · ")
  expect tab.texts(css(".years small")) == notes
}

// The names and dates of the casts in the download, which are in order of date.
fn download_casts(tab: BrowserTab, count: Int) -> List<Text> {
  tab.click("Download {count} casts")
  file = tab.downloads().last() else panic("a file was saved")
  Set.of(file.text().lines()[1..].map(line => line.split(',').list()[..2].join(" "))).keys()
}

test "adding a winter leaves the monsoon in its year" {
  set_time_limit(2m)
  tab = open_monsoon()
  enter_years(tab, "2021", "2021")
  tab.click("Dec")
  expect_wording(tab, "Jun–Sep, Dec · 2021", [])
  tab.click("Jan")
  expect tab.texts(css(".funnel b")) == ["398", "23", "17", "16", "12"]
  expect_wording(tab, "Jun–Sep, Dec–Jan · 2021–22", ["2021 is Jun 2021 to Jan 2022"])
  casts = download_casts(tab, 12)
  expect casts[0] == "PET525-05 2021-06-01" and casts[11] == "SKU598-09 2021-09-26"
  expect tab.downloads()[0].text().lines().size == 1 + 376
  for month in ["Feb", "Mar"] { tab.click(month) }
  expect_years(tab, "2021", "2021", 22)
  expect download_casts(tab, 22)[21].ends_with(" 2022-03-07")
}

test "a July goes with the winter that follows it, for her years and for thinning" {
  set_time_limit(2m)
  tab = open_tab("/")
  enter_years(tab, "2021", "2021")
  expect_wording(tab, "Dec–Feb · 2021–22", ["2021 is Dec 2021 to Feb 2022"])
  expect_years(tab, "2021", "2021", 9)
  tab.click("Jul")
  expect tab.texts(css(".funnel b")) == ["1,194", "56", "49", "39", "17"]
  casts = download_casts(tab, 17)
  expect casts[0].ends_with(" 2021-07-10") and casts[16].ends_with(" 2022-02-25")
  tab.click("Keep the best per area and year")
  expect tab.is_visible("Kept (8)") and tab.is_visible("Years from Jul")
  expect tab.count(css("tbody tr"), showing: ", 2021–22") == 8
  enter_years(tab, "", "")
  expect tab.texts(css(".funnel b"))[4..] == ["94", "53"]
}

test "eleven months that cross New Year are one run, and the line names both of its years" {
  set_time_limit(2m)
  tab = open_tab("/")
  tab.click("Deep North Atlantic")
  enter_years(tab, "2021", "2021")
  expect_wording(tab, "All year · 2021", [])
  expect_years(tab, "2021", "2021", 6)
  tab.click("Nov")
  expect_wording(tab, "Dec–Oct · 2021–22", ["2021 is Dec 2021 to Oct 2022"])
  expect download_casts(tab, 8).all(cast => "2022-07" < (cast.cut(' ').1 else "") < "2022-11")
}

test "a last year alone is named with its winter, and so is the latest first year" {
  set_time_limit(2m)
  tab = open_at(1400)
  enter(tab, "Last year", "2021")
  expect_wording(tab, "Dec–Feb · up to 2021–22", ["2021 is Dec 2021 to Feb 2022"])
  expect tab.texts(css(".funnel b")) == ["1,194", "222", "168", "122", "58"]
  tab.visit("/")
  enter(tab, "First year", "2100")
  expect_wording(tab, "Dec–Feb · from 2100–01", ["2100 is Dec 2100 to Feb 2101"])
}

test "every month but February crosses New Year, and every month but January doesn't" {
  set_time_limit(2m)
  tab = open_at(1400)
  for month in "Feb Mar Apr May Jun Jul Aug Sep Oct Nov".words() { tab.click(month) }
  enter_years(tab, "2021", "2021")
  tab.click("Keep the best per area and year")
  year_kinds = css("[aria-label='When a year begins'] button")
  expect_wording(tab, "Mar–Jan · 2021–22", ["2021 is Mar 2021 to Jan 2022"])
  expect tab.texts(year_kinds) == ["Years from Mar", "Calendar years"]
  expect tab.texts(css(".funnel b")) == ["1,194", "134", "75", "51", "19", "8"]

  for month in ["Feb", "Jan"] { tab.click(month) }
  expect_wording(tab, "Feb–Dec · 2021", [])
  expect tab.count(year_kinds) == 0
  expect tab.texts(css(".funnel b")) == ["1,194", "125", "68", "48", "19", "8"]
}

test "years out of order, and anything but a year from 1900 to 2100, are refused with the reason" {
  set_time_limit(3m)
  (tab, limits) = (open_monsoon(), "Enter whole years from 1900 to 2100.")
  expect_refused(tab, "Last year", "soon", limits)
  enter_years(tab, "2021", "2024")
  expect_refused(tab, "First year", "2025", "It can't be after the last year.")
  expect_refused(tab, "Last year", "2020", "It can't be before the first year.")
  for field in ["First year", "Last year"] {
    for text in ["21", "1899", "2101", "2021.5", "soon"] {
      expect_refused(tab, field, text, limits)
      expect_years(tab, "2021", "2024", 23)
    }
  }

  enter_years(tab, "1900", "2,100")
  expect_years(tab, "1900", "2100", 35)
}

test "the offer and thinning keep to her years, and an example empties them" {
  set_time_limit(2m)
  tab = open_tab("/")
  tab.click("Deep North Atlantic")
  enter_years(tab, "2019", "2021")
  expect tab.texts(css(".funnel b")) == ["404", "165", "39", "27", "11"]
  expect tab.count(css(".examples [aria-pressed=true]")) == 0
  tab.click("Keep the best per area and year")
  expect tab.is_visible("Kept (6)")
  tab.click("Keep the best per area and year")
  enter_years(tab, "2017", "2018")
  expect tab.is_visible("None holds up.")
  tab.click("Allow 219 m")
  expect tab.texts(css("tbody button")) == ["FUL484-06"]
  expect tab.value("First year") == "2017" and tab.value("Last year") == "2018"
  tab.click("Arabian Sea monsoon")
  expect_years(tab, "", "", 35)
}

test "the side panel shows each year whole, and setting one moves nothing below it" {
  set_time_limit(2m)
  tab = open_tab("/")
  tab.resize(1280, 700)
  before = tab.bounding_box("Nitrate")
  enter_years(tab, "2020", "2024")
  expect tab.bounding_box("Nitrate") == before
  for field in ["First year", "Last year"] { expect not tab.overflows_horizontally(field) }
}

test "on a phone the years are in the sheet, Tab goes through them, and leaving one enters it" {
  set_time_limit(2m)
  tab = open_monsoon()
  tab.resize(320, 700)
  tab.click("Change the search")
  tab.press_in("Dec", "tab")
  for (field, year) in [("First year", "2021"), ("Last year", "2024")] {
    expect tab.is_focused(field)
    tab.type(field, year)
    tab.press("tab")
    expect not tab.overflows_horizontally(field)
  }

  expect not tab.overflows_horizontally(css("dialog"))
  tab.click("Show 23 casts")
  expect_line(tab, "Jun–Sep · 2021 to 2024")
  expect not tab.overflows_horizontally(css("html"))
}

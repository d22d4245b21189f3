// The stripes and the table each have pages, which follow the same rules.
import test_tabs { BrowserTab, css, open_tab }
import ./addresses { opening_link }
import ./steps { BandStep, Step, enter, take_band_step, take_step }

with test_tabs

fn rows_shown(tab: BrowserTab) -> Text { tab.texts(css(".paging > :first-child"))[0] }

fn turn_to(tab: BrowserTab, section: Str, page: Int) {
  tab.click(css("{section} nav button", text: "{page}"))
}

test "another month returns the stripes to their first page" {
  set_time_limit(2m)
  tab = open_tab("/")
  tab.click("Mar")
  tab.click("Apr")
  turn_to(tab, ".coverage", 2)
  tab.click("May")
  expect tab.texts(css(".coverage [aria-current]")) == ["1"] and tab.count(css(".stripe")) == 240
}

test "a pick leaves the table on its page, and another example opens on its best casts" {
  set_time_limit(2m)
  tab = open_tab("/")
  tab.click("Widest gap")
  turn_to(tab, ".casts", 4)
  tab.click("Compare {tab.texts(css("tbody button"))[0]}")
  expect rows_shown(tab) == "31–40 of 67"
  tab.click("Southern Ocean summer")
  expect rows_shown(tab) == "1–10 of 43"
  expect tab.texts(css("tbody tr:first-child > :is(:nth-child(1), :nth-child(4))"))
    == ["PET384-01", "51 m"]
}

test "the table's tab, order and rows per page outlast a search that lists nothing" {
  set_time_limit(2m)
  tab = open_tab("/")
  tab.click("Left out (137)")
  tab.click("Cast")
  tab.type("Rows per page", "25")
  before = tab.texts(css("tbody button"))
  enter(tab, "South edge", "85")
  expect tab.is_visible("The catalog lists no such casts.")
  tab.back()
  expect rows_shown(tab) == "1–25 of 137" and tab.texts(css("tbody button")) == before
}

fn expect_both_on_page(tab: BrowserTab, page: Int, sorted_by: Str = "Widest gap") {
  expect tab.texts(css(":is(.coverage, .casts) nav [aria-current]")) == ["{page}", "{page}"]
  expect rows_shown(tab).starts_with("{25 * page - 24}–")
  expect tab.texts(css("[aria-sort=descending]")) == [sorted_by]
}

test "both go to their first page just when the search or thinning changes, by Back too" {
  set_time_limit(3m)
  asks_anew = each(true, false)
  start = opening_link(months: "1_2_3_4_12", thin: "on_5_season")
  tab = open_tab(start)
  tab.click("Widest gap")
  tab.click("Widest gap")
  tab.type("Rows per page", "25")
  for step in Step.all.filter(it => it.asks_anew == asks_anew) {
    for section in [".coverage", ".casts"] { turn_to(tab, section, 2) }
    take_step(tab, step)
    heading = if step == :split { "Worst gap" } else { "Widest gap" }
    expect_both_on_page(tab, if asks_anew { 1 } else { 2 }, sorted_by: heading)
    if step == :same_gap { continue }

    for section in [".coverage", ".casts"] { turn_to(tab, section, 2) }
    tab.back()
    expect tab.address() == start
    expect_both_on_page(tab, if asks_anew { 1 } else { 2 })
  }
}

test "each change to the bands returns both to their first page, and keeps the order and the pick" {
  set_time_limit(3m)
  tab = open_tab(opening_link(months: "1_2_3_4_12", gap: "100_300_150"))
  tab.click("Worst gap")
  pick = tab.texts(css("tbody button"))[0]
  tab.click("Compare {pick}")
  tab.click("Worst gap")
  tab.type("Rows per page", "25")
  start = tab.address()
  for step in BandStep.all {
    for section in [".coverage", ".casts"] { turn_to(tab, section, 2) }
    take_band_step(tab, step)
    expect_both_on_page(tab, 1, sorted_by: if step == :remove { "Widest gap" } else { "Worst gap" })
    expect tab.is_visible("Remove {pick}")
    for section in [".coverage", ".casts"] { turn_to(tab, section, 2) }
    tab.back()
    expect tab.address() == start
    expect_both_on_page(tab, 1, sorted_by: "Worst gap")
  }
}

test "the other tab's table starts afresh, and choosing the same tab changes nothing" {
  set_time_limit(2m)
  tab = open_tab("/")
  tab.click("Widest gap")
  turn_to(tab, ".casts", 2)
  tab.click("Kept (67)")
  expect rows_shown(tab) == "11–20 of 67"
  tab.click("Left out (137)")
  expect rows_shown(tab) == "1–10 of 137" and tab.texts(css("[aria-sort]")) == ["Date"]
}

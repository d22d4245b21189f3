// The stripes and the table each have pages, which follow the same rules.
import test_tabs { BrowserTab, css, open_tab }
import ./steps { enter }

with test_tabs

fn rows_shown(tab: BrowserTab) -> Text { tab.texts(css(".paging > :first-child"))[0] }

fn turn_to(tab: BrowserTab, section: Str, page: Int) {
  tab.click(css("{section} nav button", text: "{page}"))
}

test "another month returns the stripes to their first page" {
  set_time_limit(2m)
  tab = open_tab("/")
  tab.click("Mar")
  tab.click("Apr")
  turn_to(tab, ".coverage", 2)
  tab.click("May")
  expect tab.texts(css(".coverage [aria-current]")) == ["1"] and tab.count(css(".stripe")) == 240
}

test "a pick leaves the table on its page, and another example opens on its best casts" {
  set_time_limit(2m)
  tab = open_tab("/")
  tab.click("Widest gap")
  turn_to(tab, ".casts", 4)
  tab.click("Compare {tab.texts(css("tbody button"))[0]}")
  expect rows_shown(tab) == "31–40 of 67"
  tab.click("Southern Ocean summer")
  expect rows_shown(tab) == "1–10 of 43"
  expect tab.texts(css("tbody tr:first-child > :is(:nth-child(1), :nth-child(4))"))
    == ["PET384-01", "51 m"]
}

test "the table's tab, order and rows per page outlast a search that lists nothing" {
  set_time_limit(2m)
  tab = open_tab("/")
  tab.click("Left out (137)")
  tab.click("Cast")
  tab.type("Rows per page", "25")
  before = tab.texts(css("tbody button"))
  enter(tab, "South edge", "85")
  expect tab.is_visible("The catalog lists no such casts.")
  tab.back()
  expect rows_shown(tab) == "1–25 of 137" and tab.texts(css("tbody button")) == before
}

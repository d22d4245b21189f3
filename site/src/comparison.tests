import test_tabs { BrowserTab, css, open_tab }
import ./cruises { catalog }
import ./plain { Wish }

with test_tabs

// Gives the cast that has each color, or none.
fn colors(tab: BrowserTab) -> List<Text?> {
  List.filled_by(6, color => tab.texts(css("button.pick-{color}")).first().map(it => Text(it)))
}

test "picks outlast a reload, in their own colors" {
  (tab, casts) = (open_tab("/"), Wish {}.qualifying(catalog()))
  for cast in casts[..3] { tab.click("Compare {cast.name}") }
  tab.click("Remove {casts[1].name}")
  before = colors(tab)
  expect before.map(it => it is not none) == [true, false, true, false, false, false]
  tab.reload()
  expect colors(tab) == before
}

test "she's told when a hidden pick has to make room, and Back brings it back" {
  (tab, casts) = (open_tab("/"), Wish {}.qualifying(catalog()))
  for cast in casts[..6] { tab.click("Compare {cast.name}") }
  before = colors(tab)
  tab.click("Arabian Sea monsoon")
  tab.click("Compare {tab.texts(css("tbody button"))[0]}")
  expect tab.is_visible("To make room, {casts[0].name} is no longer picked. Back undoes this.")
  tab.back()
  tab.back()
  expect colors(tab) == before
}

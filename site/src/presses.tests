// She types in a field, and presses something else with no Enter between.
import test_tabs { BrowserTab, css, open_tab }
import ./views/steps { enter }

with test_tabs

// The test browser draws no scroll bar, so its width is taken off the window's.
fn open_at(width: Int, address: Str = "/") -> BrowserTab {
  tab = open_tab(address)
  tab.resize(width - 15, 900)
  tab
}

// The mouse stays where it is, whatever the page does.
fn click_in_place(tab: BrowserTab, target: Str) {
  tab.hover(target)
  tab.pointer_down()
  tab.pointer_up()
}

test "Download saves the search with the year that she has just typed" {
  set_time_limit(2m)
  tab = open_at(1280)
  tab.click("Southern Ocean summer")
  tab.type("First year", "2021")
  tab.press("tab")
  tab.type("Last year", "2024")
  click_in_place(tab, css("main .primary"))
  expect tab.downloads().size == 1
  rows = tab.downloads()[0].text().lines()[1..]
  expect rows.size == 2089 and Set.of(rows.map(row => Text(row.cut(',').0))).size == 19
  expect tab.has_text(css(".headline p"), " · 2021–22 to 2024–25 · ")
}

test "Copy link copies the search with the year that she has just typed" {
  set_time_limit(2m)
  tab = open_at(1200)
  tab.click("Copy link")
  tab.type("First year", "2021")
  click_in_place(tab, "Copy link")
  other = open_tab("/?{(tab.copied() else "").cut('?').1 else ""}", browser: "colleague")
  expect other.is_visible("18 hold up.") and other.has_text(css(".headline p"), "· from 2021–22 ·")
}

test "the thinning switch is turned on, though the depth that she typed moves it" {
  set_time_limit(2m)
  tab = open_at(1400)
  enter(tab, "New split", "300")
  tab.type("To depth", "200")
  click_in_place(tab, "Keep the best per area and year")
  expect tab.texts(css(".funnel b"))[4..] == ["182", "74"]
}

test "a split is removed, though the depth that she typed for it moves its button" {
  set_time_limit(2m)
  tab = open_at(1400)
  enter(tab, "New split", "300")
  tab.type("Split 1", "50")
  click_in_place(tab, "Remove the split at 300 m")
  expect tab.count(css("div.split-row")) == 0
}

test "a press on an offer that her entry takes away does nothing more" {
  set_time_limit(2m)
  tab = open_at(1400)
  enter(tab, "Largest gap", "30")
  tab.type("Largest gap", "100")
  click_in_place(tab, "Allow 46 m")
  expect tab.value("Largest gap") == "100" and tab.is_visible("67 hold up.")
}

// The opening map has 180° and 40.5°N in its middle, at 7.2 units to a degree.
fn point_on_map(tab: BrowserTab, east: F64, north: F64) {
  tab.point_at(css("#map"), 360.0 + 7.2 * (east - 180.0), 180.0 - 7.2 * (north - 40.5))
}

test "on the map, a drag that leaves a typed edge goes by the places that were shown" {
  set_time_limit(2m)
  (from, to, region, count) = each(
    ((205.0, 53.0), (205.0, 58.0), "28°N to 58°N, 170°E to 155°W", 74),
    ((185.0, 45.0), (200.0, 35.0), "35°N to 45°N, 175°W to 160°W", 12),
  )
  tab = open_at(1400)
  tab.type("West edge", "170E")
  point_on_map(tab, from.0, from.1)
  tab.pointer_down()
  point_on_map(tab, to.0, to.1)
  tab.pointer_up()
  expect tab.texts(css(".headline p"))[0].split_text(" · ").list().last() == region
  expect tab.is_visible("{count} hold up.")
}

test "on the map, a click that leaves a typed edge opens the dot that she pressed" {
  set_time_limit(2m)
  tab = open_at(1400)
  tab.type("West edge", "170E")
  point_on_map(tab, 172.32, 37.83)
  tab.pointer_down()
  tab.pointer_up()
  expect tab.texts(css("dialog h2")) == ["Cast SKU338-04"]
  expect tab.has_text(css(".headline p"), "170°E to 155°W")
}

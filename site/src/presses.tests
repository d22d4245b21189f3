// She types in a field, and presses something else with no Enter between.
import test_tabs { BrowserTab, css, open_tab }
import ./views/addresses { copied_address, opening_link }
import ./views/readouts { depths_and_gap }
import ./views/steps { click_at, drag, enter, hold, on_opening_map, open_at, thumb_x }

with test_tabs

// The test browser won't aim at a control that's disabled, so that's aimed at through the page.
fn press(tab: BrowserTab, target: Str, by_finger: Bool = false) {
  box = tab.bounding_box(target)
  frame = if tab.is_disabled(target) { css(".page") } else { target }
  corner = tab.bounding_box(frame)
  (x, y) = (box.x + box.width / 2.0 - corner.x, box.y + box.height / 2.0 - corner.y)
  click_at(tab, frame, (x, y), by_finger: by_finger)
}

fn expect_one_file(tab: BrowserTab, casts: Int, readings: Int) {
  expect tab.downloads().size == 1
  rows = tab.downloads()[0].text().lines()[1..]
  expect rows.size == readings and Set.of(rows.map(row => Text(row.cut(',').0))).size == casts
}

test "Download saves the search with the year that she has just typed" {
  set_time_limit(2m)
  tab = open_at(1280)
  tab.click("Southern Ocean summer")
  tab.type("First year", "2021")
  tab.press("tab")
  tab.type("Last year", "2024")
  press(tab, css("main .primary"))
  expect_one_file(tab, 19, 2089)
  expect tab.has_text(css(".headline p"), " · 2021–22 to 2024–25 · ")
}

test "Copy link copies the search with the year that she has just typed" {
  set_time_limit(2m)
  tab = open_at(1200)
  tab.click("Copy link")
  tab.type("First year", "2021")
  press(tab, "Copy link")
  other = open_tab(copied_address(tab), browser: "colleague")
  expect other.is_visible("18 hold up.") and other.has_text(css(".headline p"), "· from 2021–22 ·")
}

test "the thinning switch is turned on, though the depth that she typed moves it" {
  set_time_limit(2m)
  tab = open_at(1400)
  enter(tab, "New split", "300")
  tab.type("To depth", "200")
  press(tab, "Keep the best per area and year")
  expect tab.texts(css(".funnel b"))[4..] == ["182", "74"]
}

test "a split is removed, though the depth that she typed for it moves its button" {
  set_time_limit(2m)
  tab = open_at(1400)
  enter(tab, "New split", "300")
  tab.type("Split 1", "50")
  press(tab, "Remove the split at 300 m")
  expect tab.count(css("div.split-row")) == 0
}

test "a click on the table lands, though the field that it leaves adds or removes pages of stripes" {
  set_time_limit(2m)
  tab = open_tab("/")
  tab.type("East edge", "0")
  tab.click("Left out (137)")
  expect tab.count(css(".coverage nav")) == 1
  expect tab.has_text(css("[role=tab][aria-selected=true]"), "Left out")
  tab.type("First year", "2022")
  tab.click(css("[role=tab]", showing: "Kept"))
  expect tab.count(css(".coverage nav")) == 0
  expect tab.has_text(css("[role=tab][aria-selected=true]"), "Kept")
}

test "a press on an offer that her entry takes away does nothing more" {
  set_time_limit(2m)
  tab = open_at(1400)
  enter(tab, "Largest gap", "30")
  tab.type("Largest gap", "100")
  press(tab, "Allow 46 m")
  expect tab.value("Largest gap") == "100" and tab.is_visible("67 hold up.")
}

test "on the map, a drag that leaves a typed edge goes by the places that were shown" {
  set_time_limit(2m)
  (from, to, region, count) = each(
    ((205.0, 53.0), (205.0, 58.0), "28°N to 58°N, 170°E to 155°W", 74),
    ((185.0, 45.0), (200.0, 35.0), "35°N to 45°N, 175°W to 160°W", 12),
  )
  tab = open_at(1400)
  tab.type("West edge", "170E")
  drag(tab, css("#map"), [on_opening_map(from.0, from.1), on_opening_map(to.0, to.1)])
  expect tab.texts(css(".headline p"))[0].split_text(" · ").list().last() == region
  expect tab.is_visible("{count} hold up.")
}

test "on the map, a click that leaves a typed edge opens the dot that she pressed" {
  set_time_limit(2m)
  tab = open_at(1400)
  tab.type("West edge", "170E")
  click_at(tab, css("#map"), on_opening_map(172.32, 37.83), by_finger: each(false, true))
  expect tab.texts(css("dialog h2")) == ["Cast SKU338-04"]
  expect tab.has_text(css(".headline p"), "170°E to 155°W")
}

// In each scene, the entry moves, redraws, enables, disables or removes some of the controls.
table Scene | width: Int | gap: Str      | field: Str    | typed: Str {
  year      | 1200       | "100"         | "First year"  | "2021"
  edge      | 1400       | "100"         | "West edge"   | "170E"
  depth     | 1400       | "100_300_100" | "To depth"    | "200"
  found     | 1000       | "30"          | "Largest gap" | "100"
  lost      | 1000       | "100"         | "Largest gap" | "30"
  phone     | 390        | "100_300_100" | "Split 1"     | "50"
}

fn set_up(scene: Scene, browser: Str) -> BrowserTab {
  tab = open_tab(opening_link(gap: scene.gap), browser: browser)
  tab.resize(scene.width, 900)
  if scene == :phone { tab.click("Change the search") }
  if scene == :depth { tab.click("Worst gap") }
  tab.type(scene.field, scene.typed)
  tab
}

// All that a press can change, and then the search that Back gives.
fn outcome(tab: BrowserTab) -> List<Text> {
  var seen = tab.texts(css(".headline, .funnel, dialog h2, tbody, .picks button"))
  seen.push(tab.attribute(css(".turn0"), "transform") else "")
  seen.push("{tab.downloads().size} {copied_address(tab)} {tab.address()}")
  tab.back()
  seen + [tab.address()]
}

test "by mouse or finger, a press on any kind of control gives what Enter and that press would" {
  set_time_limit(3m)
  download = css("main .primary")
  (scene, control) = each(
    (Scene.year, download),
    (Scene.year, "Arabian Sea monsoon"),
    (Scene.year, css(".paging [aria-label='Next page']")),
    (Scene.year, css("[role=tab]", showing: "Left out")),
    (Scene.year, css("tbody button", text: "SKU338-04")),
    (Scene.edge, "Zoom in"),
    (Scene.depth, "Keep the best per area and year"),
    (Scene.depth, "Compare SHE300-18"),
    (Scene.found, download),
    (Scene.found, css(".advice button")),
    (Scene.found, "Pan"),
    (Scene.lost, download),
    (Scene.phone, css("dialog .split-row button.icon")),
  )
  by_finger = each(false, true)
  (hasty, careful) = (set_up(scene, "hasty"), set_up(scene, "careful"))
  press(hasty, control, by_finger: by_finger)
  careful.press("enter")
  if careful.count(control) > 0 and careful.is_enabled(control) {
    press(careful, control, by_finger: by_finger)
  }

  expect outcome(hasty) == outcome(careful)
}

test "a press on a slider comes after the entry, and sets its thumb to the place that was shown" {
  set_time_limit(2m)
  (field, typed, slider, share, entered, slid) = each(
    ("Largest gap", "50", "Largest gap slider", 0.52, "100 900 50", "100 900 160"),
    ("To depth", "1500", "Deep end", 0.8, "100 1500 100", "100 1700 100"),
    ("To depth", "1500", "Shallow end", 0.6, "100 1500 100", "300 1500 100"),
  )
  tab = open_at(1400)
  tab.type(field, typed)
  click_at(tab, slider, (thumb_x(tab, slider, share), 5.0), by_finger: each(false, true))
  expect depths_and_gap(tab) == slid
  tab.back()
  expect depths_and_gap(tab) == entered
}

test "a press on a stripe opens the cast that was highlighted, unless the entry takes it away" {
  set_time_limit(2m)
  (column, opened) = each<(F64, List<Text>)>((52.4, []), (190.4, ["Cast SHE385-06"]))
  (tab, stripes) = (open_at(1200), css(".coverage .plot svg"))
  tab.type("First year", "2021")
  click_at(tab, stripes, (column, 500.0), by_finger: each(false, true))
  expect tab.texts(css("dialog h2")) == opened and tab.is_visible("18 hold up.")
}

test "whichever corner she pulls, the opposite one is as she typed it, and Back leaves her entry" {
  set_time_limit(2m)
  (field, typed, from, to, region) = each(
    ("West edge", "170E", (155.0, 53.0), (150.0, 58.0), "28°N to 58°N, 150°E to 155°W"),
    ("East edge", "100W", (155.0, 28.0), (160.0, 30.0), "30°N to 53°N, 160°E to 100°W"),
    ("South edge", "10S", (205.0, 53.0), (200.0, 50.0), "10°S to 50°N, 155°E to 160°W"),
  )
  (tab, map) = (open_at(1200), css("#map"))
  tab.type(field, typed)
  places = [on_opening_map(from.0, from.1), on_opening_map(to.0, to.1)]
  if each(false, true) {
    drag(tab, map, places, by_finger: true)
  } else {
    hold(tab, map, places)
    expect tab.value(field).replace("°", "") == typed
    tab.pointer_up()
  }

  expect tab.texts(css(".headline p"))[0].ends_with(region)
  tab.back()
  expect tab.value(field).replace("°", "") == typed
}

test "a press that leaves a bad entry or a new split makes neither, and still does its own job" {
  set_time_limit(2m)
  (field, typed, refusals) = each(("Last year", "soon", 1), ("New split", "300", 0))
  tab = open_at(1400)
  tab.type(field, typed)
  press(tab, "Mar")
  expect tab.address() == opening_link(months: "1_2_3_12")
  expect tab.count(css("[data-kind=error]")) == refusals and tab.value("Last year") == ""
}

test "sliding off Download makes just her entry, and a refused entry doesn't stop a download" {
  set_time_limit(2m)
  (tab, download) = (open_at(1400), css("main .primary"))
  tab.type("First year", "2021")
  drag(tab, download, [(20.0, 10.0), (20.0, 150.0)])
  expect tab.downloads().is_empty() and tab.is_visible("18 hold up.")

  tab.type("Last year", "2019")
  press(tab, download)
  expect tab.is_visible("Last year: It can't be before the first year.")
  expect tab.value("Last year") == ""
  expect_one_file(tab, 18, 691)
}

test "a click in another field leaves the focus there, and it shows what her entry did to it" {
  set_time_limit(2m)
  tab = open_at(1400)
  tab.type("From depth", "1500")
  press(tab, "To depth")
  expect tab.is_focused("To depth") and tab.value("To depth") == "2000"
  enter(tab, "To depth", "1800")
  expect tab.is_visible("3 hold up.")
  for depths in ["1,500–2,000 m", "100–900 m"] {
    tab.back()
    expect tab.has_text(css(".headline p"), " · {depths} · ")
  }
}

// Drags the map 100 pixels to the right, and returns where that leaves it.
fn pan_right(tab: BrowserTab) -> Text? {
  drag(tab, css(".map"), [(300.0, 200.0), (400.0, 200.0)])
  tab.attribute(css(".turn0"), "transform")
}

test "a pan that leaves a typed edge enters it, and moves the map as it would with nothing typed" {
  set_time_limit(2m)
  tab = open_at(1400)
  at_first = tab.attribute(css(".turn0"), "transform")
  tab.click("Pan")
  with_nothing_typed = pan_right(tab)
  expect with_nothing_typed != at_first

  tab.reload()
  tab.click("Pan")
  tab.type("West edge", "170E")
  expect pan_right(tab) == with_nothing_typed
  expect tab.texts(css(".headline p"))[0].ends_with(" · 28°N to 53°N, 170°E to 155°W")
  expect tab.is_visible("60 hold up.")
}

type SheetStep = tap_outside | tap_november | escape

test "in the phone's sheet, a tap outside or on a month makes her entry, and Escape drops it" {
  set_time_limit(2m)
  (step, sheet_count, holding_up) =
    each((SheetStep.tap_outside, 0, 18), (SheetStep.tap_november, 1, 38), (SheetStep.escape, 0, 67))
  tab = open_tab("/")
  tab.resize(390, 800)
  tab.click("Change the search")
  tab.type("First year", "2021")
  match step {
    :tap_outside => click_at(tab, css("dialog"), (195.0, -20.0), by_finger: true)
    :tap_november => press(tab, "Nov", by_finger: true)
    :escape => tab.press("escape")
  }

  expect tab.count(css("dialog")) == sheet_count
  expect tab.texts(css(".headline strong")) == ["{holding_up} hold up."]
  expect tab.address().contains("years=2021_any") == (step != :escape)
}

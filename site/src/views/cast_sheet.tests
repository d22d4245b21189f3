import test_tabs { css, open_tab }
import ../cruises { catalog }
import ../plain { Wish, good_readings }
import ./steps { click_at, enter, on_opening_map }

with test_tabs

test "a click on a stripe shows that cast's good readings apart from the rest" {
  set_time_limit(2m)
  (tab, listed) = (open_tab("/"), Wish {}.listed(catalog()))
  column = listed.find_where(it => not Wish { variables: [:oxygen] }.can_climb(it, 2000))
    else panic("one falls short")
  click_at(tab, css(".coverage .plot svg"), (F64(column) + 0.5, 500.0))
  good = good_readings(listed[column], :oxygen)
  expect tab.texts(css("dialog h2, .verdict b")) == ["Cast {listed[column].name}", "Falls short."]
  expect tab.texts(css(".record-oxygen small"))[0].starts_with("{good.size} good, ")
  expect tab.attribute(css(".record-oxygen .is-kept"), "d")
    == good.map(it => "M{it.value.to_fixed(3)} {it.depth}h0").join("")
  flagged = listed[column].profiles.get(:oxygen)?.flagged else panic("it's listed")
  expect tab.attribute(css(".record-oxygen .flagged"), "d")
    == flagged.map(it => "M{it.value.to_fixed(3)} {it.depth}h0").join("")
  expect tab.has_text(
    css("dialog .caption"),
    "lowered to {listed[column].lowered_to.with_commas()} m",
  )
  expect tab.count(css(".record-oxygen .wanted[y='100'][height='800']")) == 1
  expect tab.count(css(".record-oxygen .hole.is-falls_short")) == 1
  tab.press("escape")
  expect tab.count(css("dialog")) == 0
}

test "a click on the map opens the cast there, east of the date line too, and keeps the region" {
  set_time_limit(2m)
  tab = open_tab("/")
  cast = Wish {}.qualifying(catalog()).first_where(it => it.position.longitude < 0)
    else panic("one is there")
  (east, north) = (cast.position.degrees_east() + 360.0, cast.position.degrees_north())
  click_at(tab, css("#map"), on_opening_map(east, north))
  expect tab.texts(css("dialog h2")) == ["Cast {cast.name}"]
  tab.click("Compare it")
  tab.click("Close")
  expect tab.is_visible("Remove {cast.name}") and tab.value("West edge") == "155°E"
}

test "a cast that was thinned out leads to the one that was kept" {
  set_time_limit(2m)
  (tab, listed) = (open_tab("/"), Wish {}.listed(catalog()))
  tab.click("Keep the best per area and year")
  kept = Wish {}.thinned(listed, 5, 12)

  // The latest one's area has kept casts from other years too.
  thinned = Wish {}.qualifying(listed).filter(it => not kept.has(it))
  column = listed.find(thinned[each(0, thinned.size - 1)]) else panic("it's listed")
  winner = kept.first_where(it => Wish {}.thinned([it, listed[column]], 5, 12).size == 1)
    else panic("one is kept")
  click_at(tab, css(".coverage .plot svg"), (F64(column) + 0.5, 500.0))
  tab.click("{winner.name} was kept instead")
  expect tab.texts(css("dialog h2, .verdict b")) == ["Cast {winner.name}", "Qualifies."]
}

test "going on to the kept cast keeps the focus in the sheet, which gives it back on closing" {
  set_time_limit(2m)
  tab = open_tab("/")
  tab.click("Keep the best per area and year")
  tab.click(css("[role=tab]", showing: "Left out"))
  while not tab.is_visible("KIT243-03") { tab.click("Next page") }
  tab.press_in("KIT243-03", "enter")
  tab.press_in("KIT243-04 was kept instead", "enter")
  expect tab.texts(css("dialog h2")) == ["Cast KIT243-04"]
  expect tab.count(css("dialog :focus")) == 1
  if each(true, false) { tab.press("escape") } else { tab.press_in("Close", "enter") }
  expect tab.count(css("dialog")) == 0 and tab.is_focused(css("tbody button", text: "KIT243-03"))
}

test "when Back takes away the sheet's focused control, the focus stays in the sheet" {
  tab = open_tab("/")
  tab.click("Dec")
  tab.click("Dec")
  tab.press_in("ALB104-04", "enter")
  tab.focus("Compare it")
  tab.back()
  expect tab.texts(css(".verdict:focus b")) == ["Out of season."]
}

test "if Back leaves an open cast outside her years, its sheet says that" {
  set_time_limit(2m)
  tab = open_tab("/")
  enter(tab, "First year", "2021")
  enter(tab, "First year", "")
  tab.click("ALB104-04")
  tab.back()
  expect tab.texts(css(".verdict b")) == ["Outside your years."]
}

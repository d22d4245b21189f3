import random
import test_tabs { css, open_tab }
import ./addresses { opening_link }
import ./readouts { edge_fields, edges }
import ./steps { enter }

with test_tabs

test "the edges are written as on the rest of the page, with nothing after them" {
  tab = open_tab("/")
  expect edges(tab) == "155°E 155°W 28°N 53°N"
  expect tab.texts(css(".edges label")) == ["West", "East", "South", "North"]
  tab.click("Southern Ocean summer")
  expect edges(tab) == "180° 180° 72°S 50°S"
}

test "an edge takes a letter or a minus, and is east with neither" {
  set_time_limit(2m)
  tab = open_tab("/")
  for (typed, shown, in_region) in [
    ("150°W", "150°W", "1,230"), ("150", "150°E", "1,559"), ("150 w", "150°W", "1,230"),
    ("150e", "150°E", "1,559"), ("-150", "150°W", "1,230"), ("150 W", "150°W", "1,230"),
  ] {
    enter(tab, "East edge", typed)
    expect tab.value("East edge") == shown and tab.texts(css(".funnel b"))[0] == in_region
  }

  expect tab.address().starts_with("/?region=155_-150_28_53&")
}

test "a minus with a letter, the other axis's letter and too many degrees are refused" {
  set_time_limit(2m)
  tab = open_tab("/")
  enter(tab, "East edge", each("-150W", "150N", "181W"))
  expect tab.is_visible("East edge: Enter whole degrees from 180°W to 180°E, or from -180 to 180.")
  expect tab.value("East edge") == "155°W" and tab.address() == "/"
}

test "every edge reads as in the headline, and typing any field back leaves the search as it was" {
  set_time_limit(3m)
  var rng = random.new(4), regions: List<Text> = ["-180_0_-90_0", "0_180_0_90", "179_-179_-1_1"]
  for _ in 0..4 {
    south = rng.between(-90, 89)
    regions.push(
      "{rng.between(-180, 180)}_{rng.between(-180, 180)}_{south}_{rng.between(south + 1, 90)}"
    )
  }

  tab = open_tab("/")
  for region in regions + ["-180_180_10_20", "-35_-35_10_20"] {
    address =
      opening_link(region: region, months: "1", vars: "oxygen", depths: "1000_2000", gap: "11000")
    tab.visit(address)
    [west, east, south, north] = edges(tab).words().list() else panic("there are four")
    across = if west == east { "all longitudes" } else { "{west} to {east}" }
    expect tab.texts(css(".headline p"))[0].ends_with(" · {south} to {north}, {across}")

    // The space makes it a change, which the field then has to read.
    for field in edge_fields + ["From depth", "To depth", "Largest gap"] {
      shown = tab.value(field)
      enter(tab, field, "{shown} ")
      expect tab.value(field) == shown and tab.address() == address
    }

    expect tab.count(css(".toast")) == 0
  }
}

test "the longest edge fits its field wherever the fields are narrowest" {
  set_time_limit(2m)
  tab = open_tab("/")
  enter(tab, "West edge", "179W")
  for width in [320, 800, 928, 1088] {
    tab.resize(width, 800)
    expect not tab.overflows_horizontally("West edge")
  }
}

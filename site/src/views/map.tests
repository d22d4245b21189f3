import test_tabs { BrowserTab, css, open_tab }
import ../cruises { catalog }
import ../plain { Wish, dots }
import ./readouts { dots_of, edges, expect_kept }
import ./steps { drag, enter, hold }

with test_tabs

test "the bright dots are just the qualifying casts, inside the region's outline" {
  tab = open_tab("/")
  expect_kept(tab, Wish {}.qualifying(catalog()))
  expect tab.attribute(css(".turn0 .region"), "d") == "M155 28h50V53H155Z"
}

// The map's drawing is 720 by 360. This shows the whole world with the date line in the middle, at
// two units to a degree.
fn open_world() -> BrowserTab {
  tab = open_tab("/")
  tab.click("Show the world")
  tab
}

// Holds a drag from 170°E 50°N to 160°W 30°N.
fn begin_drag(tab: BrowserTab) { hold(tab, css("#map"), [(340.0, 80.0), (400.0, 120.0)]) }

test "a region that's drawn over the date line finds the casts on both sides" {
  set_time_limit(2m)
  tab = open_world()
  begin_drag(tab)
  expect tab.texts(css(".hint")) == ["30°N to 50°N, 170°E to 160°W"]
  tab.pointer_up()
  expect edges(tab) == "170°E 160°W 30°N 50°N"
  expect tab.texts(css(".funnel b"))
    == Wish { west: 170, east: -160, south: 30, north: 50 }.funnel(catalog())
  expect tab.attribute(css(".turn0"), "transform") == "translate(0 180) scale(2 -2)"
}

test "the map stays still for a region that she draws, and goes to it by Forward" {
  set_time_limit(2m)
  tab = open_world()
  world = tab.attribute(css(".turn0"), "transform")
  begin_drag(tab)
  tab.pointer_up()
  expect tab.attribute(css(".turn0"), "transform") == world
  tab.back()
  expect tab.attribute(css(".turn0"), "transform") == "translate(-936 471.6) scale(7.2 -7.2)"
  tab.forward()
  expect tab.attribute(css(".turn0"), "transform") == "translate(-1305 540) scale(9 -9)"
}

test "the casts east of the date line are drawn beside those west of it" {
  tab = open_world()
  expect tab.attribute(css(".turn360"), "transform") == "translate(720 180) scale(2 -2)"
  expect dots_of(tab, :kept, turn: 360) == dots(Wish {}.qualifying(catalog()))
}

test "pulling a corner leaves the opposite one where it is" {
  set_time_limit(2m)
  tab = open_world()
  drag(tab, css("#map"), [(410.0, 74.0), (440.0, 60.0)])
  expect edges(tab) == "155°E 140°W 28°N 60°N"
}

test "a plain turn of the wheel leaves the map still, and an arrow key moves it" {
  set_time_limit(2m)
  tab = open_tab("/")
  before = tab.attribute(css(".turn0"), "transform")
  tab.scroll_by(css("#map"), 0.0, -100.0)
  expect tab.attribute(css(".turn0"), "transform") == before
  tab.press_in(css("#map"), "left")
  expect tab.attribute(css(".turn0"), "transform") != before
}

test "Escape abandons a drawing, even if the drag goes on" {
  set_time_limit(2m)
  tab = open_world()
  begin_drag(tab)
  tab.press("escape")
  tab.point_at(css("#map"), 420.0, 140.0)
  tab.pointer_up()
  expect edges(tab) == "155°E 155°W 28°N 53°N"
}

test "an interrupted touch or a pinch leaves the region alone" {
  set_time_limit(2m)
  tab = open_world()
  hold(tab, css("#map"), [(100.0, 200.0), (200.0, 250.0)], by_finger: true)
  tab.cancel_touch()
  expect tab.attribute(css(".turn0 .region"), "d") == "M155 28h50V53H155Z"
  hold(tab, css("#map"), [(100.0, 200.0), (200.0, 250.0)], by_finger: true)
  tab.finger_down(css("#map"), 300.0, 250.0, finger: 2)
  tab.finger_move(css("#map"), 400.0, 250.0, finger: 2)
  tab.finger_up(finger: 2)
  tab.finger_move(css("#map"), 150.0, 200.0)
  tab.finger_up()
  expect edges(tab) == "155°E 155°W 28°N 53°N"
}

test "a pinch keeps the water that was under each finger there" {
  set_time_limit(2m)
  tab = open_world()
  tab.finger_down(css("#map"), 300.0, 180.0)
  tab.finger_down(css("#map"), 340.0, 180.0, finger: 2)
  tab.finger_move(css("#map"), 460.0, 180.0, finger: 2)
  for (meridian, x) in [("150°E", 300.0), ("170°E", 460.0)] {
    drawn_at = tab.attribute(css("#map text", text: meridian), "x")?.to_float()
    expect drawn_at is some(at) and (at - x).abs() < 1.0
  }
}

test "panning turns the world and not the region" {
  set_time_limit(2m)
  tab = open_world()
  tab.click("Pan")
  begin_drag(tab)
  tab.pointer_up()
  expect edges(tab) == "155°E 155°W 28°N 53°N"
  tab.click("Draw")
  begin_drag(tab)
  tab.pointer_up()
  expect edges(tab) == "140°E 170°E 30°N 50°N"
}

test "edges can be typed in any order, and the map goes to them" {
  tab = open_tab("/")
  for (side, degrees) in [("North", "-10"), ("West", "60"), ("East", "100"), ("South", "-40")] {
    enter(tab, "{side} edge", degrees)
  }

  expect tab.texts(css(".funnel b"))
    == Wish { west: 60, east: 100, south: -40, north: -10 }.funnel(catalog())
  expect tab.attribute(css(".turn0"), "transform") == "translate(-120 30) scale(6 -6)"
}

test "an edge that's typed past the other takes it along, as far as the pole" {
  tab = open_tab("/")
  for (side, degrees, expected) in [
    ("South", "60", "60°N 85°N"), ("North", "-70", "90°S 70°S"), ("South", "90", "89°N 90°N"),
    ("North", "-90", "90°S 89°S"),
  ] {
    enter(tab, "{side} edge", degrees)
    expect edges(tab) == "155°E 155°W {expected}"
  }
}

test "the grid's labels are beside their own lines" {
  tab = open_world()
  expect tab.attribute(css("#map text", text: "30°N"), "y") == "117"
  expect tab.attribute(css("#map text", text: "150°W"), "x") == "420"
  expect tab.attribute(css(".date-line"), "d") == "M360 0V360"
}

// It shows the world from 180° to 180° at two units to a degree, so 50°S is at 280 and 72°S at 324.
fn open_southern_ocean() -> BrowserTab {
  tab = open_tab("/")
  tab.click("Southern Ocean summer")
  tab
}

test "a region that goes all the way round can be pulled in from either edge of the map" {
  set_time_limit(2m)
  (tab, y) = (open_southern_ocean(), each(280.0, 324.0))
  drag(tab, css("#map"), [(2.0, y), (220.0, y)])
  expect edges(tab) == "70°W 180° 72°S 50°S"
  expect tab.texts(css(".funnel b")) == ["590", "149", "77", "47", "30"]
  tab.click("Southern Ocean summer")
  drag(tab, css("#map"), [(718.0, y), (220.0, y)])
  expect edges(tab) == "180° 70°W 72°S 50°S" and tab.is_visible("13 hold up.")
}

test "with its corners in the middle of the map, the way that one is pulled says which edge moves" {
  set_time_limit(2m)
  (x, expected, count) = each((420.0, "150°W 180°", 33), (300.0, "180° 150°E", 37))
  tab = open_southern_ocean()
  tab.click("Pan")
  drag(tab, css("#map"), [(100.0, 100.0), (460.0, 100.0)])
  tab.click("Draw")
  drag(tab, css("#map"), [(360.0, 280.0), (x, 280.0)])
  expect edges(tab) == "{expected} 72°S 50°S" and tab.is_visible("{count} hold up.")
}

// What counts as one change, which Back undoes.
import random
import test_tabs { BrowserTab, css, open_tab }
import ./views/addresses { opening_link }
import ./views/readouts { band_fields, depths_and_gap }
import ./views/steps { drag, enter, thumb_x }

with test_tabs

test "a search outlasts a reload, and Back undoes one change" {
  tab = open_tab("/")
  tab.click("Nov")
  tab.click("Mar")
  tab.reload()
  expect tab.texts(css(".dial b")) == ["Nov–Mar"]
  tab.back()
  expect tab.texts(css(".dial b")) == ["Nov–Feb"]
}

test "Back undoes one typed number at a time, with no click between them" {
  set_time_limit(2m)
  tab = open_tab("/")
  for (field, first, second) in [
    ("Largest gap", "80", "150"), ("From depth", "50", "200"), ("To depth", "600", "1200"),
    ("West edge", "160°E", "170°E"), ("East edge", "160°W", "170°W"),
    ("South edge", "30°N", "35°N"), ("North edge", "50°N", "45°N"),
    ("First year", "2020", "2021"), ("Last year", "2024", "2023"),
  ] {
    before = tab.value(field)
    enter(tab, field, first)
    enter(tab, field, second)
    tab.back()
    expect tab.value(field) == first
    tab.back()
    expect tab.value(field) == before
  }
}

test "Back undoes one slider's moves together, and nothing that came before them" {
  tab = open_tab("/")
  enter(tab, "Largest gap", "80")
  for stop in ["90", "110", "120"] { tab.type("Largest gap slider", stop) }
  enter(tab, "From depth", "50")
  for stop in ["60", "70"] { tab.type("Shallow end", stop) }
  for stop in ["800", "700"] { tab.type("Deep end", stop) }
  for earlier in ["70 900 120", "50 900 120", "100 900 120", "100 900 80", "100 900 100"] {
    tab.back()
    expect depths_and_gap(tab) == earlier
  }
}

test "a slider that's moved again after Back makes a new step" {
  tab = open_tab("/")
  enter(tab, "Largest gap", "80")
  for stop in ["90", "70"] {
    tab.type("Largest gap slider", stop)
    tab.back()
    expect tab.value("Largest gap") == "80"
  }
}

test "choosing what's already chosen gives Back nothing to undo" {
  tab = open_tab("/")
  tab.click("Arabian Sea monsoon")
  tab.click("Arabian Sea monsoon")
  tab.back()
  expect tab.texts(css(".dial b")) == ["Dec–Feb"]
}

test "choosing the example that the page opened on gives Back nothing to undo" {
  earlier = opening_link(gap: "90")
  tab = open_tab(earlier)
  tab.visit("/")
  tab.click("North Pacific winter")
  tab.back()
  expect tab.address() == earlier
}

test "however a link is spelled, nothing that leaves the search as it is makes a step" {
  set_time_limit(2m)
  address = each(
    "/",
    "/?utm_source=mail",
    "/?thin=on_5_season&gap=100&depths=100_900&vars=temperature_oxygen&months=12_1_2&region=155_-155_28_53",
  )
  tab = open_tab(address)
  for field in ["From depth", "To depth", "Largest gap", "West edge", "North edge", "First year"] {
    enter(tab, field, " {tab.value(field)}")
    expect tab.address() == address
  }

  for chosen in tab.texts(css(":is(.examples, aside .segmented) [aria-pressed=true]")) {
    tab.click(chosen)
    expect tab.address() == address
  }
}

test "Back undoes one change to the bands at a time, and each band's slider by itself" {
  set_time_limit(2m)
  tab = open_tab("/")
  enter(tab, "New split", "300")
  for stop in ["60", "50"] { tab.type("Largest gap above 300 m slider", stop) }
  for stop in ["140", "150"] { tab.type("Largest gap below 300 m slider", stop) }
  for depth in ["310", "320"] { enter(tab, "Split 1", depth) }
  tab.focus("Largest gap below 320 m")
  for earlier in ["50 310 150", "50 300 150", "50 300 100", "100 300 100", "100"] {
    tab.back()
    expect band_fields(tab) == earlier
  }

  // The field that had the focus went with its band.
  expect tab.is_focused(css(".bands"))
}

fn value_of(tab: BrowserTab, slider: Str) -> Int {
  tab.value(slider).to_int() else panic("a slider has a number")
}

// Drags a thumb in two moves. They're aimed through the panel, since a drag resizes a depth's
// slider.
fn drag_by(tab: BrowserTab, slider: Str, change: Int, by_finger: Bool = false) {
  tab.focus(slider)
  (panel, from) = (css("aside"), value_of(tab, slider))
  (box, corner) = (tab.bounding_box(slider), tab.bounding_box(panel))
  [least, most] = ["min", "max"].filter_map(name => tab.attribute(slider, name)?.to_float())
    else panic("a slider has its limits")
  places = [from, from + change / 2, from + change].map(value => {
    x = thumb_x(tab, slider, (F64(value) - least) / (most - least))
    (box.x - corner.x + x, box.y - corner.y + box.height / 2.0)
  })

  drag(tab, panel, places, by_finger: by_finger)
}

test "Back undoes the key presses on a slider, and then the drag before them" {
  set_time_limit(2m)
  tab = open_tab("/")
  drag_by(tab, "Largest gap slider", 60)
  for _ in 0..2 { tab.press("right") }
  expect tab.value("Largest gap") == "180" and tab.is_visible("114 hold up.")
  tab.back()
  expect tab.value("Largest gap") == "160" and tab.is_visible("112 hold up.")
  tab.back()
  expect tab.value("Largest gap") == "100" and tab.is_visible("67 hold up.")

  drag_by(tab, "Deep end", 800)
  tab.press("right")
  for depth in ["1710", "1700"] {
    expect tab.value("To depth") == depth
    tab.back()
  }

  expect tab.value("To depth") == "900"
}

// Each slider has a value that it's dragged to and fro across, and how far a drag goes.
const sliders: List<(Text, Int, Int)> = [
  ("Shallow end", 300, 250),
  ("Deep end", 1200, 300),
  ("Largest gap above 300 m slider", 100, 50),
  ("Largest gap below 300 m slider", 100, 50),
]

fn slider_values(tab: BrowserTab) -> List<Int> { sliders.map(it => value_of(tab, it.0)) }

test "in any mix of drags and keys on the sliders, Back undoes one drag or one run of keys" {
  set_time_limit(3m)
  favorite = each(0..sliders.size)
  tab = open_tab(opening_link(gap: "50_300_50"))
  tab.resize(1400, 1200)
  var rng = random.new(favorite), earlier = List<List<Int>>(), last_keyed: Int? = none
  for _ in 0..8 {
    which = if rng.chance(0.75) { favorite } else { rng.below(sliders.size) }
    (slider, middle, distance) = sliders[which]
    (before, is_keyed) = (slider_values(tab), rng.chance(0.55))
    if not (is_keyed and last_keyed == which) { earlier.push(before) }
    if is_keyed {
      tab.press_in(slider, "right")
    } else {
      change = if before[which] < middle { distance } else { -distance }
      drag_by(tab, slider, change, by_finger: rng.chance(0.5))
    }

    last_keyed = if is_keyed { which } else { none }
    expect slider_values(tab)[which] != before[which]
  }

  for values in reverse earlier {
    tab.back()
    expect slider_values(tab) == values
  }
}

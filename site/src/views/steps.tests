// Steps that several views' tests take.
import test_tabs { BrowserTab, css, open_tab }

// The test browser draws no scroll bar, so its width is taken off the window's.
pub fn open_at(width: Int) -> BrowserTab {
  tab = open_tab("/")
  tab.resize(width - 15, 900)
  tab
}

pub fn enter(tab: BrowserTab, field: Str, text: Str) {
  tab.type(field, text)
  tab.press("enter")
}

pub fn enter_years(tab: BrowserTab, first: Str, last: Str) {
  enter(tab, "First year", first)
  enter(tab, "Last year", last)
}

// The pointer stays where it is, whatever the page does.
pub fn click_here(tab: BrowserTab) {
  tab.pointer_down()
  tab.pointer_up()
}

// A place in an `<svg>` is in its drawing's units, and in anything else it's in pixels.
pub fn click_at(tab: BrowserTab, target: Str, place: (F64, F64), by_finger: Bool = false) {
  drag(tab, target, [place], by_finger: by_finger)
}

// Presses at the first place, moves through the others, and lets go.
pub fn drag(tab: BrowserTab, target: Str, places: [(F64, F64)], by_finger: Bool = false) {
  hold(tab, target, places, by_finger: by_finger)
  if by_finger { tab.finger_up() } else { tab.pointer_up() }
}

// This is a drag that she hasn't let go of yet.
pub fn hold(tab: BrowserTab, target: Str, places: [(F64, F64)], by_finger: Bool = false) {
  (x, y) = places[0]
  if by_finger {
    tab.finger_down(target, x, y)
    for place in places[1..] { tab.finger_move(target, place.0, place.1) }
  } else {
    tab.point_at(target, x, y)
    tab.pointer_down()
    for place in places[1..] { tab.point_at(target, place.0, place.1) }
  }
}

// The opening map has 180° and 40.5°N in its middle, at 7.2 units to a degree.
pub fn on_opening_map(east: F64, north: F64) -> (F64, F64) {
  (360.0 + 7.2 * (east - 180.0), 180.0 - 7.2 * (north - 40.5))
}

// Where a slider's thumb is at this share of its travel. It's 16 pixels wide.
pub fn thumb_x(tab: BrowserTab, slider: Str, share: F64) -> F64 {
  8.0 + share * (tab.bounding_box(slider).width - 16.0)
}

// There's a step for each part of a search and of thinning, and some that change neither.
pub table Step | asks_anew: Bool {
  region       | true
  month        | true
  first_year   | true
  last_year    | true
  variable     | true
  depth        | true
  gap          | true
  split        | true
  thinning     | true
  area_size    | true
  years        | true
  same_gap     | false
  tick         | false
  sheet_tick   | false
}

// Each of these starts from a search with one split, at 300 m.
pub type BandStep = limit | slider | move | remove

pub fn take_band_step(tab: BrowserTab, step: BandStep) {
  match step {
    :limit => enter(tab, "Largest gap above 300 m", "60")
    :slider => tab.type("Largest gap below 300 m slider", "140")
    :move => enter(tab, "Split 1", "301")
    :remove => tab.click(css(".split-row button.icon"))
  }
}

pub fn take_step(tab: BrowserTab, step: Step) {
  match step {
    :region => enter(tab, "North edge", "52")
    :month => tab.click("May")
    :first_year => enter(tab, "First year", "2014")
    :last_year => enter(tab, "Last year", "2024")
    :variable => tab.click("Salinity")
    :depth => tab.type("Deep end", "800")
    :gap => enter(tab, "Largest gap", "101")
    :split => enter(tab, "New split", "300")
    :thinning => tab.click("Keep the best per area and year")
    :area_size => tab.click("2°")
    :years => tab.click("Calendar years")
    :same_gap => enter(tab, "Largest gap", " 100")
    :tick => tab.click("Compare {tab.texts(css("tbody button"))[0]}")
    :sheet_tick => {
      tab.click(css("tbody tr:first-child button"))
      tab.click("Compare it")
      tab.click("Close")
    }
  }
}

// Steps that several views' tests take.
import test_tabs { BrowserTab, css, open_tab }

// The test browser draws no scroll bar, so its width is taken off the window's.
pub fn open_at(width: Int) -> BrowserTab {
  tab = open_tab("/")
  tab.resize(width - 15, 900)
  tab
}

pub fn enter(tab: BrowserTab, field: Str, text: Str) {
  tab.type(field, text)
  tab.press("enter")
}

pub fn enter_years(tab: BrowserTab, first: Str, last: Str) {
  enter(tab, "First year", first)
  enter(tab, "Last year", last)
}

// The opening search with other bands, written as in a link.
pub fn link_with(gap: Str) -> Text {
  "/?region=155_-155_28_53&months=1_2_12&vars=oxygen_temperature&depths=100_900&gap={gap}&thin=off_5_season"
}

// There's a step for each part of a search and of thinning, and some that change neither.
pub table Step | asks_anew: Bool {
  region       | true
  month        | true
  first_year   | true
  last_year    | true
  variable     | true
  depth        | true
  gap          | true
  split        | true
  thinning     | true
  area_size    | true
  years        | true
  same_gap     | false
  tick         | false
  sheet_tick   | false
}

// Each of these starts from a search with one split, at 300 m.
pub type BandStep = limit | slider | move | remove

pub fn take_band_step(tab: BrowserTab, step: BandStep) {
  match step {
    :limit => enter(tab, "Largest gap above 300 m", "60")
    :slider => tab.type("Largest gap below 300 m slider", "140")
    :move => enter(tab, "Split 1", "301")
    :remove => tab.click(css(".split-row button.icon"))
  }
}

pub fn take_step(tab: BrowserTab, step: Step) {
  match step {
    :region => enter(tab, "North edge", "52")
    :month => tab.click("May")
    :first_year => enter(tab, "First year", "2014")
    :last_year => enter(tab, "Last year", "2024")
    :variable => tab.click("Salinity")
    :depth => tab.type("Deep end", "800")
    :gap => enter(tab, "Largest gap", "101")
    :split => enter(tab, "New split", "300")
    :thinning => tab.click("Keep the best per area and year")
    :area_size => tab.click("2°")
    :years => tab.click("Calendar years")
    :same_gap => enter(tab, "Largest gap", " 100")
    :tick => tab.click("Compare {tab.texts(css("tbody button"))[0]}")
    :sheet_tick => {
      tab.click(css("tbody tr:first-child button"))
      tab.click("Compare it")
      tab.click("Close")
    }
  }
}

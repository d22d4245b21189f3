// What several views' tests read back from the page.
import test_tabs { BrowserTab, css, wait }
import ../cast { Cast }
import ../cruises { catalog }
import ../outcomes { Outcome }
import ../plain { dots }
import ./steps { enter }

pub const edge_fields: List<Text> = ["West edge", "East edge", "South edge", "North edge"]

pub fn edges(tab: BrowserTab) -> Text { values_in(tab, edge_fields) }

pub fn depths_and_gap(tab: BrowserTab) -> Text {
  values_in(tab, ["From depth", "To depth", "Largest gap"])
}

// The limits and splits as their fields show them, from the top down.
pub fn band_fields(tab: BrowserTab) -> Text {
  count = tab.count(css("aside :is(.band, div.split-row)"))
  fields = List.filled_by(count, i => css("aside .bands > div:nth-of-type({i + 1}) label input"))
  values_in(tab, fields)
}

fn values_in(tab: BrowserTab, fields: [Text]) -> Text {
  fields.map(field => tab.value(field)).join(" ")
}

// The entry is refused for this reason, and the address, the years and the bands stay as they were.
pub fn expect_refused(tab: BrowserTab, field: Str, text: Str, reason: Str) {
  before = address_years_and_bands(tab)
  expect not tab.is_visible("{field}: {reason}")
  enter(tab, field, text)
  expect tab.is_visible("{field}: {reason}") and address_years_and_bands(tab) == before
  wait(10s)
}

fn address_years_and_bands(tab: BrowserTab) -> List<Text> {
  [tab.address(), tab.value("First year"), tab.value("Last year"), band_fields(tab)]
}

// The path of the map's dots for an outcome, on one turn of the world.
pub fn dots_of(tab: BrowserTab, outcome: Outcome, turn: Int = 0) -> Text {
  tab.attribute(css(".turn{turn} .dots.is-{outcome.name}"), "d") else panic("each has a path")
}

pub fn has_dot(tab: BrowserTab, outcome: Outcome, name: Str) -> Bool {
  cast = catalog().first_where(it => it.name == name) else panic("it's in the catalog")
  dots_of(tab, outcome).contains(dots([cast]))
}

// The map shows just these casts as kept, and the funnel ends with their number.
pub fn expect_kept(tab: BrowserTab, kept: [Cast]) {
  expect dots_of(tab, :kept) == dots(kept)
  expect tab.texts(css(".funnel li:last-child b")) == [kept.size.with_commas()]
}

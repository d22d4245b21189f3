// How places, seasons and depths are written on the page.
import time
import ./bands { Bands }
import ./cast { Variable }
import ./period { Period }
import ./profile { Span }
import ./region { Position, Region, wrap }
import ./search { Search, Verdict }
import ./season { Crossing, Month, Season, month_after, month_before }
import ./share { Share }

const month_names: List<Text> = [
  "Jan", "Feb", "Mar", "Apr", "May", "Jun", "Jul", "Aug", "Sep", "Oct", "Nov", "Dec",
]

pub fn month(number: Month) -> Text { month_names[number - 1] }

pub fn date(day: time.Date) -> Text { "{day.day} {month(day.month)} {day.year}" }

// Names each run of months, as in "Jun, Nov–Feb".
pub fn months(chosen: Season) -> Text {
  if chosen.months().is_empty() { return "No months" }
  firsts = chosen.months().filter(first => not chosen.has(month_before(first)))
  if firsts.is_empty() { return "All year" }
  firsts.map(first => run_from(chosen, first)).join(", ")
}

fn run_from(chosen: Season, first: Month) -> Text {
  var last = first
  while chosen.has(month_after(last)) { last = month_after(last) }
  if last == first { month(first) } else { "{month(first)}–{month(last)}" }
}

// A year that crosses New Year is written as 2019–20.
pub fn year(number: Int, crosses_new_year: Bool) -> Text {
  if crosses_new_year { "{number}–{((number + 1) % 100).zero_pad(2)}" } else { "{number}" }
}

// Spells out such a year, as in "Dec 2019 to Feb 2020".
pub fn months_in(number: Int, crossing: Crossing) -> Text {
  "{month(crossing.first)} {number} to {month(crossing.last)} {number + 1}"
}

// Returns none if neither end is set.
fn years(chosen: Period, season: Season) -> Text? {
  crosses = season.crosses_new_year()
  match (chosen.first.map(it => year(it, crosses)), chosen.last.map(it => year(it, crosses))) {
    (some(first), some(last)) => if first == last { first } else { "{first} to {last}" }
    (some(first), none) => "from {first}"
    (none, some(last)) => "up to {last}"
    (none, none) => none
  }
}

pub fn latitude(degrees: Int) -> Text {
  if degrees == 0 { "0°" } else if degrees > 0 { "{degrees}°N" } else { "{-degrees}°S" }
}

pub fn longitude(degrees: Int) -> Text {
  east = wrap(degrees)
  if east == 0 or east == -180 { "{-east}°" } else if east > 0 { "{east}°E" } else { "{-east}°W" }
}

pub fn position(place: Position) -> Text {
  north = "{place.degrees_north().abs().to_fixed(2)}°{if place.latitude < 0 { "S" } else { "N" }}"
  east = "{place.degrees_east().abs().to_fixed(2)}°{if place.longitude < 0 { "W" } else { "E" }}"
  "{north} {east}"
}

pub fn bounds(box: Region) -> Text {
  across = if box.width == 360 {
    "all longitudes"
  } else {
    "{longitude(box.west)} to {longitude(box.east())}"
  }

  "{latitude(box.south)} to {latitude(box.north)}, {across}"
}

pub fn meters(depth: Int) -> Text { "{depth.with_commas()} m" }

pub fn depths(span: Span) -> Text { "{span.top.with_commas()}–{meters(span.bottom)}" }

// Says where a band is, as in "above 300 m". There has to be a split.
pub fn band(bands: Bands, number: Int) -> Text {
  (top, bottom) = (bands.top(number), bands.bottom(number))
  if number == 0 { return "above {meters(bottom)}" }
  if number == bands.splits.size { return "below {meters(top)}" }
  "at {depths(Span { top, bottom })}"
}

// Gives these bands' limits, as in "50 m above 300 m and 150 m below 300 m".
pub fn limits(bands: Bands, which: fn(Int) -> Bool) -> Text {
  var parts = List<Text>()
  for number, most in bands.limits {
    if which(number) { parts.push("{meters(most)} {band(bands, number)}") }
  }

  series(parts, "and")
}

// Lists one or more parts, as in "2017, 2021 or 2022".
pub fn series(take parts: List<Text>, conjunction: Str) -> Text {
  last = parts.pop() else panic("there's something to list")
  if parts.is_empty() { last } else { "{parts.join(", ")} {conjunction} {last}" }
}

// What a gap mustn't be over.
pub fn limit(bands: Bands) -> Text {
  if bands.is_split() { "its limit" } else { meters(bands.limits[0]) }
}

// Once there's a split, a gap's width means little without its limit.
pub fn gap(share: Share, bands: Bands) -> Text {
  if bands.is_split() {
    "{share.width.with_commas()} of {meters(share.limit)}"
  } else {
    meters(share.width)
  }
}

pub fn verdict(given: Verdict, is_kept: Bool) -> Str {
  match given {
    :elsewhere => "Outside the region"
    :other_months => "Out of season"
    :other_years => "Outside your years"
    :unlisted => "Not measured, or too shallow"
    :falls_short => "Falls short"
    :gappy(_) => "Gap too wide"
    :qualifies(_) => if is_kept { "Qualifies" } else { "Thinned out" }
  }
}

pub fn casts(count: Int) -> Text {
  if count == 1 { "1 cast" } else { "{count.with_commas()} casts" }
}

pub fn value(variable: Variable, amount: F64) -> Text { amount.to_fixed(variable.places) }

pub fn question(asked: Search) -> Text {
  names = asked.variables.map(variable => Text(variable.label)).join(" + ")
  var when = months(asked.season)
  if years(asked.years, asked.season) is some(limit) { when.add(" · {limit}") }
  line = "{names} · {depths(asked.range)} · {when} · {bounds(asked.region)}"
  if not asked.bands.is_split() { return line }
  "{line} · Gaps up to {limits(asked.bands, number => asked.uses(number))}"
}

// A search and its picks are kept in the page's address, so they can be shared, reloaded, and
// undone with Back.
import web
import ./bands { Bands, Limit, Split }
import ./cast { Variable }
import ./cruises { catalog_size, deepest }
import ./period { Period, Year, all_years }
import ./profile { Span }
import ./region { Latitude, Longitude, Region }
import ./search { Search }
import ./season { Month, Season }
import ./thinning { AreaSize, Thinning, YearKind }

pub const color_count = 6

// Each color has a slot, which may hold the index of a cast that's picked out to compare.
pub type Slots = List<Size?> where it.size == color_count

const no_picks: Slots = List.filled(color_count, none)

pub data Link { asked: Search, thinned_by: Thinning = Thinning {}, slots: Slots = no_picks }

pub fn Link.address(self) -> Href {
  (box, range) = (@asked.region, @asked.range)
  parts: List<(Text, Text?)> = [
    // A link can do without these two, so they come first, where cutting it short can't lose just
    // them.
    ("picks", write_slots(@slots)),
    ("years", write_years(@asked.years)),
    ("region", "{box.west}_{box.east()}_{box.south}_{box.north}"),
    ("months", @asked.season.months().map(month => "{month}").join("_")),
    ("vars", @asked.variables.map(variable => variable.name).join("_")),
    ("depths", "{range.top}_{range.bottom}"),
    ("gap", write_bands(@asked.bands)),
    ("thin", write_thinning(@thinned_by)),
  ]

  var address: Href = "?"
  for (name, part) in parts {
    if part is some(text) { address = web.with_query_param(address, name, text) }
  }

  address
}

fn write_slots(slots: Slots) -> Text? {
  if slots == no_picks { return none }
  slots.map(slot => slot.map(index => "{index}") else "").join("_")
}

// An empty end is spelled out, so that a year which has gone missing isn't taken for one.
const no_limit = "any"

fn write_years(years: Period) -> Text? {
  if years == all_years { return none }
  [years.first, years.last].map(end => end.map(year => "{year}") else no_limit).join("_")
}

// Limits and splits take turns, from the top down. They're all in one part, so that a link can't
// lose its splits and keep a limit.
fn write_bands(bands: Bands) -> Text {
  var text = "{bands.limits[0]}"
  for i, split in bands.splits { text.add("_{split}_{bands.limits[i + 1]}") }
  text
}

fn write_thinning(thinning: Thinning) -> Text {
  "{if thinning.is_on { "on" } else { "off" }}_{thinning.area_size}_{thinning.year_kind.name}"
}

const part_names: List<Text> = [
  "picks", "years", "region", "months", "vars", "depths", "gap", "thin",
]

// An address with any part of a search was meant to hold one. Other parameters, such as those that
// a mail program adds, don't count.
pub fn mentions_a_search(part: fn(Str) -> Text?) -> Bool {
  part_names.any(name => part(name) is not none)
}

// `part` gives one of the address's parameters. If any is missing or damaged, this returns none,
// since part of a search could be mistaken for the whole.
pub fn Link.read(part: fn(Str) -> Text?) -> Link? {
  variables = try read_variables(try part("vars"))
  asked = Search {
    region: try read_region(try part("region")),
    season: try read_season(try part("months")),
    years: if part("years") is some(years) { try read_years(years) } else { all_years },
    variables,
    range: try read_range(try part("depths")),
    bands: try read_bands(try part("gap")),
  }

  slots = if part("picks") is some(picks) { try read_slots(picks) } else { no_picks }
  Link { asked, thinned_by: try read_thinning(try part("thin")), slots }
}

fn read_slots(text: Str) -> Slots? {
  var slots = List<Size?>()
  for word in text.split('_') {
    if word.is_empty() {
      slots.push(none)
      continue
    }

    index = try Size.of(try word.to_int())
    if index >= catalog_size or slots.has(some(index)) { return none }
    slots.push(index)
  }

  Slots.of(slots)
}

fn read_numbers(text: Str) -> List<Int>? {
  var numbers = List<Int>()
  if text.is_empty() { return numbers }
  for word in text.split('_') { numbers.push(try word.to_int()) }
  numbers
}

fn read_region(text: Str) -> Region? {
  [west, east, south, north] = try read_numbers(text) else return none
  Region.between(
    try Longitude.of(west),
    try Longitude.of(east),
    try Latitude.of(south),
    try Latitude.of(north),
  )
}

fn read_season(text: Str) -> Season? {
  var months = List<Month>()
  for number in try read_numbers(text) { months.push(try Month.of(number)) }
  Season(months)
}

fn read_years(text: Str) -> Period? {
  var ends = List<Year?>()
  for word in text.split('_') {
    ends.push(if word == no_limit { none } else { some(try Year.of(try word.to_int())) })
  }

  [first, last] = ends else return none
  Period.between(first, last)
}

fn read_variables(text: Str) -> List<Variable>? {
  var named = List<Variable>()
  for word in text.split('_') { named.push(try Variable.from_name(word)) }
  Variable.all.filter(variable => named.has(variable))
}

fn read_range(text: Str) -> Span? {
  [top, bottom] = try read_numbers(text) else return none
  if 0 <= top < bottom <= deepest { Span { top, bottom } } else { none }
}

fn read_bands(text: Str) -> Bands? {
  numbers = try read_numbers(text)
  var bands = Bands(try Limit.of(try numbers.first()))
  for pair in numbers[1..].chunks(2) {
    [split, limit] = pair else return none
    if split <= bands.top(bands.splits.size) { return none }
    bands.add_split(try Split.of(split)) catch _ { return none }
    bands.set_limit(bands.splits.size, try Limit.of(limit))
  }

  bands
}

fn read_thinning(text: Str) -> Thinning? {
  [switch, size, year_kind] = text.split('_').list() else return none
  if switch != "on" and switch != "off" { return none }
  Thinning {
    is_on: switch == "on",
    area_size: try AreaSize.of(try size.to_int()),
    year_kind: try YearKind.from_name(year_kind),
  }
}

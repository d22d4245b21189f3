import test_tabs { css, open_tab, role }
import ./cruises { catalog }
import ./examples
import ./plain { Wish }
import ./samples { banded, winter_search, years_of }
import ./views/addresses { copied_address, opening_link }
import ./views/steps { enter, open_at }

const shared =
  "/?region=100_-90_-30_60&months=1_11_12&vars=nitrate&depths=0_450&gap=90&thin=off_2_season"

fn pairs_of(address: Str) -> List<Text> {
  (address.cut('?').1 else "").split('&').list().map(pair => Text(pair))
}

fn part_of(address: Str, name: Str) -> Text? {
  pairs = pairs_of(address)
  pairs.filter_map(pair => pair.strip_prefix("{name}=")).first().map(it => Text(it))
}

fn read_address(address: Str) -> Link? { Link.read(name => part_of(address, name)) }

// The page offers no deeper range than this.
data Depths { top: Int, bottom: Int } where 0 <= top < bottom <= 2000

// Makes each split that can be made, and gives the band above it the limit that comes with it.
fn bands_from(max_gap: Limit, splits: [(Split, Limit)]) -> Bands {
  var bands = Bands(max_gap)
  for (split, limit) in splits {
    bands.add_split(split) catch _ { continue }
    bands.set_limit(bands.splits.count(it => it < split), limit)
  }

  bands
}

fn in_order(one: Year?, other: Year?) -> Period {
  Period.between(one, other) else years_of(other, one)
}

test "any search and thinning read back the same" (
  region: Region,
  months: List<Month>,
  ends: (Year?, Year?),
  variable: Variable,
  others: List<Variable>,
  depths: Depths,
  max_gap: Limit,
  splits: List<(Split, Limit)>,
  thinned_by: Thinning,
) {
  asked = Search {
    region,
    season: Season(months),
    years: in_order(ends.0, ends.1),
    variables: Variable.all.filter(it => it == variable or others.has(it)),
    range: Span { top: depths.top, bottom: depths.bottom },
    bands: bands_from(max_gap, splits),
  }

  link = Link { asked, thinned_by }
  expect read_address("{link.address()}") == link
}

type CastIndex = Int where 0 <= it < 6000

test "any picks read back the same, and a link that's cut short never just loses them" (
  picks: List<CastIndex?>,
) {
  var slots = no_picks
  for color, pick in picks {
    if color < color_count and pick is some(index) and not slots.has(some(index)) {
      slots[color] = index
    }
  }

  link = Link { asked: winter_search(), slots }
  address = "{link.address()}"
  expect read_address(address) == link
  for size in 0..address.size { expect read_address(address.first_bytes(size)) is none }
}

test "a link that's edited anywhere is refused, or holds a search that the page can show" (
  at: u8,
  number: Int,
  text: Text,
) {
  years = each("", "&years=2021_2024", "&years=any_2024")
  whole =
    "{shared}{years}&picks=0__5999___".replace("gap=90", each("gap=90", "gap=90_30_8_300_150"))
  cut = Int(at) % whole.size
  insert = each("", "_", "-", "{number}", text)
  link = read_address("{whole[..cut]}{insert}{whole[cut + each(0, 1)..]}") else return
  expect link.asked.range.bottom <= 2000 and link.slots.all(slot => (slot else 0) < 6000)
  expect read_address("{link.address()}") == link
}

test "a link with damaged picks isn't read" {
  expect read_address("{shared}&picks=0__5999___") is not none
  picks = each("", "0__5999__", "0__5999____", "0__6000___", "-1_____", "7__7___", "x_____")
  expect read_address("{shared}&picks={picks}") is none
}

test "a link with any part damaged isn't read" {
  (good, damaged) = each(
    ("100_", "181_"),
    ("-30_60", "60_60"),
    ("_12", "_13"),
    ("nitrate", ""),
    ("nitrate", "nitrate_iron"),
    ("0_450", "450_450"),
    ("450", "2001"),
    ("gap=90", "gap=0"),
    ("_2_", "_3_"),
    ("&thin", "&thi"),
    ("-30_60", "-30"),
    ("-30_60", "-30_91"),
    ("0_450", "450"),
    ("0_450", "-1_450"),
    ("gap=90", "gap=9O"),
    ("off_", "of_"),
  )
  expect read_address(shared) is not none
  expect read_address(shared.replace(good, damaged)) is none
}

test "a link that's cut short anywhere isn't read" {
  for size in 0..shared.size { expect read_address(shared.first_bytes(size)) is none }
}

test "bands are written from the top down, and a link with them is never read if it's cut short" (
  max_gap: Limit,
  splits: List<(Split, Limit)>,
) {
  two = Link { asked: Search { ..winter_search(), bands: banded([300], [50, 150]) } }
  expect part_of("{two.address()}", "gap") == "50_300_150"
  link = Link { asked: Search { ..winter_search(), bands: bands_from(max_gap, splits) } }
  address = "{link.address()}"
  for size in 0..address.size { expect read_address(address.first_bytes(size)) is none }
}

test "a link with unreadable bands isn't read" {
  expect read_address(opening_link(gap: "1_1_11000_2_5_1999_7"))?.asked.bands
    == banded([1, 2, 1999], [1, 11_000, 5, 7])
  gap = each(
    "",
    "50_",
    "_50",
    "50_300",
    "50_300_",
    "50__150",
    "50_300_x",
    "50_300_150_600",
    "50_300_0",
    "50_300_11001",
    "50_0_150",
    "50_2000_150",
    "50_300.5_150",
    "50_300_100_300_150",
    "50_600_100_300_150",
    "50_1_50_2_50_3_50_4_50",
  )
  expect read_address(opening_link(gap: gap)) is none
}

test "years are written only if one is set, and a link with them is never read if it's cut short" {
  (years, written) = each<(Period, Text?)>(
    (years_of(2021, 2024), "2021_2024"),
    (years_of(1900, none), "1900_any"),
    (years_of(none, 2100), "any_2100"),
    (all_years, none),
  )
  slots: Slots = each(no_picks, [7, none, none, none, none, none])
  link = Link { asked: Search { ..winter_search(), years }, slots }
  address = "{link.address()}"
  expect part_of(address, "years") == written and read_address(address) == link
  for size in 0..address.size {
    cut = address.first_bytes(size)
    expect read_address(cut) is none
    if cut.has('=') { expect mentions_a_search(name => part_of(cut, name)) }
  }
}

test "a link with unreadable years isn't read, even if they're its last part" {
  expect read_address("{shared}&years=2021_2024")?.asked.years == years_of(2021, 2024)
  years = each(
    "",
    "_",
    "2021",
    "2021_",
    "2021_202",
    "2021_an",
    "_2024",
    "2024_2021",
    "1899_any",
    "any_2101",
    "2021.5_any",
    "soon_2024",
    "2021_2022_2023",
  )
  expect read_address("{shared}&years={years}") is none
}

test "any one part of a link shows that it was meant to hold a search" {
  asked = Search { ..winter_search(), years: years_of(2021, none) }
  link = Link { asked, slots: [7, none, none, none, none, none] }
  for pair in pairs_of("{link.address()}") {
    expect mentions_a_search(name => part_of("?{pair}", name))
  }
}

test "a shared link opens its search" with test_tabs {
  wish = Wish {
    west: 100,
    east: -90,
    south: -30,
    north: 60,
    months: [11, 12, 1],
    variables: [:nitrate],
    top: 0,
    bottom: 450,
    max_gap: 90,
  }

  expect open_tab(shared).texts(css(".funnel b")) == wish.funnel(catalog())
}

test "choosing the example that's shown for a damaged link puts the warning away" with test_tabs {
  tab = open_tab("/?region=100_-90")
  tab.click("North Pacific winter")
  expect tab.count(css(".alert")) == 0
}

test "she's told if her link is damaged, until she changes the search" with test_tabs {
  tab = open_tab("/?region=100_-90")
  expect tab.has_text(role(:alert), "couldn't be read")
  tab.click("Nov")
  expect tab.count(css(".alert")) == 0
}

test "she's told if her link has lost any one part" with test_tabs {
  set_time_limit(2m)
  lost = each("region", "months", "vars", "depths", "gap", "thin")
  tab = open_tab("/?{pairs_of(shared).filter(pair => not pair.starts_with(lost)).join("&")}")
  expect tab.texts(role(:alert))
    == ["The search in this link couldn't be read, so this is an example."]
  expect tab.texts(css(".examples [aria-pressed=true]")) == ["North Pacific winter"]
}

test "she isn't warned of a link that has no search, or a whole one" with test_tabs {
  tab = open_tab(each("/", "/?utm_source=mail", "{shared}&utm_source=mail"))
  expect tab.count(css(".alert")) == 0
}

test "the link that's copied is to the search on the screen" with test_tabs {
  tab = open_tab(shared)
  tab.click("Feb")
  tab.click("Copy link")
  expect copied_address(tab) == shared.replace("months=1_", "months=1_2_")
}

test "the link that's copied from a damaged one is whole" with test_tabs {
  tab = open_tab("/?region=100_-90")
  tab.click("Copy link")
  expect read_address(copied_address(tab)) == Link { asked: examples.all[0].search }
}

test "whatever address she came by, the link that's copied spells out the search and no more"
    with test_tabs {
  set_time_limit(2m)
  opening = opening_link()
  (address, expected) = each(
    ("/", opening),
    ("/#top", opening),
    (shared.replace("gap=90", "gap=9O"), opening),
    ("{shared}&utm_source=mail", shared),
    (shared.replace("1_11_12", "11_12_1"), shared),
  )
  tab = open_tab(address)
  tab.click("Copy link")
  expect copied_address(tab) == expected
}

test "a copied link has the bands and the pick, and an example removes the split" with test_tabs {
  set_time_limit(2m)
  tab = open_tab(opening_link(gap: "50_300_150"))
  while not tab.is_visible("KIT243-12") { tab.click("Next page") }
  tab.click("Compare KIT243-12")
  tab.click("Copy link")
  address = copied_address(tab)
  expect part_of(address, "gap") == "50_300_150"
  other = open_tab(address, browser: "colleague")
  expect other.is_visible("83 hold up.") and other.is_visible("Remove KIT243-12")
  expect other.count(css(".examples [aria-pressed=true]")) == 0
  other.click("North Pacific winter")
  expect other.is_visible("67 hold up.") and part_of(other.address(), "gap") == "100"

  // Every cut leaves a link that's known to be damaged. The page is shown those in the bands.
  for size in "/?picks=".size..address.size {
    cut = address.first_bytes(size)
    expect read_address(cut) is none and mentions_a_search(name => part_of(cut, name))
    if ["picks=", "gap=50", "_300_15", "_300_150", "_seaso"].any(end => cut.ends_with(end)) {
      other.visit(cut)
      expect other.has_text(role(:alert), "couldn't be read") and other.is_visible("67 hold up.")
    }
  }
}

test "a copied link has her years, and the pick that they hide" with test_tabs {
  set_time_limit(2m)
  tab = open_tab("/")
  tab.click("Arabian Sea monsoon")
  for name in ["TER203-01", "PET525-05"] { tab.click("Compare {name}") }
  (both, picks) = (tab.texts(css(".picks button")), css(".picks button"))
  enter(tab, "First year", "2021")
  expect tab.texts(picks) == ["PET525-05, 1 Jun 2021"]
  tab.click("Copy link")
  address = copied_address(tab)
  other = open_tab(address, browser: "colleague")
  expect other.value("First year") == "2021" and other.value("Last year") == ""
  expect other.is_visible("34 hold up.") and other.texts(picks) == ["PET525-05, 1 Jun 2021"]
  enter(other, "First year", "")
  expect other.texts(picks) == both and other.has_text(css("button.pick-0"), "TER203-01")

  // Every cut leaves a link that's known to be damaged. The page is shown those near the years.
  for size in "/?picks=".size..address.size {
    cut = address.first_bytes(size)
    expect read_address(cut) is none and mentions_a_search(name => part_of(cut, name))
    if ["picks=", "years=", "=202", "=2021_", "_any", "_seaso"].any(end => cut.ends_with(end)) {
      other.visit(cut)
      expect other.has_text(role(:alert), "couldn't be read") and other.is_visible("67 hold up.")
    }
  }

  other.visit("/?years=")
  expect other.has_text(role(:alert), "couldn't be read")
}

test "a link with a pick, a year, bands and thinning has its parts in this order" with test_tabs {
  set_time_limit(2m)
  tab = open_at(1400)
  enter(tab, "First year", "2021")
  enter(tab, "New split", "300")
  enter(tab, "Largest gap above 300 m", "50")
  enter(tab, "Largest gap below 300 m", "150")
  for control in ["Keep the best per area and year", "2°", "Calendar years"] { tab.click(control) }
  tab.click("Compare TER451-08")
  tab.click("Copy link")
  expect tab.texts(css(".funnel b"))[4..] == ["24", "21"]
  expect copied_address(tab)
    == "/?picks=3946_____&years=2021_any&region=155_-155_28_53&months=1_2_12&vars=oxygen_temperature&depths=100_900&gap=50_300_150&thin=on_2_calendar"
}

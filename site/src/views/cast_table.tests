import test_tabs { BrowserTab, css, open_tab }
import ../cast { Cast }
import ../cruises { catalog }
import ../examples
import ../plain { Wish, two_bands }
import ./addresses { opening_link }
import ./steps { enter }

with test_tabs

fn row_text(cast: Cast) -> Text {
  "{cast.name} {wording.date(cast.date)} {wording.position(cast.position)} {Wish {}.widest_gap(cast)} m {Wish {}.count_good(cast)}"
}

test "the table gives each kept cast's widest gap and good readings, and sorts by them" {
  (tab, casts) = (open_tab("/"), Wish {}.qualifying(catalog()))
  expect tab.is_visible("Kept ({casts.size})")
  expect tab.texts(css("tbody tr")) == casts[..10].map(row_text)
  tab.click("Widest gap")
  expect tab.texts(css("tbody tr"))
    == casts.sorted_by(it => Wish {}.widest_gap(it))[..10].map(row_text)
}

// Gives the cells of these columns, row after row, on every page.
fn whole_table(tab: BrowserTab, columns: Str) -> List<Text> {
  var cells = List<Text>()
  loop {
    cells.extend(tab.texts(css("tbody tr > :is({columns})")))
    if tab.is_disabled("Next page") { return cells }
    tab.click("Next page")
  }
}

fn cell_after(cells: [Text], name: Str) -> Text {
  cells[1 + (cells.find(name) else panic("it's in the table"))]
}

test "with bands, the table gives each cast's worst gap with its limit, and sorts by share" {
  set_time_limit(2m)
  tab = open_tab(opening_link(gap: "50"))
  tab.click("Widest gap")
  enter(tab, "New split", "300")
  enter(tab, "Largest gap below 300 m", "150")
  expect tab.texts(css("[aria-sort=ascending]")) == ["Worst gap"]
  cells = whole_table(tab, ":nth-child(1), :nth-child(4)")
  expect cells[..2] == ["SHE300-18", "22 of 50 m"]
  expect cell_after(cells, "KIT243-12") == "129 of 150 m"
  expect cell_after(cells, "FUL172-02") == "50 of 50 m"
  casts = two_bands.qualifying(catalog()).sorted_by(it => two_bands.worst_gap(it).billionths())
  for i, cast in casts {
    gap = two_bands.worst_gap(cast)
    expect cells[2 * i..2 * i + 2] == [cast.name, "{gap.width()} of {gap.limit} m"]
  }
}

test "with bands, a cast is thinned out for its worst gap, though its widest is narrower" {
  set_time_limit(2m)
  tab = open_tab(opening_link(gap: "50_300_150"))
  tab.click("Keep the best per area and year")
  kept = whole_table(tab, ":nth-child(1), :nth-child(4), :nth-child(5)")
  expect kept.size == 3 * 48
  expect kept.chunks(3).any(row => row == ["KIT243-05", "35°N 180°, 2014–15", "38 of 50 m"])
  tab.click("Left out (156)")
  reasons = whole_table(tab, ":nth-child(1), :nth-child(4)")
  expect cell_after(reasons, "ALB104-08") == "Thinned out. Its worst gap is 43 of 50 m."
  expect cell_after(reasons, "KIT243-09")
    == "Temperature has a gap of 74 m, at 252–326 m, against a limit of 50 m."
  rivals = catalog().filter(cast => cast.name == "ALB104-08" or cast.name == "KIT243-05")
  expect rivals.map(cast => Wish {}.widest_gap(cast)) == [67, 79]
}

test "a cast that's left out can be opened without a pointer" {
  tab = open_tab("/")
  casts = Wish {}.listed(catalog()).filter(it => not Wish {}.can_climb(it, 100))
  tab.click("Left out ({casts.size})")
  expect tab.texts(css("tbody button")) == casts[..10].map(it => it.name)
  tab.press_in(casts[0].name, "enter")
  expect tab.texts(css("dialog h2")) == ["Cast {casts[0].name}"]
}

test "a thinned table names each cast's area, and counts February with the December before" {
  tab = open_tab("/")
  tab.click("Keep the best per area and year")
  casts = Wish {}.thinned(catalog(), 5, 12)
  at = casts.find_where(it => it.date.month == 2 and it.position.longitude > 0)
    else panic("there's one")
  (place, year) = (casts[at].position, casts[at].date.year)
  expect tab.texts(css("tbody tr > :nth-child(4)"))[at]
    == "{place.latitude / 500 * 5}°N {place.longitude / 500 * 5}°E, {year - 1}–{year - 2000}"
}

test "by the calendar, a thinned table gives the year of each cast's own date" {
  tab = open_tab("/")
  tab.click("Keep the best per area and year")
  tab.click("Calendar years")
  expect tab.texts(css("tbody tr > :nth-child(4)")).map(cell => Text(cell.cut_last(' ').1 else ""))
    == Wish {}.thinned(catalog(), 5, 1)[..10].map(cast => "{cast.date.year}")
}

test "each cast that's left out has its own reason, and those that were thinned say so" {
  (tab, listed) = (open_tab("/"), Wish {}.listed(catalog()))
  tab.click("Keep the best per area and year")
  kept = Wish {}.thinned(listed, 5, 12)
  tab.click("Left out ({listed.size - kept.size})")
  reasons = listed.filter(cast => not kept.has(cast))[..30].map(cast => {
    if Wish {}.can_climb(cast, 100) {
      "Thinned out. Its widest gap is {Wish {}.widest_gap(cast)} m."
    } else {
      explain(cast, examples.all[0].search)
    }
  })

  expect 0 < reasons.count(reason => reason.starts_with("Thinned")) < reasons.size
  for page in reasons.chunks(10) {
    expect tab.texts(css("tbody .why")) == page
    tab.click("Next page")
  }
}

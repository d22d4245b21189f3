import test_tabs { css, open_tab, wait }
import ./steps { enter }

test read_number {
  " 80 "                 => 80
  "1,500"                => 1500
  "−30"                  => -30
  "28,5"                 => none
  "28.5"                 => none
  "deep"                 => none
  ""                     => none
  "99999999999999999999" => none
}

test "every number of degrees is read in each of its forms, and only on its own axis" {
  (unit, other_unit, most, plus, minus) = each(
    (Unit.degrees_east, Unit.degrees_north, 180, "E", "W"),
    (Unit.degrees_north, Unit.degrees_east, 90, "N", "S"),
  )
  for degrees in 0..=most {
    for between in ["", "°", " ", "° ", " °", " ° "] {
      expect unit.read("{degrees}{between}") == degrees
      expect unit.read("-{degrees}{between}") == -degrees
      for (letter, expected) in [(plus, degrees), (minus, -degrees)] {
        for typed in ["{degrees}{between}{letter}", "{degrees}{between}{letter.lower_ascii()}"] {
          expect unit.read(typed) == expected and unit.read(" {typed} ") == expected
          expect other_unit.read(typed) is none and Unit.meters.read(typed) is none
          for sign in ["-", "−", "+", "- "] { expect unit.read("{sign}{typed}") is none }
        }
      }
    }
  }
}

test "a degree sign or a letter that's out of place is refused" {
  typed =
    each("W", "°W", "°", "W150", "150WW", "150EW", "150W°", "150°°W", "1 50W", "15,0W", "1.5W")
  expect Unit.degrees_east.read(typed) is none
}

test "whatever an edge shows is read back as the same meridian or parallel" {
  for east in -180..=180 {
    // 180°W and 180°E are one meridian, which is written with no letter.
    expected = if east == -180 { 180 } else { east }
    expect Unit.degrees_east.read(Unit.degrees_east.write(east)) == expected
  }

  for north in -90..=90 {
    expect Unit.degrees_north.read(Unit.degrees_north.write(north)) == north
  }
}

test "a field takes its limits, and names them when it refuses anything" with test_tabs {
  set_time_limit(3m)
  (field, least, most, sentence) = each(
    ("From depth", 0, 1999, "Enter whole meters from 0 to 1999."),
    ("To depth", 1, 2000, "Enter whole meters from 1 to 2000."),
    ("Largest gap", 1, 11_000, "Enter whole meters from 1 to 11000."),
    ("West edge", -180, 180, "Enter whole degrees from 180°W to 180°E, or from -180 to 180."),
    ("East edge", -180, 180, "Enter whole degrees from 180°W to 180°E, or from -180 to 180."),
    ("South edge", -90, 90, "Enter whole degrees from 90°S to 90°N, or from -90 to 90."),
    ("North edge", -90, 90, "Enter whole degrees from 90°S to 90°N, or from -90 to 90."),
  )
  tab = open_tab("/")
  before = tab.value(field)
  for limit in [least, most] {
    enter(tab, field, "{limit}")
    expect tab.value(field) != before and not tab.is_visible("{field}: {sentence}")
    expect not tab.has_text(css("main"), "couldn't be read")
    tab.back()
  }

  for text in ["{least - 1}", "{most + 1}", "28.5", "deep", ""] {
    enter(tab, field, text)
    expect tab.is_visible("{field}: {sentence}")
    expect tab.value(field) == before and tab.address() == "/"
    wait(10s)
    expect not tab.is_visible("{field}: {sentence}")
  }
}

test "leaving a field enters it, as Enter does" with test_tabs {
  tab = open_tab("/")
  tab.type("To depth", "3000")
  tab.press("tab")
  expect tab.is_visible("To depth: Enter whole meters from 1 to 2000.")
  tab.type("To depth", "1,500")
  tab.press("tab")
  expect tab.value("To depth") == "1500" and tab.has_text(css(".headline"), "100–1,500 m")
}

test "on a phone, a refusal doesn't cover the way to the controls" with test_tabs {
  set_time_limit(2m)
  tab = open_tab("/")
  tab.resize(390, 800)
  enter(tab, "North edge", "99")
  refusal = tab.bounding_box(css("[data-kind=error]"))
  expect not refusal.overlaps(tab.bounding_box("Change the search"))
}

import test_tabs { css, open_tab, wait }
import ./steps { enter }

test read_number {
  " 80 "                 => 80
  "1,500"                => 1500
  "−30"                  => -30
  "28,5"                 => none
  "28.5"                 => none
  "deep"                 => none
  ""                     => none
  "99999999999999999999" => none
}

test "a field takes its limits, and names them when it refuses anything" with test_tabs {
  set_time_limit(3m)
  (field, least, most, sentence) = each(
    ("From depth", 0, 1999, "Enter whole meters from 0 to 1999."),
    ("To depth", 1, 2000, "Enter whole meters from 1 to 2000."),
    ("Largest gap", 1, 11_000, "Enter whole meters from 1 to 11000."),
    ("West edge", -180, 180, "Enter whole degrees from -180 to 180."),
    ("East edge", -180, 180, "Enter whole degrees from -180 to 180."),
    ("South edge", -90, 90, "Enter whole degrees from -90 to 90."),
    ("North edge", -90, 90, "Enter whole degrees from -90 to 90."),
  )
  tab = open_tab("/")
  before = tab.value(field)
  for limit in [least, most] {
    enter(tab, field, "{limit}")
    expect tab.value(field) != before and not tab.is_visible("{field}: {sentence}")
    expect not tab.has_text(css("main"), "couldn't be read")
    tab.back()
  }

  for text in ["{least - 1}", "{most + 1}", "28.5", "deep", ""] {
    enter(tab, field, text)
    expect tab.is_visible("{field}: {sentence}")
    expect tab.value(field) == before and tab.address() == "/"
    wait(10s)
    expect not tab.is_visible("{field}: {sentence}")
  }
}

test "leaving a field enters it, as Enter does" with test_tabs {
  tab = open_tab("/")
  tab.type("To depth", "3000")
  tab.press("tab")
  expect tab.is_visible("To depth: Enter whole meters from 1 to 2000.")
  tab.type("To depth", "1,500")
  tab.press("tab")
  expect tab.value("To depth") == "1500" and tab.has_text(css(".headline"), "100–1,500 m")
}

test "on a phone, a refusal doesn't cover the way to the controls" with test_tabs {
  set_time_limit(2m)
  tab = open_tab("/")
  tab.resize(390, 800)
  enter(tab, "North edge", "99")
  refusal = tab.bounding_box(css("[data-kind=error]"))
  expect not refusal.overlaps(tab.bounding_box("Change the search"))
}

import test_tabs { css, open_tab }
import ../cruises { catalog }
import ../plain { Wish }
import ./steps { enter }

with test_tabs

test "each control changes what's found" {
  tab = open_tab("/")
  tab.click("Feb")
  tab.click("Nov")
  tab.click("Nitrate")
  enter(tab, "From depth", "55")
  tab.type("Deep end", "600")
  tab.type("Largest gap slider", "130")
  wish = Wish {
    months: [11, 12, 1],
    variables: [:oxygen, :temperature, :nitrate],
    top: 55,
    bottom: 600,
    max_gap: 130,
  }

  expect tab.value("From depth") == "55"
    and tab.value("To depth") == "600"
    and tab.value("Largest gap") == "130"
  expect tab.texts(css(".funnel b")) == wish.funnel(catalog())
  expect tab.texts(css(".dial b")) == ["Nov–Jan"]
  expect tab.texts(css(".dial [aria-pressed=true]")).map(text => Text(text.first_bytes(3)))
    == ["Jan", "Nov", "Dec"]
}

test "the dial and the bars say what other months and limits would find" {
  (tab, casts) = (open_tab("/"), catalog())
  expect tab.texts(css(".dial button small"))
    == List.filled_by(12, i => "{Wish { months: [i + 1] }.qualifying(casts).size}")
  for max_gap in [60, 100, 300] {
    expect tab.count(
      css(".yields [title='{max_gap} m: {Wish { max_gap }.qualifying(casts).size}']")
    ) == 1
  }

  expect tab.count(css(".yields .allowed")) == 10
}

test "the last variable stays on" {
  tab = open_tab("/")
  tab.click("Temperature")
  expect tab.is_disabled("Oxygen") and tab.is_checked("Oxygen")
}

test "an end that's typed past the other takes it along, and the slider follows" {
  tab = open_tab("/")
  enter(tab, "From depth", "1500")
  expect tab.value("To depth") == "2000" and tab.value("Shallow end") == "1500"
  enter(tab, "To depth", "700")
  expect tab.value("From depth") == "200"
  tab.type("Deep end", "200")
  expect tab.value("To depth") == "700" and tab.value("Deep end") == "700"
}

test "an entry that makes no sense changes nothing" {
  tab = open_tab("/")
  before = tab.texts(css(".funnel li"))
  for (field, text) in [
    ("Largest gap", "0"), ("Largest gap", ""), ("To depth", "deep"), ("From depth", "2000"),
  ] {
    enter(tab, field, text)
    expect tab.texts(css(".funnel li")) == before
  }
}

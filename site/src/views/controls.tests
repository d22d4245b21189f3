import random
import test_tabs { BrowserTab, css, open_tab }
import ../cruises { catalog }
import ../plain { Wish }
import ./addresses { opening_link }
import ./steps { drag, enter, thumb_x }

with test_tabs

test "each control changes what's found" {
  tab = open_tab("/")
  tab.click("Feb")
  tab.click("Nov")
  tab.click("Nitrate")
  enter(tab, "From depth", "55")
  tab.type("Deep end", "600")
  tab.type("Largest gap slider", "130")
  wish = Wish {
    months: [11, 12, 1],
    variables: [:oxygen, :temperature, :nitrate],
    top: 55,
    bottom: 600,
    max_gap: 130,
  }

  expect tab.value("From depth") == "55"
    and tab.value("To depth") == "600"
    and tab.value("Largest gap") == "130"
  expect tab.texts(css(".funnel b")) == wish.funnel(catalog())
  expect tab.texts(css(".dial b")) == ["Nov–Jan"]
  expect tab.texts(css(".dial [aria-pressed=true]")).map(text => Text(text.first_bytes(3)))
    == ["Jan", "Nov", "Dec"]
}

test "the dial and the bars say what other months and limits would find" {
  (tab, casts) = (open_tab("/"), catalog())
  expect tab.texts(css(".dial button small"))
    == List.filled_by(12, i => "{Wish { months: [i + 1] }.qualifying(casts).size}")
  for max_gap in [60, 100, 300] {
    expect tab.count(
      css(".yields [title='{max_gap} m: {Wish { max_gap }.qualifying(casts).size}']")
    ) == 1
  }

  expect tab.count(css(".yields .allowed")) == 10
}

test "the last variable stays on" {
  tab = open_tab("/")
  tab.click("Temperature")
  expect tab.is_disabled("Oxygen") and tab.is_checked("Oxygen")
}

test "an end that's typed past the other takes it along, and the slider follows" {
  tab = open_tab("/")
  enter(tab, "From depth", "1500")
  expect tab.value("To depth") == "2000" and tab.value("Shallow end") == "1500"
  enter(tab, "To depth", "700")
  expect tab.value("From depth") == "200"
  tab.type("Deep end", "200")
  expect tab.value("To depth") == "700" and tab.value("Deep end") == "700"
}

test "an entry that makes no sense changes nothing" {
  tab = open_tab("/")
  before = tab.texts(css(".funnel li"))
  for (field, text) in [
    ("Largest gap", "0"), ("Largest gap", ""), ("To depth", "deep"), ("From depth", "2000"),
  ] {
    enter(tab, field, text)
    expect tab.texts(css(".funnel li")) == before
  }
}

fn value_of(tab: BrowserTab, slider: Str) -> Int {
  tab.value(slider).to_int() else panic("a slider has a number")
}

// Drags a thumb in two moves. They're aimed through the panel, since a drag resizes a depth's
// slider.
fn drag_by(tab: BrowserTab, slider: Str, change: Int, by_finger: Bool = false) {
  tab.focus(slider)
  (panel, from) = (css("aside"), value_of(tab, slider))
  (box, corner) = (tab.bounding_box(slider), tab.bounding_box(panel))
  [least, most] = ["min", "max"].filter_map(name => tab.attribute(slider, name)?.to_float())
    else panic("a slider has its limits")
  places = [from, from + change / 2, from + change].map(value => {
    x = thumb_x(tab, slider, (F64(value) - least) / (most - least))
    (box.x - corner.x + x, box.y - corner.y + box.height / 2.0)
  })

  drag(tab, panel, places, by_finger: by_finger)
}

test "Back undoes the key presses on a slider, and then the drag before them" {
  set_time_limit(2m)
  tab = open_tab("/")
  drag_by(tab, "Largest gap slider", 60)
  for _ in 0..2 { tab.press("right") }
  expect tab.value("Largest gap") == "180" and tab.is_visible("114 hold up.")
  tab.back()
  expect tab.value("Largest gap") == "160" and tab.is_visible("112 hold up.")
  tab.back()
  expect tab.value("Largest gap") == "100" and tab.is_visible("67 hold up.")

  drag_by(tab, "Deep end", 800)
  tab.press("right")
  for depth in ["1710", "1700"] {
    expect tab.value("To depth") == depth
    tab.back()
  }

  expect tab.value("To depth") == "900"
}

// Each slider has a value that it's dragged to and fro across, and how far a drag goes.
const sliders: List<(Text, Int, Int)> = [
  ("Shallow end", 300, 250),
  ("Deep end", 1200, 300),
  ("Largest gap above 300 m slider", 100, 50),
  ("Largest gap below 300 m slider", 100, 50),
]

fn slider_values(tab: BrowserTab) -> List<Int> { sliders.map(it => value_of(tab, it.0)) }

test "in any mix of drags and keys on the sliders, Back undoes one drag or one run of keys" {
  set_time_limit(3m)
  favorite = each(0..sliders.size)
  tab = open_tab(opening_link(gap: "50_300_50"))
  tab.resize(1400, 1200)
  var rng = random.new(favorite), earlier = List<List<Int>>(), last_keyed: Int? = none
  for _ in 0..8 {
    which = if rng.chance(0.75) { favorite } else { rng.below(sliders.size) }
    (slider, middle, distance) = sliders[which]
    (before, is_keyed) = (slider_values(tab), rng.chance(0.55))
    if not (is_keyed and last_keyed == which) { earlier.push(before) }
    if is_keyed {
      tab.press_in(slider, "right")
    } else {
      change = if before[which] < middle { distance } else { -distance }
      drag_by(tab, slider, change, by_finger: rng.chance(0.5))
    }

    last_keyed = if is_keyed { which } else { none }
    expect slider_values(tab)[which] != before[which]
  }

  for values in reverse earlier {
    tab.back()
    expect slider_values(tab) == values
  }
}

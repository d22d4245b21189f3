import random { Rng }
import test_tabs { BrowserTab, css, open_tab }
import ./cruises { catalog }
import ./plain { Wish, dots }
import ./wording
import ./views/addresses { copied_address }
import ./views/steps { Step, take_step }

with test_tabs

// Gives the cast that has each color, or none.
fn colors(tab: BrowserTab) -> List<Text?> {
  List.filled_by(6, color => tab.texts(css("button.pick-{color}")).first().map(it => Text(it)))
}

test "picks outlast a reload, in their own colors" {
  (tab, casts) = (open_tab("/"), Wish {}.qualifying(catalog()))
  for cast in casts[..3] { tab.click("Compare {cast.name}") }
  tab.click("Remove {casts[1].name}")
  before = colors(tab)
  expect before.map(it => it is not none) == [true, false, true, false, false, false]
  tab.reload()
  expect colors(tab) == before
}

test "a seventh pick is refused until there's room, and the others keep their colors" {
  (tab, casts) = (open_tab("/"), Wish {}.qualifying(catalog()))
  for cast in casts[..7] { tab.click("Compare {cast.name}") }
  expect tab.is_visible("You can compare 6 casts at once. Remove one first.")
  expect not tab.is_checked("Compare {casts[6].name}")
  tab.click("Remove {casts[1].name}")
  tab.click("Compare {casts[6].name}")
  expect tab.has_text(css("button.pick-1"), casts[6].name)
    and tab.has_text(css("button.pick-2"), casts[2].name)
}

test "a pick isn't plotted while it doesn't qualify" {
  (tab, cast) = (open_tab("/"), Wish {}.qualifying(catalog())[0])
  tab.click("Compare {cast.name}")
  tab.click(wording.month(cast.date.month))
  expect tab.count(css("path.picked")) == 0
  tab.click(wording.month(cast.date.month))
  expect tab.count(css("path.picked")) == 2
  expect tab.attribute(css(".turn0 .pin"), "d") == dots([cast])
}

test "picks that no longer qualify make room for new ones" {
  tab = open_tab("/")
  for cast in Wish {}.qualifying(catalog())[..6] { tab.click("Compare {cast.name}") }
  tab.click("Arabian Sea monsoon")
  name = tab.texts(css("tbody button"))[0]
  tab.click("Compare {name}")
  expect tab.is_visible("Remove {name}") and tab.count(css(".picks button")) == 1
}

test "she's told when a hidden pick has to make room, and Back brings it back" {
  (tab, casts) = (open_tab("/"), Wish {}.qualifying(catalog()))
  for cast in casts[..6] { tab.click("Compare {cast.name}") }
  before = colors(tab)
  tab.click("Arabian Sea monsoon")
  tab.click("Compare {tab.texts(css("tbody button"))[0]}")
  expect tab.is_visible("To make room, {casts[0].name} is no longer picked. Back undoes this.")
  tab.back()
  tab.back()
  expect colors(tab) == before
}

test "thinning hides a pick that it drops, and keeps each pick's color" {
  tab = open_tab("/")
  tab.click("Compare ALB104-04")
  tab.click("Compare ALB104-05")
  both: List<Text?> = ["ALB104-04, 2 Dec 2014", "ALB104-05, 3 Dec 2014", none, none, none, none]
  expect colors(tab) == both
  tab.click("Keep the best per area and year")
  expect colors(tab) == [none, "ALB104-05, 3 Dec 2014", none, none, none, none]
  tab.click("Keep the best per area and year")
  expect colors(tab) == both
}

test "no change to the search or to thinning loses a pick" {
  set_time_limit(2m)
  tab = open_tab("/")
  for name in tab.texts(css("tbody button"))[..6] { tab.click("Compare {name}") }
  before = colors(tab)
  expect not before.has(none)
  for step in Step.all.filter(it => it.asks_anew) { take_step(tab, step) }

  // This shows the hidden ones again, without the help of Back.
  tab.click("Keep the best per area and year")
  tab.click("North Pacific winter")
  expect colors(tab) == before
}

// All that she has chosen, as the page shows it.
fn choices(tab: BrowserTab) -> (List<Text>, List<Text?>) {
  (tab.texts(css(".headline p, .funnel li")), colors(tab))
}

fn change_something(edit rng: Rng, tab: BrowserTab) {
  match rng.below(8) {
    0 => tab.click(["Dec", "Feb"][rng.below(2)])
    1 => tab.click("Keep the best per area and year")
    else => {
      names = tab.texts(css("tbody button"))
      tab.click("Compare {names[rng.below(names.size)]}")
    }
  }
}

test "whatever she does, its link has all that she chose, and Back retraces every step" {
  set_time_limit(3m)
  var rng = random.new(each(1, 2, 3))
  tab = open_tab("/")
  var earlier: List<(List<Text>, List<Text?>)> = [choices(tab)]
  for _ in 0..20 {
    change_something(edit rng, tab)

    // A seventh pick is refused, and so isn't a step.
    if earlier.last() != choices(tab) { earlier.push(choices(tab)) }
  }

  tab.click("Copy link")
  expect choices(open_tab(copied_address(tab), browser: "colleague")) == earlier.pop()
  for before in reverse earlier {
    tab.back()
    expect choices(tab) == before
  }
}

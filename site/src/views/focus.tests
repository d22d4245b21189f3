// Whatever she presses, the keyboard keeps a place on the page.
import test_tabs { BrowserTab, css, open_tab, role }
import ./addresses { opening_link }

with test_tabs

// Between them, these show each kind of button that the page draws.
type Scene = results | advice | cast_sheet | phone_sheet | phone_bands

fn set_up(tab: BrowserTab, scene: Scene) {
  tab.resize(if scene is :phone_sheet | :phone_bands { 390 } else { 1280 }, 800)
  gap = match scene {
    :advice => "5"
    :phone_bands => "50_300_100_600_200"
    // This keeps two pages of casts, so Next page leads to the last.
    else => "80"
  }

  tab.visit(opening_link(gap: gap, thin: "on_10_season"))
  match scene {
    :results => tab.click("Compare {tab.texts(css("tbody button"))[0]}")
    :advice => {}
    :cast_sheet => {
      tab.click(css("[role=tab]", showing: "Left out"))
      while not tab.has_text(css("tbody"), "Thinned out.") { tab.click("Next page") }
      row = tab.texts(css("tbody .why")).find_where(why => why.starts_with("Thinned out."))
      tab.click(css("tbody tr:nth-child({1 + (row else panic("it's on this page"))}) button"))
    }
    :phone_sheet | :phone_bands => tab.click("Change the search")
  }
}

// Goes round with Tab, so a button that's added later is found too.
fn button_names(tab: BrowserTab) -> Set<Text> {
  var names = Set<Text>()
  for _ in 0..tab.count(css("button, input, select, [tabindex]")) {
    tab.press("tab")
    if tab.count(css("button:focus:not([role=tab])")) == 1 { names.add(tab.name_of(css(":focus"))) }
  }

  names
}

fn has_focus(tab: BrowserTab) -> Bool {
  within = if tab.count(css("dialog")) > 0 { "dialog" } else { "body" }
  tab.count(css("{within} :focus:not(:disabled)")) == 1
}

test "after Enter on any button something has the focus, in the sheet if one is open" {
  set_time_limit(5m)
  (tab, scene) = (open_tab("/"), each(Scene.all))
  set_up(tab, scene)
  (address, sheet_count, names) = (tab.address(), tab.count(css("dialog")), button_names(tab))
  var lost = List<Text>()
  expect names.size >= 2
  for name in names {
    button = role(:button, name)
    if tab.count(button) == 0 or tab.is_disabled(button) { set_up(tab, scene) }
    tab.press_in(button, "enter")
    if not has_focus(tab) { lost.push(name) }
    if tab.count(css("dialog")) > sheet_count {
      tab.press("escape")
      expect tab.is_focused(button)
    }

    if tab.address() != address { tab.back() }
  }

  expect lost == []
}

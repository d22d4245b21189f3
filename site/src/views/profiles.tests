import test_tabs { css, open_tab }
import ../cruises { catalog }
import ../plain { Wish, good_readings, value_at }
import ./steps { click_at, enter }

with test_tabs

test "each chart has a line for each qualifying cast, and reads out their median" {
  (tab, casts) = (open_tab("/"), Wish {}.qualifying(catalog()))
  tab.type("Depth to read", "500")
  expect tab.texts(css(".profiles figcaption")) == ["Oxygen µmol/kg", "Temperature °C"]
  for variable in [Variable.oxygen, Variable.temperature] {
    chart = ".chart-{variable.name}"
    bundles =
      List.filled_by(40, i => tab.attribute(css("{chart} .bundle:nth-child({i + 1})"), "d") else "")
    expect bundles.join("").bytes.count(byte => byte == 'M') == casts.size
    values = casts.map(cast => value_at(cast, variable, 500)).sorted()
    median = (values[values.size / 2] + values.reversed()[values.size / 2]) / 2.0
    expect tab.texts(css("{chart} .readout li"))
      == ["Median at 500 m {median.to_fixed(variable.places)}"]
    expect (tab.attribute(css("{chart} path.median"), "d") else "").contains(
      "L{median.to_fixed(3)} 500L"
    )
  }
}

test "every chart names its unit, and draws each cast through its good readings from end to end" {
  tab = open_tab("/")
  tab.click("Salinity")
  tab.click("Nitrate")
  enter(tab, "Largest gap", "130")
  expect tab.texts(css(".profiles figcaption"))
    == ["Oxygen µmol/kg", "Temperature °C", "Salinity PSU", "Nitrate µmol/kg"]

  // So few lines have a path each.
  casts = Wish { variables: Variable.all, max_gap: 130 }.qualifying(catalog())
  expect 0 < casts.size <= bundle_count
  for variable in Variable.all {
    for i, cast in casts {
      line = tab.attribute(css(".chart-{variable.name} .bundle:nth-child({i + 1})"), "d") else ""
      knots = line.split('L').list().map(knot => Text(knot))
      inside = good_readings(cast, variable).filter(it => 100 < it.depth < 900)
      expect knots[0].ends_with(" 100") and line.ends_with(" 900")
      expect knots[1..knots.size - 1] == inside.map(it => "{it.value.to_fixed(3)} {it.depth}")
    }
  }
}

test "a click on a line picks out that cast in every chart" {
  set_time_limit(2m)
  tab = open_tab("/")
  cast = Wish {}.qualifying(catalog()).max_by(it => value_at(it, :oxygen, 400))
    else panic("some qualify")
  click_at(tab, css(".chart-oxygen svg"), (value_at(cast, :oxygen, 400) + 2.0, 400.0))
  tab.type("Depth to read", "650")
  expect tab.texts(css(".chart-temperature li.pick-0"))
    == ["{cast.name} {value_at(cast, :temperature, 650).to_fixed(2)}"]
  inside = good_readings(cast, :temperature).filter(it => 100 < it.depth < 900)
  line = tab.attribute(css(".chart-temperature path.picked"), "d") else ""
  expect line.contains(inside.map(it => "L{it.value.to_fixed(3)} {it.depth}").join(""))
  tab.click("Remove {cast.name}")
  expect tab.count(css("path.picked")) == 0
}

test "the depth that's read stays inside the range" {
  tab = open_tab("/")
  enter(tab, "From depth", "799")
  expect tab.texts(css(".reader b")) == ["799 m"]
  enter(tab, "To depth", "1")
  expect tab.texts(css(".reader b")) == ["1 m"]
}

test "the axes' labels are where the chart draws those values" {
  set_time_limit(2m)
  tab = open_tab("/")
  chart = tab.bounding_box(css(".chart-oxygen svg"))
  depth_line = tab.bounding_box(css(".chart-oxygen .depth", text: "200 m"))
  expect (depth_line.y - chart.y - chart.height / 8.0).abs() < 1.0

  view_box = tab.attribute(css(".chart-oxygen svg"), "viewBox") else ""
  [low, _, width, _] =
    view_box.words().list().filter_map(it => it.to_float()) else panic("a viewBox has four numbers")
  mark = tab.bounding_box(css(".chart-oxygen .mark", text: "200"))
  expect (mark.x + mark.width / 2.0 - chart.x - chart.width * (200.0 - low) / width).abs() < 1.0
}

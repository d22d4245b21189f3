import random
import test_tabs { BrowserTab, css, open_tab }
import ../cruises { catalog }
import ./addresses { opening_link }
import ./steps { click_at, click_here, enter }

with test_tabs

// The plot runs from `top` to `bottom`, and should show just these splits.
fn expect_splits(tab: BrowserTab, plot: Str, top: Int, bottom: Int, splits: [Int]) {
  expect tab.texts(css("{plot} .split-label")) == splits.map(it => "Split {it.with_commas()} m")
  frame = tab.bounding_box(css("{plot} .plot svg"))
  (lines, labels) =
    (tab.bounding_boxes(css("{plot} .split-line")), tab.bounding_boxes(css("{plot} .split-label")))
  expect lines.size == splits.size
  for i, split in splits {
    y = frame.y + frame.height * F64(split - top) / F64(bottom - top)
    expect (lines[i].y + lines[i].height / 2.0 - y).abs() < 1.0 and lines[i].width >= frame.width
    expect (labels[i].y + labels[i].height / 2.0 - y).abs() < 0.15 * frame.height
    expect not labels[i].overlaps(frame) and not labels[..i].any(it => it.overlaps(labels[i]))
  }
}

test "the stripes, the charts and the sheet label each split in the range, however close they are" {
  set_time_limit(3m)
  (gap, splits) = each(
    ("150_100_150_300_150_900_150", [300]),
    ("150_400_150_410_150_1500_150", [400, 410]),
    ("150_897_150_898_150_899_150", [897, 898, 899]),
  )
  tab = open_tab(opening_link(gap: gap))
  cast = catalog().first_where(it => it.name == tab.texts(css("tbody button"))[0])
    else panic("it's listed")
  for width in [1280, 320] {
    tab.resize(width, 800)
    for plot in [".coverage", ".chart-oxygen", ".chart-temperature"] {
      expect_splits(tab, plot, 100, 900, splits)
    }

    expect not tab.overflows_horizontally(css("html"))
    tab.click(cast.name)
    for plot in [".record-oxygen", ".record-temperature"] {
      expect_splits(tab, plot, 0, cast.lowered_to, splits)
    }

    expect not tab.overflows_horizontally(css("dialog"))
    tab.click("Close")
  }
}

test "a split's line comes and goes with her depths" {
  set_time_limit(2m)
  tab = open_tab(opening_link(gap: "50_300_150"))
  enter(tab, "From depth", "300")
  expect tab.count(css(".split-line, .split-label")) == 0
  enter(tab, "From depth", "299")
  expect_splits(tab, ".coverage", 299, 900, [300])
}

test "the values' labels don't run together in plots that a split's label has narrowed" {
  set_time_limit(2m)
  tab = open_tab(opening_link(vars: "oxygen_temperature_salinity_nitrate", gap: "150_300_150"))
  tab.click(css("tbody tr:first-child button"))
  for width in [320, 640, 1280] {
    tab.resize(width, 800)
    for place in [".charts", ".records"] {
      marks = tab.bounding_boxes(css("{place} .mark"))
      expect marks.size >= 8
      for i, mark in marks { expect not marks[..i].any(it => it.overlaps(mark)) }
    }
  }
}

// Points at a place in a plot, in pixels from the window's left and from the plot's top.
fn point_in(tab: BrowserTab, place: Str, from_left: F64, down: F64) {
  plot = css("{place} .plot")
  tab.point_at(plot, from_left - tab.bounding_box(plot).x, down)
}

// The cast that the stripes' caption names.
fn captioned(tab: BrowserTab) -> Text { tab.texts(css(".coverage .caption b"))[0].cut(',').0 }

test "on a screen scaled to 200%, a click opens the stripe that the caption names" {
  set_time_limit(2m)
  tab = open_tab("/")

  // This is a window of 1,400 pixels less its scroll bar, which the test browser doesn't draw.
  tab.resize(1385, 900, pixel_ratio: 2.0)
  point_in(tab, ".coverage", 624.5, 80.0)
  expect captioned(tab) == "FUL417-01"
  click_here(tab)
  expect tab.texts(css("dialog h2")) == ["Cast FUL417-01"]
}

// The outline of the line that has this class in a chart, if there is one.
fn line_in(tab: BrowserTab, chart: Str, class: Str) -> Text? {
  line = css("{chart} path.{class}")
  if tab.count(line) == 0 { none } else { tab.attribute(line, "d") }
}

test "at any scale, a click takes the cast that's highlighted, and nothing if none is" {
  set_time_limit(3m)
  percent = each(100, 125, 150, 200)
  (tab, ratio) = (open_tab("/"), F64(percent) / 100.0)
  var rng = random.new(percent), picked_count = 0
  tab.resize(1400, 900, pixel_ratio: ratio)

  // A slip shows at a stripe's edge, so this goes to the first pixel of the next stripe.
  for _ in 0..4 {
    var pixel = rng.between(4 * percent, 13 * percent)
    point_in(tab, ".coverage", F64(pixel) / ratio, 80.0)
    first = captioned(tab)
    while captioned(tab) == first {
      pixel += 1
      point_in(tab, ".coverage", F64(pixel) / ratio, 80.0)
    }

    highlighted = captioned(tab)
    click_here(tab)
    expect tab.texts(css("dialog h2")) == ["Cast {highlighted}"]
    tab.press("escape")
  }

  for chart in [".chart-oxygen", ".chart-temperature"] {
    left = (tab.bounding_box(css("{chart} .plot")).x * ratio).round()
    for _ in 0..6 {
      (across, down) = (rng.between(percent / 2, 3 * percent), rng.between(10, 2 * percent))
      point_in(tab, chart, (left + F64(across)) / ratio, F64(down) / ratio)
      highlighted = line_in(tab, chart, "pointed")
      click_here(tab)
      expect line_in(tab, chart, "picked") == highlighted
      if highlighted is none { continue }
      picked_count += 1
      click_here(tab)
      expect line_in(tab, chart, "picked") is none
    }
  }

  expect picked_count >= 4
}

test "a finger, which highlights nothing beforehand, takes the cast that it lands on" {
  set_time_limit(2m)
  tab = open_tab("/")
  click_at(tab, css(".coverage .plot svg"), (52.5, 500.0), by_finger: true)
  expect tab.texts(css("dialog h2")) == ["Cast FUL417-01"]
  tab.click("Close")
  tab.point_at(css(".chart-oxygen svg"), 160.0, 300.0)
  highlighted = line_in(tab, ".chart-oxygen", "pointed")
  tab.hover(css("h1"))
  click_at(tab, css(".chart-oxygen svg"), (160.0, 300.0), by_finger: true)
  expect highlighted is not none and line_in(tab, ".chart-oxygen", "picked") == highlighted
}

test "a chart that scrolls under the pointer keeps its depth, and takes a click with no move" {
  set_time_limit(2m)
  tab = open_tab("/")
  chart = tab.bounding_box(css(".chart-oxygen svg"))
  point_in(tab, ".coverage", chart.x + 0.45 * chart.width, 10.0)
  stripes = tab.bounding_box(css(".coverage .plot"))
  down = tab.bounding_box(css(".chart-oxygen svg")).y + 0.25 * chart.height - (stripes.y + 10.0)
  tab.scroll_by(css(".coverage .plot"), 0.0, down)
  expect tab.texts(css(".reader b")) == ["300 m"]
  click_here(tab)
  expect line_in(tab, ".chart-oxygen", "picked") is not none
  expect line_in(tab, ".chart-oxygen", "picked") == line_in(tab, ".chart-oxygen", "pointed")
}

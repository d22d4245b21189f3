import test_tabs { css, open_tab }
import ../cruises { catalog }
import ../plain { Wish }

with test_tabs

test "the bright dots are just the qualifying casts, inside the region's outline" {
  tab = open_tab("/")
  dots = Wish {}.qualifying(catalog())
    .map(cast => "M{F64(cast.position.longitude) / 100.0} {F64(cast.position.latitude) / 100.0}h0")
  expect tab.attribute(css(".turn0 .is-kept"), "d") == dots.join("")
  expect tab.attribute(css(".turn0 .region"), "d") == "M155 28h50V53H155Z"
}

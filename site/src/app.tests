import test_tabs { css, open_tab }

test "the page holds thousands of casts" with test_tabs {
  expect open_tab("/").texts(css("h1")) == ["6,000 casts"]
}

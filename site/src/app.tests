import test_tabs { css, open_tab }

test "the page draws a specimen of each mineral" with test_tabs {
  tab = open_tab("/")
  expect tab.count(css("svg:has(path)")) == 10
}

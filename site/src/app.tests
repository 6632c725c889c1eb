import test_tabs { css, open_tab }

test "each village is drawn with its roads and places" with test_tabs {
  tab = open_tab("/")
  expect tab.count(css(".road")) == 3 + 4 + 5
  expect tab.count(css(".landmark")) == 7 + 11 + 14
}

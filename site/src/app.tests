import test_tabs { css, open_tab }

test "the page shows two wrestlers, each in his own colors" with test_tabs {
  tab = open_tab("/")
  expect tab.count(css(".colors-aozora .belt")) == 1
  expect tab.count(css(".colors-mochiyama .belt")) == 1
}

import test_tabs { css, open_tab }

test "the page opens on a sample, painted and raised" with test_tabs {
  tab = open_tab("/")
  expect tab.count(css("#easel [data-region]")) == 6
  expect tab.count(css("#preview [data-region]")) == 6
}

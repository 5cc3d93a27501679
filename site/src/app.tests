import test_tabs { css, open_tab }

with test_tabs

test "the map shows the family's first herd, a figure for each ten sheep's worth" {
  tab = open_tab("/")
  expect tab.count(css(".figure .ours.horse")) == 4
  expect tab.count(css(".figure .ours.sheep")) == 5
  expect tab.count(css(".figure .ours.goat")) == 3
}

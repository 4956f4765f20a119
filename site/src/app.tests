import test_tabs { css, open_tab }

with test_tabs

test "the window starts with seven dark panes" {
  tab = open_tab("/")
  expect tab.count(css(".pane")) == 7 and tab.count(css(".pane.lit")) == 0
}

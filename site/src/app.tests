import test_tabs { css, open_tab }

test "every gull is drawn, under its flock's size" with test_tabs {
  tab = open_tab("/")
  expect tab.texts(css(".size-badge")) == ["12", "11", "10", "9", "8", "7", "4", "2"]
  expect tab.count(css(".gull")) == 63
}

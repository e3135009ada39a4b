import test_tabs { css, open_tab }

with test_tabs

test "a new owner starts on Monday with $200" {
  tab = open_tab("/")
  expect tab.texts(css(".top-bar p")) == ["Day 1 · Monday", "Cash box $200.00"]
}

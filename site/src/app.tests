import test_tabs { css }

import ./helpers { new_game }

with test_tabs

test "a new owner starts on Monday with $200" {
  tab = new_game()
  expect tab.texts(css(".top-bar p")) == ["Day 1 · Monday", "Cash box $200.00"]
}

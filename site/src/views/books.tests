import test_tabs { css, wait }

import ../helpers { close_early, game_with, new_game, open_stand, wrap_cone }

with test_tabs

test "the books start empty, and stop the clock while they're read" {
  tab = new_game()
  open_stand(tab)
  tab.click("Books")
  expect tab.is_visible("Your first night will be entered here.")
  wait(2s)
  tab.click("Done")
  expect tab.is_visible("6:00 pm") and tab.is_visible("Resume")
}

test "each night is entered in the books, which sort by profit" {
  tab = game_with([12_345, 900])
  wrap_cone(tab, "Chicken", 1)
  open_stand(tab)
  close_early(tab)
  tab.click("Books")
  rows: List<Text> = [
    "1 2,000 g 10 300 g $123.45",
    "2 4,000 g 20 600 g $9.00",
    "3 360 g 0 360 g −$27.20",
  ]
  expect tab.texts(css("tbody tr", showing: "$")) == rows
  expect not tab.overflows_horizontally(css("dialog div:has(table)"))
  tab.click("Profit")
  expect tab.texts(css("tbody tr", showing: "$")) == rows.reversed()
}

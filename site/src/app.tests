import test_tabs { css }

import ./helpers { game_with, new_game, top_bar }

with test_tabs

test "a new owner starts on Monday with $200" {
  tab = new_game()
  expect top_bar(tab) == ["Day 1 · Monday", "Cash box $200.00"]
}

test "the cash box and a profit are marked as a loss just when they're below zero" {
  set_time_limit(120s)
  cash = each(-100_000, -1, 0, 1, 19_999, 20_000)
  profit = cash - 20_000
  tab = game_with([profit])
  tab.click("Books")
  for (place, cents) in [(".cash", cash), ("tbody", profit)] {
    marks = (tab.count(css("{place} .bad")), tab.count(css("{place} .good")))
    expect marks == if cents < 0 { (1, 0) } else { (0, 1) }
  }
}

test "muting is remembered" {
  tab = new_game()
  expect tab.attribute("Mute", "aria-pressed") == "false"
  tab.click("Mute")
  tab.reload()
  expect tab.attribute("Mute", "aria-pressed") == "true"
}

test "random play doesn't break the page" {
  set_time_limit(180s)
  game_with([500_000]).run_random_steps(80)
}

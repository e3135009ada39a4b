import test_tabs { css, wait }

import ./helpers {
  buy_second_spit, close_early, first_morning, game_with, new_game, open_stand, top_bar,
}

with test_tabs

test "a new owner starts on Monday with $200" {
  tab = new_game()
  expect top_bar(tab) == ["Day 1 · Monday", "Cash box $200.00"]
}

test "the cash box and a profit are marked as a loss just when they're below zero" {
  set_time_limit(120s)
  cash = each(-100_000, -1, 0, 1, 19_999, 20_000)
  profit = cash - 20_000
  tab = game_with([profit])
  tab.click("Books")
  for (place, cents) in [(".cash", cash), ("tbody", profit)] {
    marks = (tab.count(css("{place} .bad")), tab.count(css("{place} .good")))
    expect marks == if cents < 0 { (1, 0) } else { (0, 1) }
  }
}

test "keys set the price and the burners, and pause the night" {
  tab = new_game()
  open_stand(tab)
  for key in ["w", "w", "s", "p"] { tab.press(key) }
  wait(1s)
  expect tab.texts(css(".price b")) == ["$9.00"] and tab.is_visible("6:00 pm")
  for key, name in ["Off", "Low", "Med", "High"] {
    tab.press("{key}")
    expect tab.texts(css(".knob [aria-pressed=true]")) == List<Text>.filled(4, name)
  }
}

test "in the morning, keys set the price, but neither the burners nor the pause" {
  tab = first_morning()
  for key in ["w", "w", "s", "0", "p"] { tab.press(key) }
  open_stand(tab)
  expect tab.texts(css(".price b")) == ["$9.00"]
  expect tab.texts(css(".knob [aria-pressed=true]")) == List<Text>.filled(4, "Med")
  wait(2s)
  expect tab.is_visible("6:06 pm")
}

test "a new game has to be confirmed, and can be started in the middle of a night" {
  tab = game_with([5000])
  open_stand(tab)
  tab.click("How to play")
  tab.click("New game")
  tab.click("Cancel")
  expect tab.texts(css(".day")) == ["Day 2 · Tuesday"]
  tab.click("New game")
  tab.click("Start over")
  wait(1s)
  expect top_bar(tab) == ["Day 1 · Monday", "Cash box $200.00"]
  expect tab.count(css("dialog")) == 0 and tab.is_visible("Stack tonight's cone")
}

test "muting is remembered" {
  tab = new_game()
  expect tab.attribute("Mute", "aria-pressed") == "false"
  tab.click("Mute")
  tab.reload()
  expect tab.attribute("Mute", "aria-pressed") == "true"
}

test "every part of the day fits a phone, with two spits" {
  tab = game_with([100_000])
  tab.resize(360, 740)
  buy_second_spit(tab)
  tab.click("Cone")
  frames = css("html, .panel")
  expect not tab.overflows_horizontally(frames)
  open_stand(tab)
  expect not tab.overflows_horizontally(frames)
  close_early(tab)
  expect not tab.overflows_horizontally(frames)
}

test "random play doesn't break the page" {
  set_time_limit(180s)
  game_with([500_000]).run_random_steps(80)
}
